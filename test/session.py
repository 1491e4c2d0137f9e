"""Runs the built game through pipes."""
import os
import signal
import subprocess
import sys


def launch(number):
    """Starts the game, and returns it with a function that types a line and reads the answer."""
    signal.alarm(60)  # An answer that's never flushed would hang both sides.
    game = subprocess.Popen(
        [os.environ["PROGRAM"], str(number)], stdin=subprocess.PIPE, stdout=subprocess.PIPE, encoding="utf-8"
    )

    def ask(line):
        # A left turn is always refused in one line, which marks the end of the answer.
        print(f"{line}\nleft", file=game.stdin, flush=True)
        answer = []
        for printed in game.stdout:
            if printed.startswith("The van can't turn left."):
                return "".join(answer).strip("\n")
            answer.append(printed)
        raise AssertionError("the game ended early")

    return game, ask


def in_each_town(usual, action):
    for number in range(int(sys.argv[1]), int(sys.argv[2]) + 1) if sys.argv[1:] else usual:
        print(f"town {number}", flush=True)
        action(number)
