"""Runs the built game through pipes, and reads towns off its maps."""
import os
import re
import signal
import subprocess
import sys

from model import RIGHT_OF, STEPS, Town, ahead


class Map(Town):
    """A town as a printed map shows it, with the arrows and vans that are drawn there."""

    def __init__(self, printed):
        lines = printed.splitlines()
        top = next(i for i, line in enumerate(lines) if line.startswith("    A "))
        picture = [line.ljust(100) for line in lines[top:]]
        rows = sum(bool(re.match(r" \d  ", line)) for line in picture)
        junctions = {(x, y) for x in range(len(picture[0].split())) for y in range(rows)}

        stretches, lanes, buildings, self.arrows, self.vans = [], set(), {}, set(), []
        for start in sorted(junctions):
            for heading, (dx, dy) in STEPS.items():
                if ahead(start, heading) not in junctions:
                    continue
                if heading in ("east", "south"):
                    stretches.append((start, heading))
                x, y = 4 + 8 * start[0] + 4 * dx, 1 + 4 * start[1] + 2 * dy
                if picture[y][x] in "─│═║":
                    lanes.add((start, heading))
                if picture[y + dy][x + 2 * dx] in "^>v<":
                    self.arrows.add((start, heading))
                if picture[y + dy][x + 2 * dx] in "▲►▼◄":
                    self.vans.append((start, heading))
                side_x, side_y = STEPS[RIGHT_OF[heading]]
                building = picture[y + side_y][x + 2 * side_x]
                if building != " ":
                    buildings[building] = (start, heading)

        depot = buildings.pop("@")
        super().__init__(stretches, frozenset(lanes.intersection(stretches)), depot, buildings)


class Start(Map):
    """A town as the game first shows it, with its allowance."""

    def __init__(self, overview):
        super().__init__(overview)
        self.openings, self.closures = map(int, re.search(r"Allowance: open (\d+) .*close (\d+) ", overview).groups())


def launch(number):
    """Starts the game, and returns it with a function that types a line and reads the answer."""
    signal.alarm(60)  # An answer that's never flushed would hang both sides.
    game = subprocess.Popen(
        [os.environ["PROGRAM"], str(number)], stdin=subprocess.PIPE, stdout=subprocess.PIPE, encoding="utf-8"
    )

    def ask(line):
        # A left turn is always refused in one line, which marks the end of the answer.
        print(f"{line}\nleft", file=game.stdin, flush=True)
        answer = []
        for printed in game.stdout:
            if printed.startswith("The van can't turn left."):
                return "".join(answer).strip("\n")
            answer.append(printed)
        raise AssertionError("the game ended early")

    return game, ask


def follow_hints(start, town, kind, ask):
    """Types this kind of hint as it's printed, for as long as it names a step, and yields each answer."""
    # At worst, each of the player's changes is put back, and then the whole allowance is spent.
    most = len(town.open ^ start.open) + start.openings + start.closures
    changed = []
    while hint := re.search(r"(?:open|close) (\w+-\w+).*", ask(kind)):
        assert hint[1] not in changed, f"the hints change {hint[1]} twice"
        changed.append(hint[1])
        assert len(changed) <= most, "the hints go on too long"
        yield ask(hint[0])


def in_each_town(usual, action):
    for number in range(int(sys.argv[1]), int(sys.argv[2]) + 1) if sys.argv[1:] else usual:
        print(f"town {number}", flush=True)
        action(number)
