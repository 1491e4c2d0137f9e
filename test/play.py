#!/usr/bin/env python3
"""Plays the built game through pipes, and judges it by nothing but what it prints.

It reads each town off the map, works out the doors and traps for itself, takes test drives, follows
the hints, and drives the printed round. Then it makes changes of its own, and follows the hints
again. It finds the finishes for itself too, and holds each hint and verdict to them. With no
arguments it plays towns 1 to 30 and the last one. With FIRST and LAST it plays that range.

towns.txt records those towns, since a number has to give the same town in every version.
"""
import random
import re
import sys
from pathlib import Path

sys.dont_write_bytecode = True
from judges import follow_directions, judge_traps, judge_van, steer_at_random, waiting_line
from model import ahead, finishes, first_step, lane_name, name_of, opposite
from session import Map, Start, follow_hints, in_each_town, launch

OUTCOMES = {
    (True, True): "there and home",
    (True, False): "no way home",
    (False, True): "no way there",
    (False, False): "cut off both ways",
}
CARELESS = "A careless driver could still be trapped. Type traps to see where, or next."
TRAPS_REMAIN = "Traps remain. A perfect repair needs other openings. Try some, or type next."
LAST_TOWN = 2**63 - 1
USUAL_TOWNS = [*range(1, 31), LAST_TOWN]
RECORDED = dict(line.split(": ") for line in Path(__file__).with_name("towns.txt").read_text().splitlines())


def drive_round(town, printed):
    driven = follow_directions(town, printed)
    assert driven[-1] == town.depot and all(door in driven for door in town.doors.values())
    assert f"is {len(driven) - 1} stretches long" in printed


def drive_at_random(town, rng, ask):
    route = steer_at_random(town, [town.depot], rng, ask, "drive")

    # Only a drive that's under way adds a line after the verdict, and a new one isn't yet.
    overview = ask("map")
    ask("drive")
    assert overview.split("Allowance:")[1] == ask("map").split("Allowance:")[1] + waiting_line(route)


def judge_doors(town, printed):
    def passing(lane):
        return f"{lane[1]}: {OUTCOMES[lane in town.reached, lane in town.homeward]}"

    rows = [re.split("  +", row) for row in printed.splitlines() if row[:1].isdigit()]
    assert len(rows) == len(town.doors)
    for row, (number, door) in zip(rows, sorted(town.doors.items())):
        street = "-".join(map(name_of, sorted([door[0], ahead(*door)])))
        assert row == [number, street, passing(door), passing(opposite(door)), "NO" if number in town.waiting else "yes"]


def judge_hint(start, town, goals, printed):
    if town.is_perfect:
        assert printed == "There's nothing left to mend."
    elif goals:
        assert printed == f"Your openings will do. Now {first_step(start, town.open, goals)}."
    else:
        assert printed.startswith("The surveyor")  # par.py checks which step it names.


def judge(start, overview, ask):
    town = Map(overview)
    goals = finishes(start, town.open - start.open)
    judge_hint(start, town, goals, ask("hint"))
    judge_doors(town, ask("check"))
    judge_van(town, town.depot, ask("drive"))
    judge_traps(town, [town.depot], ask("traps"))
    if town.waiting:
        assert re.findall(r"\d+", overview.split("Not served:")[1]) == town.waiting
    else:
        drive_round(town, overview)
    assert ("A perfect repair," in overview) == town.is_perfect
    assert overview.endswith(CARELESS) == bool(town.works and town.trapped and goals)
    assert overview.endswith(TRAPS_REMAIN) == bool(town.works and town.trapped and not goals)
    return town


def meddle(start, rng, ask):
    """Opens, closes and undoes at random, and stops when the whole allowance is spent."""
    openings, closures = start.openings, start.closures
    town, history, turns = start, [], 0
    while turns < 40 or (len(town.open - start.open), len(start.open - town.open)) != (openings, closures):
        turns += 1
        if rng.random() < 0.1:
            answer = ask("undo")
            if history:
                town = judge(start, answer, ask)
                assert town.open == history.pop()
            else:
                assert answer == "There's nothing to undo."
            continue

        changed = sorted(town.open ^ start.open)
        stretch = rng.choice(changed if changed and rng.random() < 0.1 else start.stretches)
        is_opening = (stretch in town.open) == (rng.random() < 0.1)
        wanted = town.open | {stretch} if is_opening else town.open - {stretch}
        answer = ask(f"{'open' if is_opening else 'close'} {lane_name(stretch)}")
        if wanted == town.open:
            assert answer == f"{lane_name(stretch)} is already {'open' if is_opening else 'closed'}."
        elif {stretch[0], ahead(*stretch)} == {start.depot[0], ahead(*start.depot)}:
            assert answer.startswith(f"{lane_name(stretch)} has to stay open")
        elif len(wanted - start.open) > openings:
            assert answer.startswith("You have no openings left.")
        elif len(start.open - wanted) > closures:
            assert answer.startswith("You have no closures left.")
        else:
            history.append(town.open)
            town = judge(start, answer, ask)
            assert town.open == wanted
            opened, closed = len(wanted - start.open), len(start.open - wanted)
            assert f"open {openings} ({opened} used), close {closures} ({closed} used)." in answer
    return town


def repair_by_hints(start, town, ask):
    for answer in follow_hints(start, town, "hint", ask):
        town = judge(start, answer, ask)

    assert town.is_perfect
    assert ask("hint") == "There's nothing left to mend."
    assert (town.depot, town.doors) == (start.depot, start.doors)
    assert len(town.open - start.open) <= start.openings and len(start.open - town.open) <= start.closures
    return town


def repair_otherwise(start, town, rng, ask):
    """From a town that works, moves an opening to where it still does, and spends the closures at random."""
    moved = [
        start.open | town.open - {dropped} | {added}
        for dropped in sorted(town.open - start.open)
        for added in start.stretches
        if added not in start.open
    ]
    wanted = rng.choice([streets for streets in dict.fromkeys(moved) if start.with_open(streets).works])
    wanted -= set(rng.sample(start.closable, start.closures))

    # Putting stretches back comes first, to free the allowance.
    for stretch in sorted(wanted ^ town.open, key=lambda stretch: (stretch in wanted ^ start.open, stretch)):
        town = judge(start, ask(f"{'open' if stretch in wanted else 'close'} {lane_name(stretch)}"), ask)
    return town


def summary(town):
    doors = " ".join(lane_name(door) for _, door in sorted(town.doors.items()))
    closed = " ".join(lane_name(stretch) for stretch in town.stretches if stretch not in town.open)
    corner = name_of(ahead(*town.stretches[-1]))
    return f"A1 to {corner}, depot {lane_name(town.depot)}, doors {doors}, closed {closed}"


def play(number):
    game, ask = launch(number)
    overview = ask("")
    start = Start(overview)
    judge(start, overview, ask)
    assert start.waiting
    if number in USUAL_TOWNS:
        found = f"open {start.openings}, close {start.closures}, {summary(start)}"
        assert found == RECORDED[str(number)], f"this town has changed, and is now {number}: {found}"

    rng = random.Random(number)
    for _ in range(5):
        drive_at_random(start, rng, ask)

    repair_by_hints(start, start, ask)
    for _ in range(start.openings + start.closures):
        ask("undo")
    assert overview.endswith(ask("map"))

    town = meddle(start, rng, ask)
    drive_at_random(town, rng, ask)
    town = repair_by_hints(start, town, ask)

    for _ in range(2):
        town = repair_otherwise(start, town, rng, ask)
        town = repair_by_hints(start, town, ask)

    # One opening short of a perfect repair, all of the player's moves are right.
    town = judge(start, ask(f"close {lane_name(rng.choice(sorted(town.open - start.open)))}"), ask)
    repair_by_hints(start, town, ask)

    if number == LAST_TOWN:
        assert "This is the last town." in ask("next")
        assert "It stopped at move" in ask("drive " + "s" * 1_000_000)

    game.stdin.close()
    assert game.wait() == 0


in_each_town(USUAL_TOWNS, play)
