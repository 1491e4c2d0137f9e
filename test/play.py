#!/usr/bin/env python3
"""Plays the built game through pipes, and judges it by nothing but what it prints.

It reads each town off the map, works out the doors and traps for itself, takes test drives, follows
the hints, and drives the printed round. Then it makes changes of its own, and follows the hints
again. It finds the finishes for itself too, and holds each hint and verdict to them. With no
arguments it plays towns 1 to 30 and the last one. With FIRST and LAST it plays that range.

towns.txt records those towns, since a number has to give the same town in every version.
"""
import os
import random
import re
import signal
import subprocess
import sys
from functools import cache
from itertools import combinations
from pathlib import Path

STEPS = {"north": (0, -1), "east": (1, 0), "south": (0, 1), "west": (-1, 0)}
RIGHT_OF = {"north": "east", "east": "south", "south": "west", "west": "north"}
OUTCOMES = {
    (True, True): "there and home",
    (True, False): "no way home",
    (False, True): "no way there",
    (False, False): "cut off both ways",
}
CARELESS = "A careless driver could still be trapped. Type traps to see where, or next."
TRAPS_REMAIN = "Traps remain. A perfect repair needs other openings. Try some, or type next."
STUCK = "Change the streets to drive on, or type drive to start again."
LAST_TOWN = 2**63 - 1
USUAL_TOWNS = [*range(1, 31), LAST_TOWN]
RECORDED = dict(line.split(": ") for line in Path(__file__).with_name("towns.txt").read_text().splitlines())


def ahead(junction, heading):
    return (junction[0] + STEPS[heading][0], junction[1] + STEPS[heading][1])


@cache
def after(lane, move):
    return (ahead(*lane), lane[1] if move == "s" else RIGHT_OF[lane[1]])


@cache
def opposite(lane):
    return (ahead(*lane), RIGHT_OF[RIGHT_OF[lane[1]]])


def junction_named(name):
    return (ord(name[0]) - ord("A"), int(name[1:]) - 1)


def name_of(junction):
    return f"{chr(ord('A') + junction[0])}{junction[1] + 1}"


def lane_name(lane):
    return f"{name_of(lane[0])}-{name_of(ahead(*lane))}"


class Town:
    """A town as its map shows it. A lane is a junction and the heading that leaves it."""

    def __init__(self, printed):
        lines = printed.splitlines()
        top = next(i for i, line in enumerate(lines) if line.startswith("    A "))
        picture = [line.ljust(100) for line in lines[top:]]
        rows = sum(bool(re.match(r" \d  ", line)) for line in picture)
        junctions = {(x, y) for x in range(len(picture[0].split())) for y in range(rows)}

        self.stretches, self.lanes, self.arrows, self.vans, self.doors = [], set(), set(), [], {}
        for start in sorted(junctions):
            for heading, (dx, dy) in STEPS.items():
                if ahead(start, heading) not in junctions:
                    continue
                if heading in ("east", "south"):
                    self.stretches.append((start, heading))
                x, y = 4 + 8 * start[0] + 4 * dx, 1 + 4 * start[1] + 2 * dy
                if picture[y][x] in "─│═║":
                    self.lanes.add((start, heading))
                if picture[y + dy][x + 2 * dx] in "^>v<":
                    self.arrows.add((start, heading))
                if picture[y + dy][x + 2 * dx] in "▲►▼◄":
                    self.vans.append((start, heading))
                side_x, side_y = STEPS[RIGHT_OF[heading]]
                building = picture[y + side_y][x + 2 * side_x]
                if building != " ":
                    self.doors[building] = (start, heading)

        self.open = frozenset(self.lanes.intersection(self.stretches))
        self.next_lanes = {lane: {after(lane, "s"), after(lane, "r")} & self.lanes for lane in self.lanes}
        self.depot = self.doors.pop("@")
        self.reached = reached = self.reached_from(self.depot)
        self.trapped = {lane for lane in reached if self.depot not in self.reached_from(lane)}
        self.waiting = sorted(n for n, door in self.doors.items() if door not in reached - self.trapped)

    def reached_from(self, first):
        found, waiting = {first}, [first]
        while waiting:
            onward = self.next_lanes[waiting.pop()]
            waiting += onward - found
            found |= onward
        return found

    def summary(self):
        doors = " ".join(lane_name(door) for _, door in sorted(self.doors.items()))
        closed = " ".join(lane_name(stretch) for stretch in self.stretches if stretch not in self.open)
        corner = name_of(ahead(*self.stretches[-1]))
        return f"A1 to {corner}, depot {lane_name(self.depot)}, doors {doors}, closed {closed}"


def survey(start, open_stretches):
    """Returns whether the town would work with just these stretches open, and whether it would be perfect."""
    lanes = open_stretches | {opposite(stretch) for stretch in open_stretches}
    came_from, reached = {start.depot: []}, [start.depot]
    for lane in reached:
        for onward in {after(lane, "s"), after(lane, "r")} & lanes:
            if onward not in came_from:
                reached.append(onward)
            came_from.setdefault(onward, []).append(lane)

    served, waiting = set(), [start.depot]
    while waiting:
        if (lane := waiting.pop()) not in served:
            served.add(lane)
            waiting += came_from[lane]

    works = served.issuperset(start.doors.values())
    return works, works and served.issuperset(reached)


@cache
def finishes(start, opened, closures):
    """Returns the open stretches of each perfect repair that has just these openings."""
    widest = start.open | opened
    if not survey(start, widest)[0]:
        return []
    closable = start.open - {start.depot, opposite(start.depot)}
    repairs = [widest - set(closed) for count in range(closures + 1) for closed in combinations(closable, count)]
    return [repair for repair in repairs if survey(start, repair)[1]]


def follow_directions(town, printed):
    """Returns the lanes that a driver would take by obeying the numbered lines."""
    legs = re.findall(r"\d+\. (?:Leave the depot|Turn right at (\w+)) and go (\w+) to (the depot|\w+)(.*)", printed)
    at, heading = town.depot
    driven, called = [], []
    for turn_at, new_heading, goal, calls in legs:
        if driven:
            assert junction_named(turn_at) == at and new_heading == RIGHT_OF[heading]
        else:
            assert not turn_at and new_heading == heading
        heading, leg = new_heading, []
        while at != (ahead(*town.depot) if goal == "the depot" else junction_named(goal)):
            assert (at, heading) in town.lanes
            leg.append((at, heading))
            at = ahead(at, heading)
        assert leg, "two right turns on the spot are a reversal"
        for number in re.findall(r"\d+", calls):
            assert town.doors[number] in leg
            called.append(number)
        driven += leg

    assert sorted(called) == sorted(number for number, door in town.doors.items() if door in driven)
    return driven


def drive_round(town, printed):
    driven = follow_directions(town, printed)
    assert driven[-1] == town.depot and all(door in driven for door in town.doors.values())
    assert f"is {len(driven) - 1} stretches long" in printed


def judge_van(town, van, printed):
    options = " or ".join(move for move in ("straight", "right") if after(van, move[0]) in town.lanes)
    place = f"at {name_of(ahead(*van))}, facing {van[1]}."
    assert (f"The van is {place} It can go {options}." if options else f"The van is stuck {place} {STUCK}") in printed

    # Starting again loses the drive, so no report offers just that.
    assert printed.lower().count("start again") == printed.count(STUCK) == (options == "")

    gets_home = any(town.depot in town.reached_from(lane) for lane in town.next_lanes[van])
    assert ("There's no way home from here." in printed) == (options != "" and not gets_home)


def waiting_line(route):
    return f"\nThe test drive waits at {name_of(ahead(*route[-1]))}, facing {route[-1][1]}." if route[1:] else ""


def steer_at_random(town, route, rng, ask, command=""):
    """Steers on, mostly where the van can get home, and ends with a move that may be blocked. Returns the whole route."""
    route, moves = list(route), ""
    for _ in range(rng.randrange(80 if command else 8)):
        if safe := [move for move in "sr" if after(route[-1], move) in town.lanes - town.trapped]:
            moves += rng.choice(safe)
            route.append(after(route[-1], moves[-1]))

    moves += rng.choice("sr")
    is_blocked = after(route[-1], moves[-1]) not in town.lanes
    if not is_blocked:
        route.append(after(route[-1], moves[-1]))

    printed = ask(f"{command} {moves}")
    assert follow_directions(town, printed) == route
    assert (Town(printed).vans, Town(printed).arrows) == ([route[-1]], set(route) - {route[-1]})
    assert (f"It stopped at move {len(moves)}," in printed) == is_blocked

    last_home = max(i for i, lane in enumerate(route) if lane == town.depot)
    served = sorted(number for number, door in town.doors.items() if door in route[:last_home])
    assert re.findall(r"\d+", "".join(re.findall(r"it has served .*", printed))) == served
    judge_van(town, route[-1], printed)
    return route


def drive_at_random(town, rng, ask):
    route = steer_at_random(town, [town.depot], rng, ask, "drive")

    # Only a drive that's under way adds a line after the verdict, and a new one isn't yet.
    overview = ask("map")
    ask("drive")
    assert overview.split("Allowance:")[1] == ask("map").split("Allowance:")[1] + waiting_line(route)


def judge_doors(town, printed):
    def passing(lane):
        gets_home = lane in town.lanes and town.depot in town.reached_from(lane)
        return f"{lane[1]}: {OUTCOMES[lane in town.reached, gets_home]}"

    rows = [re.split("  +", row) for row in printed.splitlines() if row[:1].isdigit()]
    assert len(rows) == len(town.doors)
    for row, (number, door) in zip(rows, sorted(town.doors.items())):
        street = "-".join(map(name_of, sorted([door[0], ahead(*door)])))
        assert row == [number, street, passing(door), passing(opposite(door)), "NO" if number in town.waiting else "yes"]


def judge_traps(town, route, printed):
    assert (Town(printed).vans, Town(printed).arrows) == ([route[-1]], town.trapped - {route[-1]})
    assert printed.endswith(waiting_line(route)) and ("waits" in printed) == (len(route) > 1)
    assert ("No traps" in printed) == (not town.trapped and town.reached != {town.depot})

    fates = {}
    for lane in town.reached - town.trapped:
        for move, action in ("s", "goes straight"), ("r", "turns right"):
            if after(lane, move) in town.trapped:
                ends = [end for end in town.reached_from(after(lane, move)) if not town.next_lanes[end]]
                fates[f"{action} at {name_of(ahead(*lane))}, coming from {name_of(lane[0])}"] = [
                    f"it can get stuck at {name_of(ahead(*end))}, facing {end[1]}" for end in ends
                ] or ["it circles forever"]

    listed = re.findall(r"^  (\w.*): (.*)", printed, re.M)
    assert sorted(way_in for way_in, _ in listed) == sorted(fates)
    assert all(fate in fates[way_in] for way_in, fate in listed)


def judge_hint(start, town, goals, printed):
    if not town.waiting and not town.trapped:
        assert printed == "There's nothing left to mend."
    elif not goals:
        assert printed.startswith("The surveyor")
    else:
        fewest = min(len(goal ^ town.open) for goal in goals)
        steps = {step for goal in goals if len(goal ^ town.open) == fewest for step in goal ^ town.open}
        reopenings = steps & (start.open - town.open)
        name = lane_name(min(reopenings or steps, key=lambda step: (step[0][1], step[0][0], step[1] == "south")))
        assert printed == "Your openings will do. Now " + (f"open {name} again." if reopenings else f"close {name}.")


def judge(start, overview, ask):
    town = Town(overview)
    goals = finishes(start, town.open - start.open, int(re.search(r"close (\d+) \(", overview)[1]))
    judge_hint(start, town, goals, ask("hint"))
    judge_doors(town, ask("check"))
    judge_van(town, town.depot, ask("drive"))
    judge_traps(town, [town.depot], ask("traps"))
    if town.waiting:
        assert re.findall(r"\d+", overview.split("Not served:")[1]) == town.waiting
    else:
        drive_round(town, overview)
    assert ("A perfect repair," in overview) == (not town.waiting and not town.trapped)
    assert overview.endswith(CARELESS) == bool(not town.waiting and town.trapped and goals)
    assert overview.endswith(TRAPS_REMAIN) == bool(not town.waiting and town.trapped and not goals)
    return town


def meddle(start, openings, closures, rng, ask):
    """Opens, closes and undoes at random, and stops when the whole allowance is spent."""
    town, history, turns = start, [], 0
    while turns < 40 or (len(town.open - start.open), len(start.open - town.open)) != (openings, closures):
        turns += 1
        if rng.random() < 0.1:
            answer = ask("undo")
            if history:
                town = judge(start, answer, ask)
                assert town.open == history.pop()
            else:
                assert answer == "There's nothing to undo."
            continue

        changed = sorted(town.open ^ start.open)
        stretch = rng.choice(changed if changed and rng.random() < 0.1 else start.stretches)
        is_opening = (stretch in town.open) == (rng.random() < 0.1)
        wanted = town.open | {stretch} if is_opening else town.open - {stretch}
        answer = ask(f"{'open' if is_opening else 'close'} {lane_name(stretch)}")
        if wanted == town.open:
            assert answer == f"{lane_name(stretch)} is already {'open' if is_opening else 'closed'}."
        elif {stretch[0], ahead(*stretch)} == {start.depot[0], ahead(*start.depot)}:
            assert answer.startswith(f"{lane_name(stretch)} has to stay open")
        elif len(wanted - start.open) > openings:
            assert answer.startswith("You have no openings left.")
        elif len(start.open - wanted) > closures:
            assert answer.startswith("You have no closures left.")
        else:
            history.append(town.open)
            town = judge(start, answer, ask)
            assert town.open == wanted
            opened, closed = len(wanted - start.open), len(start.open - wanted)
            assert f"open {openings} ({opened} used), close {closures} ({closed} used)." in answer
    return town


def follow_hints(start, town, openings, closures, ask):
    """At worst, each of the player's changes is put back, and then the whole allowance is spent."""
    changed = []
    for _ in range(len(town.open ^ start.open) + openings + closures):
        if hint := re.search(r"(?:open|close) (\w+-\w+).*", ask("hint")):
            assert hint[1] not in changed, f"the hints change {hint[1]} twice"
            changed.append(hint[1])
            town = judge(start, ask(hint[0]), ask)

    assert not town.waiting and not town.trapped
    assert ask("hint") == "There's nothing left to mend."
    assert (town.depot, town.doors) == (start.depot, start.doors)
    assert len(town.open - start.open) <= openings and len(start.open - town.open) <= closures
    return town


def repair_otherwise(start, town, closures, rng, ask):
    """From a town that works, moves an opening to where it still does, and spends the closures at random."""
    moved = [
        start.open | town.open - {dropped} | {added}
        for dropped in sorted(town.open - start.open)
        for added in start.stretches
        if added not in start.open
    ]
    wanted = rng.choice([streets for streets in dict.fromkeys(moved) if survey(start, streets)[0]])
    wanted -= set(rng.sample(sorted(start.open - {start.depot, opposite(start.depot)}), closures))

    # Putting stretches back comes first, to free the allowance.
    for stretch in sorted(wanted ^ town.open, key=lambda stretch: (stretch in wanted ^ start.open, stretch)):
        town = judge(start, ask(f"{'open' if stretch in wanted else 'close'} {lane_name(stretch)}"), ask)
    return town


def launch(number):
    """Starts the game, and returns it with a function that types a line and reads the answer."""
    signal.alarm(60)  # An answer that's never flushed would hang both sides.
    game = subprocess.Popen(
        [os.environ["PROGRAM"], str(number)], stdin=subprocess.PIPE, stdout=subprocess.PIPE, encoding="utf-8"
    )

    def ask(line):
        # A left turn is always refused in one line, which marks the end of the answer.
        print(f"{line}\nleft", file=game.stdin, flush=True)
        answer = []
        for printed in game.stdout:
            if printed.startswith("The van can't turn left."):
                return "".join(answer).strip("\n")
            answer.append(printed)
        raise AssertionError("the game ended early")

    return game, ask


def play(number):
    game, ask = launch(number)
    overview = ask("")
    openings, closures = map(int, re.search(r"open (\d+) .*close (\d+) ", overview).groups())
    start = Town(overview)
    judge(start, overview, ask)
    assert start.waiting
    if number in USUAL_TOWNS:
        found = f"open {openings}, close {closures}, {start.summary()}"
        assert found == RECORDED[str(number)], f"this town has changed, and is now {number}: {found}"

    rng = random.Random(number)
    for _ in range(5):
        drive_at_random(start, rng, ask)

    follow_hints(start, start, openings, closures, ask)
    for _ in range(openings + closures):
        ask("undo")
    assert overview.endswith(ask("map"))

    town = meddle(start, openings, closures, rng, ask)
    drive_at_random(town, rng, ask)
    town = follow_hints(start, town, openings, closures, ask)

    for _ in range(2):
        town = repair_otherwise(start, town, closures, rng, ask)
        town = follow_hints(start, town, openings, closures, ask)

    # One opening short of a perfect repair, all of the player's moves are right.
    town = judge(start, ask(f"close {lane_name(rng.choice(sorted(town.open - start.open)))}"), ask)
    follow_hints(start, town, openings, closures, ask)

    if number == LAST_TOWN:
        assert "This is the last town." in ask("next")
        assert "It stopped at move" in ask("drive " + "s" * 1_000_000)

    game.stdin.close()
    assert game.wait() == 0


def in_each_town(usual, action):
    for number in range(int(sys.argv[1]), int(sys.argv[2]) + 1) if sys.argv[1:] else usual:
        print(f"town {number}", flush=True)
        action(number)


if __name__ == "__main__":
    in_each_town(USUAL_TOWNS, play)
