"""Checks of the game's answers that several scripts make."""
import re

from model import RIGHT_OF, after, ahead, junction_named, name_of
from session import Map

STUCK = "Change the streets to drive on, or type drive to start again."


def follow_directions(town, printed):
    """Returns the lanes that a driver would take by obeying the numbered lines."""
    legs = re.findall(r"\d+\. (?:Leave the depot|Turn right at (\w+)) and go (\w+) to (the depot|\w+)(.*)", printed)
    at, heading = town.depot
    driven, called = [], []
    for turn_at, new_heading, goal, calls in legs:
        if driven:
            assert junction_named(turn_at) == at and new_heading == RIGHT_OF[heading]
        else:
            assert not turn_at and new_heading == heading
        heading, leg = new_heading, []
        while at != (ahead(*town.depot) if goal == "the depot" else junction_named(goal)):
            assert (at, heading) in town.lanes
            leg.append((at, heading))
            at = ahead(at, heading)
        assert leg, "two right turns on the spot are a reversal"
        for number in re.findall(r"\d+", calls):
            assert town.doors[number] in leg
            called.append(number)
        driven += leg

    assert sorted(called) == sorted(number for number, door in town.doors.items() if door in driven)
    return driven


def judge_van(town, van, printed):
    options = " or ".join(move for move in ("straight", "right") if after(van, move[0]) in town.lanes)
    place = f"at {name_of(ahead(*van))}, facing {van[1]}."
    assert (f"The van is {place} It can go {options}." if options else f"The van is stuck {place} {STUCK}") in printed

    # Starting again loses the drive, so no report offers just that.
    assert printed.lower().count("start again") == printed.count(STUCK) == (options == "")

    gets_home = town.next_lanes(van) & town.homeward
    assert ("There's no way home from here." in printed) == (options != "" and not gets_home)


def waiting_line(route):
    return f"\nThe test drive waits at {name_of(ahead(*route[-1]))}, facing {route[-1][1]}." if route[1:] else ""


def steer_at_random(town, route, rng, ask, command=""):
    """Steers on, mostly where the van can get home, and ends with a move that may be blocked. Returns the whole route."""
    route, moves = list(route), ""
    for _ in range(rng.randrange(80 if command else 8)):
        if safe := [move for move in "sr" if after(route[-1], move) in town.lanes - town.trapped]:
            moves += rng.choice(safe)
            route.append(after(route[-1], moves[-1]))

    moves += rng.choice("sr")
    is_blocked = after(route[-1], moves[-1]) not in town.lanes
    if not is_blocked:
        route.append(after(route[-1], moves[-1]))

    printed = ask(f"{command} {moves}")
    assert follow_directions(town, printed) == route
    assert (Map(printed).vans, Map(printed).arrows) == ([route[-1]], set(route) - {route[-1]})
    assert (f"It stopped at move {len(moves)}," in printed) == is_blocked

    last_home = max(i for i, lane in enumerate(route) if lane == town.depot)
    served = sorted(number for number, door in town.doors.items() if door in route[:last_home])
    assert re.findall(r"\d+", "".join(re.findall(r"it has served .*", printed))) == served
    judge_van(town, route[-1], printed)
    return route


def judge_traps(town, route, printed):
    assert (Map(printed).vans, Map(printed).arrows) == ([route[-1]], town.trapped - {route[-1]})
    assert printed.endswith(waiting_line(route)) and ("waits" in printed) == (len(route) > 1)
    assert ("No traps" in printed) == (not town.trapped and town.reached != {town.depot})

    fates = {}
    for lane in town.reached - town.trapped:
        for move, action in ("s", "goes straight"), ("r", "turns right"):
            if after(lane, move) in town.trapped:
                ends = [end for end in town.spread(after(lane, move)) if not town.next_lanes(end)]
                fates[f"{action} at {name_of(ahead(*lane))}, coming from {name_of(lane[0])}"] = [
                    f"it can get stuck at {name_of(ahead(*end))}, facing {end[1]}" for end in ends
                ] or ["it circles forever"]

    listed = re.findall(r"^  (\w.*): (.*)", printed, re.M)
    assert sorted(way_in for way_in, _ in listed) == sorted(fates)
    assert all(fate in fates[way_in] for way_in, fate in listed)
