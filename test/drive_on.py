#!/usr/bin/env python3
"""Changes streets in the middle of test drives in the built game, and keeps the route for itself.

After each change, undo and `map` it checks where the van is drawn and is said to wait, and what's said
of cutting the drive back. After each line of moves it checks the whole report, and `traps`. With FIRST
and LAST it plays that range of towns.
"""
import random
import sys
from itertools import takewhile

sys.dont_write_bytecode = True
from judges import follow_directions, judge_traps, steer_at_random, waiting_line
from model import after, lane_name, opposite
from session import Map, in_each_town, launch


def cut_line(driven, kept):
    if kept == driven:
        return ""
    lane = driven[len(kept)]
    name = lane_name(lane if lane[1] in ("east", "south") else opposite(lane))
    outcome = "its drive is cut back to just before that" if kept[1:] else "it's back at the depot"
    return f"\nThe van had driven {name}, so {outcome}."


def mend_while_driving(start, rng, ask):
    """Changes streets between lines of moves, often on the van's route or just ahead of it. Ends with a restart."""
    town, route = start, [start.depot]
    for _ in range(150):
        if rng.random() < 0.1:
            route = steer_at_random(town, [town.depot], rng, ask, "drive")
        elif rng.random() < 0.7:
            route = steer_at_random(town, route, rng, ask)

        judge_traps(town, route, ask("traps"))
        onward = after(route[-1], rng.choice("sr"))
        lane = rng.choice([rng.choice(route), onward, rng.choice(start.stretches)])
        change = f"{'close' if lane in town.lanes else 'open'} {lane_name(lane)}"
        printed = ask(rng.choice([change, change, change, "undo", "undo", "map"]))
        if "Allowance:" not in printed:
            assert "\n" not in printed, "a refusal is one line"
            continue

        town = Map(printed)
        driven, route = route, list(takewhile(lambda lane: lane in town.lanes, route))
        assert (town.vans, town.arrows) == ([route[-1]], set())
        assert printed.endswith(waiting_line(route)) and ("waits" in printed) == (len(route) > 1)

        verdict = ask("check").splitlines()[-1]
        assert printed.endswith(f"\n{verdict}{cut_line(driven, route)}{waiting_line(route)}")
        assert printed.count("had driven") == (route != driven)

    printed = ask("restart")
    assert Map(printed).vans == [start.depot] and "waits" not in printed


def play(number):
    game, ask = launch(number)
    start = Map(ask(""))
    mend_while_driving(start, random.Random(number), ask)

    if number == 1:
        # A drive of over a million moves, which laps a block and then goes on to B1.
        assert "The van is at B1" in ask("drive " + "srrsrr" * 170_000 + "srrss")
        assert ask("open D3 D4").endswith("waits at B1, facing north.")
        assert ask("close B1 B2").endswith("waits at B2, facing north.")
        assert len(follow_directions(start, ask("rr"))) == 6 * 170_001 + 1

    game.stdin.close()
    assert game.wait() == 0


in_each_town(range(1, 14), play)
