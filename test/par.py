#!/usr/bin/env python3
"""Plays the built game for par, and judges it by its own search of every perfect repair.

It makes changes at random and follows both kinds of hint. After each change it checks par, the
round, the verdict, `hint par`, the score and, if there's no finish, `hint`. With FIRST and LAST it
plays that range of towns.
"""
import random
import sys
from functools import cache
from itertools import combinations

sys.dont_write_bytecode = True
from judges import follow_directions
from model import after, finishes, first_step, lane_name
from session import Map, Start, follow_hints, in_each_town, launch


@cache
def shortest_round(start, open_stretches):
    """Returns the lanes of the shortest round. Of two, it takes the one whose moves are later in the alphabet."""
    lanes = start.with_open(open_stretches).lanes
    newest, seen, home = {(start.depot, frozenset(start.doors.values())): ""}, set(), (start.depot, frozenset())
    while home not in newest:
        seen.update(newest)
        longer = {}
        for (van, waiting), moves in newest.items():
            for move in "rs":
                lane = after(van, move)
                if lane in lanes and (state := (lane, waiting - {lane})) not in seen:
                    longer[state] = max(longer.get(state, ""), moves + move)
        newest = longer

    route = [start.depot]
    for move in newest[home]:
        route.append(after(route[-1], move))
    return route


def par_hint(start, now, goals):
    step = first_step(start, now, goals)
    return f"For par, {step}." if step else "You're at par already."


def surveyors_hint(start, now, repairs):
    step = first_step(start, now, repairs)
    if step.endswith("again"):
        return f"The surveyor's repair differs from yours. To follow it, {step}."
    return f"The surveyor would {step}."


def play(number):
    game, ask = launch(number)
    overview = ask("")
    start = Start(overview)
    closed = sorted(set(start.stretches) - start.open)
    lengths = {
        repair: len(shortest_round(start, repair)) - 1
        for count in range(start.openings + 1)
        for opened in combinations(closed, count)
        for repair in finishes(start, frozenset(opened))
    }
    par = min(lengths.values())
    goals = [repair for repair in lengths if lengths[repair] == par]
    results = []

    def judge(printed):
        assert f" used).\nPar: {par} stretches.\n" in printed
        town = Map(printed)
        assert (town.depot, town.doors) == (start.depot, start.doors)
        if town.works:
            route = shortest_round(start, town.open)
            assert follow_directions(town, printed) == route
            results.append((1 + town.is_perfect + (town.open in goals), len(route) - 1))
        if town.open in goals:
            assert printed.endswith("\nA perfect repair, and at par. Type next for a new town.")
        elif town.is_perfect:
            excess = lengths[town.open] - par
            assert printed.endswith(f"\nA perfect repair, but {excess} stretches over par. Look for a shorter one, or type next.")

        assert ask("hint par") == par_hint(start, town.open, goals)
        if not finishes(start, town.open - start.open):
            assert ask("hint") == surveyors_hint(start, town.open, lengths)
        if results:
            stars, length = min(results, key=lambda result: (-result[0], result[1]))
            earned = "1 star" if stars == 1 else f"{stars} stars"
            assert ask("score") == f"Town {number}: {earned}, round {length}, par {par}, with hints.\nTotal: {earned}."
        else:
            assert ask("score") == "Total: 0 stars."

    def follow(kind):
        for answer in follow_hints(start, Map(ask("map")), kind, ask):
            judge(answer)

    judge(overview)
    rng = random.Random(number)
    muddles = [
        start.open ^ {*rng.sample(closed, start.openings), *rng.sample(start.closable, start.closures)}
        for _ in range(3)
    ]
    for wanted in muddles + rng.choices(sorted(lengths, key=sorted), k=3):
        for stretch in sorted(wanted ^ start.open):
            judge(ask(f"{'open' if stretch in wanted else 'close'} {lane_name(stretch)}"))
        if wanted == muddles[0]:
            follow("hint")
        follow("hint par")
        assert Map(ask("map")).open in goals
        judge(ask("undo"))
        judge(ask("restart"))

    game.stdin.close()
    assert game.wait() == 0


in_each_town([*range(1, 14), 28], play)
