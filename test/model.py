"""The scripts' own model of the game's rules. It shares nothing with the game.

A lane is a junction and the heading that leaves it. A stretch is its lane that goes east or south.
"""
from functools import cache, cached_property
from itertools import combinations

STEPS = {"north": (0, -1), "east": (1, 0), "south": (0, 1), "west": (-1, 0)}
RIGHT_OF = {"north": "east", "east": "south", "south": "west", "west": "north"}


def ahead(junction, heading):
    return (junction[0] + STEPS[heading][0], junction[1] + STEPS[heading][1])


@cache
def after(lane, move):
    return (ahead(*lane), lane[1] if move == "s" else RIGHT_OF[lane[1]])


@cache
def opposite(lane):
    return (ahead(*lane), RIGHT_OF[RIGHT_OF[lane[1]]])


def junction_named(name):
    return (ord(name[0]) - ord("A"), int(name[1:]) - 1)


def name_of(junction):
    return f"{chr(ord('A') + junction[0])}{junction[1] + 1}"


def lane_name(lane):
    return f"{name_of(lane[0])}-{name_of(ahead(*lane))}"


@cache
def lanes_after(lane):
    return {after(lane, "s"), after(lane, "r")}


@cache
def lanes_before(lane):
    arriving = (opposite((lane[0], heading)) for heading in STEPS)
    return {earlier for earlier in arriving if lane in lanes_after(earlier)}


class Town:
    """Works out which doors are served, and where the van is trapped, with just these stretches open."""

    def __init__(self, stretches, open_stretches, depot, doors):
        self.stretches, self.open, self.depot, self.doors = stretches, open_stretches, depot, doors
        self.lanes = open_stretches | {opposite(stretch) for stretch in open_stretches}

    def with_open(self, open_stretches):
        return Town(self.stretches, open_stretches, self.depot, self.doors)

    def next_lanes(self, lane):
        return lanes_after(lane) & self.lanes

    def spread(self, first, neighbors=lanes_after):
        found, waiting = {first}, [first]
        while waiting:
            new = (neighbors(waiting.pop()) & self.lanes) - found
            waiting += new
            found |= new
        return found

    @cached_property
    def reached(self):
        return self.spread(self.depot)

    @cached_property
    def homeward(self):
        return self.spread(self.depot, lanes_before)

    @cached_property
    def trapped(self):
        return self.reached - self.homeward

    @cached_property
    def waiting(self):
        return sorted(n for n, door in self.doors.items() if door not in self.reached or door not in self.homeward)

    @property
    def works(self):
        return not self.waiting

    @property
    def is_perfect(self):
        return self.works and not self.trapped

    @property
    def closable(self):
        return sorted(self.open - {self.depot, opposite(self.depot)})


@cache
def finishes(start, opened):
    """Returns the open stretches of each perfect repair that has just these openings."""
    widest = start.open | opened
    if not start.with_open(widest).works:
        return []
    closings = [closed for count in range(start.closures + 1) for closed in combinations(start.closable, count)]
    repairs = [widest - set(closed) for closed in closings]
    return [repair for repair in repairs if start.with_open(repair).is_perfect]


def first_step(start, now, goals):
    """Returns the words for the first step toward the nearest of these repairs, or None if this is one."""
    fewest = min(len(goal ^ now) for goal in goals)
    steps = {step for goal in goals if len(goal ^ now) == fewest for step in goal ^ now}
    for words, stretches in (
        ("open {} again", start.open - now),
        ("close {} again", now - start.open),
        ("open {}", steps - now),
        ("close {}", now),
    ):
        if steps & stretches:
            first = min(steps & stretches, key=lambda step: (step[0][1], step[0][0], step[1] == "south"))
            return words.format(lane_name(first))
    return None
