"""The scripts' own model of the game's rules. It knows a town only as the game printed it."""
import re
from functools import cache
from itertools import combinations

STEPS = {"north": (0, -1), "east": (1, 0), "south": (0, 1), "west": (-1, 0)}
RIGHT_OF = {"north": "east", "east": "south", "south": "west", "west": "north"}


def ahead(junction, heading):
    return (junction[0] + STEPS[heading][0], junction[1] + STEPS[heading][1])


@cache
def after(lane, move):
    return (ahead(*lane), lane[1] if move == "s" else RIGHT_OF[lane[1]])


@cache
def opposite(lane):
    return (ahead(*lane), RIGHT_OF[RIGHT_OF[lane[1]]])


def junction_named(name):
    return (ord(name[0]) - ord("A"), int(name[1:]) - 1)


def name_of(junction):
    return f"{chr(ord('A') + junction[0])}{junction[1] + 1}"


def lane_name(lane):
    return f"{name_of(lane[0])}-{name_of(ahead(*lane))}"


class Town:
    """A town as its map shows it. A lane is a junction and the heading that leaves it."""

    def __init__(self, printed):
        lines = printed.splitlines()
        top = next(i for i, line in enumerate(lines) if line.startswith("    A "))
        picture = [line.ljust(100) for line in lines[top:]]
        rows = sum(bool(re.match(r" \d  ", line)) for line in picture)
        junctions = {(x, y) for x in range(len(picture[0].split())) for y in range(rows)}

        self.stretches, self.lanes, self.arrows, self.vans, self.doors = [], set(), set(), [], {}
        for start in sorted(junctions):
            for heading, (dx, dy) in STEPS.items():
                if ahead(start, heading) not in junctions:
                    continue
                if heading in ("east", "south"):
                    self.stretches.append((start, heading))
                x, y = 4 + 8 * start[0] + 4 * dx, 1 + 4 * start[1] + 2 * dy
                if picture[y][x] in "─│═║":
                    self.lanes.add((start, heading))
                if picture[y + dy][x + 2 * dx] in "^>v<":
                    self.arrows.add((start, heading))
                if picture[y + dy][x + 2 * dx] in "▲►▼◄":
                    self.vans.append((start, heading))
                side_x, side_y = STEPS[RIGHT_OF[heading]]
                building = picture[y + side_y][x + 2 * side_x]
                if building != " ":
                    self.doors[building] = (start, heading)

        self.open = frozenset(self.lanes.intersection(self.stretches))
        self.next_lanes = {lane: {after(lane, "s"), after(lane, "r")} & self.lanes for lane in self.lanes}
        self.depot = self.doors.pop("@")
        self.reached = reached = self.reached_from(self.depot)
        self.trapped = {lane for lane in reached if self.depot not in self.reached_from(lane)}
        self.waiting = sorted(n for n, door in self.doors.items() if door not in reached - self.trapped)

    def reached_from(self, first):
        found, waiting = {first}, [first]
        while waiting:
            onward = self.next_lanes[waiting.pop()]
            waiting += onward - found
            found |= onward
        return found

    def summary(self):
        doors = " ".join(lane_name(door) for _, door in sorted(self.doors.items()))
        closed = " ".join(lane_name(stretch) for stretch in self.stretches if stretch not in self.open)
        corner = name_of(ahead(*self.stretches[-1]))
        return f"A1 to {corner}, depot {lane_name(self.depot)}, doors {doors}, closed {closed}"


def survey(start, open_stretches):
    """Returns whether the town would work with just these stretches open, and whether it would be perfect."""
    lanes = open_stretches | {opposite(stretch) for stretch in open_stretches}
    came_from, reached = {start.depot: []}, [start.depot]
    for lane in reached:
        for onward in {after(lane, "s"), after(lane, "r")} & lanes:
            if onward not in came_from:
                reached.append(onward)
            came_from.setdefault(onward, []).append(lane)

    served, waiting = set(), [start.depot]
    while waiting:
        if (lane := waiting.pop()) not in served:
            served.add(lane)
            waiting += came_from[lane]

    works = served.issuperset(start.doors.values())
    return works, works and served.issuperset(reached)


@cache
def finishes(start, opened, closures):
    """Returns the open stretches of each perfect repair that has just these openings."""
    widest = start.open | opened
    if not survey(start, widest)[0]:
        return []
    closable = start.open - {start.depot, opposite(start.depot)}
    repairs = [widest - set(closed) for count in range(closures + 1) for closed in combinations(closable, count)]
    return [repair for repair in repairs if survey(start, repair)[1]]
