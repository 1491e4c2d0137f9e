// Why the search misses no perfect repair, and finds all those at par.
part of repairs

spec fn is_working_unclosed(puzzle: Puzzle, town: Town) -> Bool {
  town.works() and is_within(puzzle.allowance, puzzle.town, town) and puzzle.town.is_part_of(town)
}

spec fn lists_finishes(found: [Town], puzzle: Puzzle, opened: Town) -> Bool {
  every town: Town {
    if is_finish(puzzle, opened, town) { is_listed(town, found) }
  }
}

// Until a repair is listed, the length is that of the puzzle's own.
spec fn Leaders.are_real(self, puzzle: Puzzle) -> Bool {
  (@repairs.size > 0 or achieves(puzzle, puzzle.repaired, @length))
    and every repair in @repairs { achieves(puzzle, repair, @length) }
}

// The town doesn't beat the leaders, and it's one of them if it ties.
spec fn Leaders.match_town(self, town: Town) -> Bool {
  not town.has_round_within(@length - 1)
    and (not town.has_round_within(@length) or is_listed(town, @repairs))
}

spec fn Leaders.match_streets(self, repair: Town) -> Bool {
  every town: Town {
    if has_same_layout(repair, town) { @match_town(town) }
  }
}

spec fn Leaders.match_all_of(self, earlier: Leaders) -> Bool {
  every town: Town {
    if earlier.match_town(town) { @match_town(town) }
  }
}

proof fn same_streets_are_as_long(repair: Town, length: Int) {
  require repair.has_round_within(length) and not repair.has_round_within(length - 1)
  claim every town: Town {
    if has_same_layout(repair, town) {
      town.has_round_within(length) and not town.has_round_within(length - 1)
    }
  } by {
    more_streets_keep_rounds(repair, town, length)      // The town has the repair's rounds.
    more_streets_keep_rounds(town, repair, length - 1)  // It has no others.
  }
}

spec fn has_same_layout(a: Town, b: Town) -> Bool {
  has_same_streets(a, b) and a.depot == b.depot and a.doors == b.doors
}

spec fn can_open(town: Town, stretches: [Stretch]) -> Bool {
  stretches.all_distinct(stretch => stretch)
    and every stretch in stretches { not town.streets.open.has(stretch) }
}

// Whether the goal works, and adds to the town no more than `room` of these stretches.
spec fn opens_only(town: Town, goal: Town, closed: [Stretch], room: Int) -> Bool {
  goal.works()
    and goal.depot == town.depot
    and goal.doors == town.doors
    and only_in(goal.streets.open, town.streets.open) <= room
    and every stretch: Stretch {
      if goal.streets.open.has(stretch) { town.streets.open.has(stretch) or closed.has(stretch) }
    }
}

spec fn is_union(union: Town, a: Town, b: Town) -> Bool {
  every stretch: Stretch {
    union.streets.open.has(stretch) == (a.streets.open.has(stretch) or b.streets.open.has(stretch))
  }
}

// Whether the list has the town with the goal's openings, and none of its closures.
spec fn lists_openings(found: [Town], town: Town, goal: Town) -> Bool {
  any opened in found { is_union(opened, town, goal) }
}

spec fn has_all_openings(found: [Town], town: Town, closed: [Stretch], room: Int) -> Bool {
  every goal: Town {
    if opens_only(town, goal, closed, room) { lists_openings(found, town, goal) }
  }
}

proof fn finds_the_town_itself(found: [Town], town: Town, room: Int) {
  require if town.works() { found.size > 0 and identical(found[0], town) }
  claim has_all_openings(found, town, [], room)

  prove every goal: Town {
    if opens_only(town, goal, [], room) { town.works() and is_union(found[0], town, goal) }
  } by {
    more_streets_work(goal, town)
  }
}

proof fn no_room_to_open(found: [Town], town: Town, closed: [Stretch]) {
  require has_all_openings(found, town, [], 0)
  claim has_all_openings(found, town, closed, 0)
}

// A goal either leaves the next stretch closed, or opens it.
proof fn finds_with_and_without(
  found: [Town],
  more: [Town],
  town: Town,
  wider: Town,
  closed: [Stretch],
  index: Int,
  room: Int,
) {
  require 0 <= index < closed.size, not town.streets.open.has(closed[index])
  require wider.depot == town.depot and wider.doors == town.doors
  require every stretch: Stretch {
    wider.streets.open.has(stretch) == (town.streets.open.has(stretch) or stretch == closed[index])
  }

  require has_all_openings(found, town, closed[..index], room)
  require has_all_openings(more, wider, closed[..index], room - 1)
  claim has_all_openings(found + more, town, closed[..index + 1], room)
}
