// Why the search misses no finish.
part of finish

spec fn is_closable(puzzle: Puzzle, stretch: Stretch) -> Bool {
  puzzle.town.streets.open.has(stretch) and stretch != puzzle.town.depot.stretch()
}

spec fn is_needed(town: Town, stretch: Stretch) -> Bool {
  every goal: Town {
    if goal.works() and goal.is_part_of(town) { goal.streets.open.has(stretch) }
  }
}

spec fn can_close(puzzle: Puzzle, town: Town, stretches: [Stretch]) -> Bool {
  stretches.all_distinct(stretch => stretch) and every stretch in stretches {
    is_closable(puzzle, stretch) and town.streets.open.has(stretch)
  }
}

spec fn differs_only_in(a: Town, b: Town, stretches: [Stretch]) -> Bool {
  every stretch: Stretch {
    if differs(a, b, stretch) { stretches.has(stretch) }
  }
}

// Whether the list has every finish that's made by closing some of these stretches.
spec fn has_all_finishes(found: [Town], puzzle: Puzzle, town: Town, closable: [Stretch]) -> Bool {
  every goal: Town {
    if is_finish(puzzle, town, goal) and differs_only_in(town, goal, closable) {
      is_listed(goal, found)
    }
  }
}

proof fn closures_serve_no_door(puzzle: Puzzle, town: Town, closable: [Stretch]) {
  require is_within(puzzle.allowance, puzzle.town, town), can_close(puzzle, town, closable)
  require not town.works()
  claim has_all_finishes([], puzzle, town, closable)

  prove every goal: Town {
    if is_finish(puzzle, town, goal) and differs_only_in(town, goal, closable) { town.works() }
  } by {
    more_streets_work(goal, town)
  }
}

proof fn finds_the_town_itself(found: [Town], puzzle: Puzzle, town: Town) {
  require is_within(puzzle.allowance, puzzle.town, town)
  require if town.is_trap_free() { is_listed(town, found) }
  claim has_all_finishes(found, puzzle, town, [])

  prove every goal: Town {
    if is_finish(puzzle, town, goal) and has_same_streets(town, goal) { town.is_trap_free() }
  } by {
    same_streets_are_perfect(goal, town)
  }
}

proof fn closes_no_more(puzzle: Puzzle, town: Town, goal: Town, stretch: Stretch) {
  require only_in(puzzle.town.streets.open, goal.streets.open)
    <= only_in(puzzle.town.streets.open, town.streets.open)
  require every other in goal.streets.open { town.streets.open.has(other) }
  claim if puzzle.town.streets.open.has(stretch) { not differs(town, goal, stretch) }

  (start, now, end) = (puzzle.town.streets.open, town.streets.open, goal.streets.open)
  if start.has(stretch) and differs(town, goal, stretch) {
    pigeonhole(list_only_in(start, now) + [stretch], part => part, list_only_in(start, end))
  }
}

proof fn no_room_to_close(found: [Town], puzzle: Puzzle, town: Town, closable: [Stretch]) {
  require only_in(puzzle.town.streets.open, town.streets.open) == puzzle.allowance.closures
  require can_close(puzzle, town, closable), has_all_finishes(found, puzzle, town, [])
  claim has_all_finishes(found, puzzle, town, closable)

  prove every goal: Town {
    every stretch: Stretch {
      if is_finish(puzzle, town, goal) and differs_only_in(town, goal, closable) {
        not differs(town, goal, stretch)
      }
    }
  } by {
    closes_no_more(puzzle, town, goal, stretch)
  }
}

// A finish either leaves the next stretch open, or closes it.
proof fn finds_with_and_without(
  found: [Town],
  more: [Town],
  puzzle: Puzzle,
  town: Town,
  closed: Town,
  closable: [Stretch],
  index: Int,
) {
  require 0 <= index < closable.size, puzzle.town.streets.open.has(closable[index])
  require every stretch: Stretch {
    differs(town, closed, stretch) == (stretch == closable[index])
  }

  require has_all_finishes(found, puzzle, town, closable[..index])
  require has_all_finishes(more, puzzle, closed, closable[..index])
  claim has_all_finishes(found + more, puzzle, town, closable[..index + 1])

  prove every goal: Town {
    if is_finish(puzzle, town, goal) and differs_only_in(town, goal, closable[..index + 1]) {
      is_listed(goal, found + more)
    }
  }
}
