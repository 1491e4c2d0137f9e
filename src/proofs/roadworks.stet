// Why hints lead to a repair.
part of roadworks

// Once all of the player's changes are part of the repair, the allowance has room for another part.
proof fn repair_leaves_room(works: Roadworks, stretch: Stretch) {
  require differs(works.town, works.puzzle.repaired, stretch)
  require every other: Stretch {
    not (differs(works.town, works.puzzle.town, other)
      and differs(works.town, works.puzzle.repaired, other))
  }

  claim if works.town.streets.open.has(stretch) {
    only_in(works.puzzle.town.streets.open, works.town.streets.open)
      < works.puzzle.allowance.closures
  } else {
    only_in(works.town.streets.open, works.puzzle.town.streets.open)
      < works.puzzle.allowance.openings
  }

  (start, now, goal) =
    (works.puzzle.town.streets.open, works.town.streets.open, works.puzzle.repaired.streets.open)
  if now.has(stretch) {
    pigeonhole(list_only_in(start, now) + [stretch], part => part, list_only_in(start, goal))
  } else {
    pigeonhole(list_only_in(now, start) + [stretch], part => part, list_only_in(goal, start))
  }
}

spec fn Roadworks.steps_left(self) -> Int {
  (now, goal) = (@town.streets.open, @puzzle.repaired.streets.open)
  only_in(now, goal) + only_in(goal, now)
}

// Whatever the player has done so far, each hint is accepted, and they end in a perfect repair. The
// game never calls this. It's here because a claim can't make the calls that change a town.
pub fn Roadworks.follow_hints(edit self) {
  claim terminates
  claim succeeds and @town.works() and @town.is_trap_free()
  claim identical(@puzzle, old @puzzle)

  while @next_step() is some(step) {
    decreases @steps_left()

    spec before = @town.streets.open
    @apply(step.change)
    proof if step.change.work is :open {
      cost_of_opening(
        @puzzle.repaired.streets.open, before, @town.streets.open, step.change.stretch,
      )
    } else {
      cost_of_opening(
        @puzzle.repaired.streets.open, @town.streets.open, before, step.change.stretch,
      )
    }
  }
}
