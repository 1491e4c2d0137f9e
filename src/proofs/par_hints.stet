// Why `hint par` leads to par.
part of hints

// The steps toward these repairs are all the steps toward par, and there's none just when it's met.
proof fn steps_to_par_are_listed(works: Roadworks, repairs: Repairs, nearest: [Town]) {
  require identical(repairs.puzzle, works.puzzle)
  require nearest.size > 0 and every goal in nearest { repairs.is_nearest_repair(works.town, goal) }
  require every goal: Town {
    if repairs.is_nearest_repair(works.town, goal) { is_listed(goal, nearest) }
  }

  claim every stretch: Stretch {
    is_step_to_par(works, repairs, stretch) == is_step(works, nearest, stretch)
  }

  claim if has_same_streets(nearest[0], works.town) { repairs.is_at_par(works.town) }
  claim every stretch: Stretch {
    if is_step_to_par(works, repairs, stretch) { not repairs.is_at_par(works.town) }
  }

  town = works.town
  if has_same_streets(nearest[0], town) {
    same_streets_are_perfect(nearest[0], town)
    more_streets_keep_rounds(nearest[0], town, repairs.par)
  }

  prove every goal: Town {
    every stretch: Stretch {
      if differs(town, goal, stretch) { distance(town, town) < distance(town, goal) }
    }
  } by {
    prove list_only_in(town.streets.open, goal.streets.open).has(stretch)
      or list_only_in(goal.streets.open, town.streets.open).has(stretch)
  }
}

spec fn can_meet_par_in(repairs: Repairs, town: Town, changes: Int) -> Bool {
  any goal: Town { repairs.is_at_par(goal) and distance(town, goal) <= changes }
}

proof fn par_gets_nearer(
  before: Roadworks,
  after: Town,
  repairs: Repairs,
  stretch: Stretch,
  left: Int,
) {
  require every other: Stretch { differs(before.town, after, other) == (other == stretch) }
  require is_step_to_par(before, repairs, stretch), can_meet_par_in(repairs, before.town, left)
  claim can_meet_par_in(repairs, after, left - 1) and left > 0

  prove every goal: Town {
    if repairs.is_nearest_repair(before.town, goal) and differs(before.town, goal, stretch) {
      distance(after, goal) <= left - 1
    }
  } by {
    step_gets_nearer(before.town, after, goal, stretch)
  }
}

// Whatever the player has done so far, each step is accepted, and they end at par. Like
// `follow_hints`, this is only here to be proved.
pub fn follow_par_hints(edit works: Roadworks, repairs: Repairs) {
  proved require identical(repairs.puzzle, works.puzzle)
  claim terminates
  claim succeeds and repairs.is_at_par(works.town)
  claim identical(works.puzzle, (old works).puzzle)

  spec var left = distance(works.town, repairs.some_at_par())
  while step_to_par(works, repairs) is some(change) {
    invariant left >= 0 and can_meet_par_in(repairs, works.town, left)
    decreases left

    spec before = works
    works.apply(change)
    proof par_gets_nearer(before, works.town, repairs, change.stretch, left)
    spec left -= 1
  }
}
