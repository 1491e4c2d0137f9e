// Why hints lead to a repair.
part of hints

// Once all of the player's changes are part of the repair, the allowance has room for another part.
proof fn repair_leaves_room(works: Roadworks, repair: Town, stretch: Stretch) {
  require is_within(works.puzzle.allowance, works.puzzle.town, repair)
  require differs(works.town, repair, stretch)
  require every other: Stretch {
    not (differs(works.town, works.puzzle.town, other) and differs(works.town, repair, other))
  }

  claim if works.town.streets.open.has(stretch) {
    only_in(works.puzzle.town.streets.open, works.town.streets.open)
      < works.puzzle.allowance.closures
  } else {
    only_in(works.town.streets.open, works.puzzle.town.streets.open)
      < works.puzzle.allowance.openings
  }

  (start, now, goal) =
    (works.puzzle.town.streets.open, works.town.streets.open, repair.streets.open)
  if now.has(stretch) {
    pigeonhole(list_only_in(start, now) + [stretch], part => part, list_only_in(start, goal))
  } else {
    pigeonhole(list_only_in(now, start) + [stretch], part => part, list_only_in(goal, start))
  }
}

spec fn is_step(works: Roadworks, goals: [Town], stretch: Stretch) -> Bool {
  any goal in goals { differs(works.town, goal, stretch) }
}

spec fn is_first_step(works: Roadworks, goals: [Town], stretch: Stretch) -> Bool {
  is_step(works, goals, stretch) and every other: Stretch {
    if is_step(works, goals, other) { rank(works, stretch) <= rank(works, other) }
  }
}

proof fn first_step_is_accepted(works: Roadworks, goals: [Town], change: Change) {
  require every goal in goals { is_within(works.puzzle.allowance, works.puzzle.town, goal) }
  require is_first_step(works, goals, change.stretch)
  require (change.work is :close) == works.town.streets.open.has(change.stretch)
  claim works.objection(change) is none

  if goals.first_where(goal => differs(works.town, goal, change.stretch)) is some(repair)
      and not differs(works.town, works.puzzle.town, change.stretch) {
    prove every other: Stretch {
      if differs(works.town, repair, other) { is_step(works, goals, other) }
    }

    repair_leaves_room(works, repair, change.stretch)
  }
}

proof fn first_step_finishes(works: Roadworks, nearest: [Town], stretch: Stretch) {
  require every goal in nearest { is_nearest_finish(works.puzzle, works.town, goal) }
  require every goal: Town {
    if is_nearest_finish(works.puzzle, works.town, goal) { is_listed(goal, nearest) }
  }

  require is_first_step(works, nearest, stretch)
  claim not works.town.is_perfect() and works.puzzle.town.streets.open.has(stretch)
  claim is_finishing_step(works, stretch)
  claim every other: Stretch {
    if is_finishing_step(works, other) { not is_hinted_before(works, other, stretch) }
  }

  // A perfect repair is its own nearest finish.
  if nearest.first_where(goal => differs(works.town, goal, stretch)) is some(repair) {
    (now, end) = (works.town.streets.open, repair.streets.open)
    prove list_only_in(now, end).has(stretch) or list_only_in(end, now).has(stretch)
    prove distance(works.town, works.town) < distance(works.town, repair)
    prove not is_finish(works.puzzle, works.town, works.town)
  }

  prove every other: Stretch {
    if is_finishing_step(works, other) {
      is_step(works, nearest, other) and works.puzzle.town.streets.open.has(other)
    }
  }
}

spec fn can_finish_in(works: Roadworks, changes: Int) -> Bool {
  any goal: Town {
    is_finish(works.puzzle, works.town, goal) and distance(works.town, goal) <= changes
  }
}

// At worst, every closure has to be moved.
proof fn finish_is_near(works: Roadworks) {
  claim if has_finish(works.puzzle, works.town) {
    can_finish_in(works, 2 * works.puzzle.allowance.closures)
  }

  (start, now) = (works.puzzle.town.streets.open, works.town.streets.open)
  prove every goal: Town {
    if is_finish(works.puzzle, works.town, goal) {
      distance(works.town, goal) <= 2 * works.puzzle.allowance.closures
    }
  } by {
    counts_no_more(now, goal.streets.open, start, goal.streets.open)
    counts_no_more(goal.streets.open, now, start, now)
  }
}

// Whether a change to just this stretch has been made since then.
spec fn follows(works: Roadworks, before: Roadworks, stretch: Stretch) -> Bool {
  identical(before.puzzle, works.puzzle) and every other: Stretch {
    differs(before.town, works.town, other) == (other == stretch)
  }
}

proof fn finish_gets_nearer(before: Roadworks, after: Roadworks, stretch: Stretch, left: Int) {
  require follows(after, before, stretch)
  require is_finishing_step(before, stretch), can_finish_in(before, left)
  claim can_finish_in(after, left - 1) and left > 0

  prove every goal: Town {
    if is_nearest_finish(before.puzzle, before.town, goal) and differs(before.town, goal, stretch) {
      is_finish(after.puzzle, after.town, goal) and distance(after.town, goal) <= left - 1
    }
  } by {
    step_gets_nearer(before.town, after.town, goal, stretch)
  }
}

spec fn can_mend_in(works: Roadworks, changes: Int) -> Bool {
  any goal: Town {
    is_perfect_repair(works.puzzle, goal) and distance(works.town, goal) <= changes
  }
}

proof fn repair_gets_nearer(before: Roadworks, after: Roadworks, stretch: Stretch, left: Int) {
  require follows(after, before, stretch)
  require is_mending_step(before, stretch), can_mend_in(before, left)
  claim can_mend_in(after, left - 1) and left > 0

  prove every goal: Town {
    if is_nearest_perfect(before.puzzle, before.town, goal)
        and differs(before.town, goal, stretch) {
      distance(after.town, goal) <= left - 1
    }
  } by {
    step_gets_nearer(before.town, after.town, goal, stretch)
  }
}

// Whether hints are heading for this repair, among others.
spec fn heads_for(works: Roadworks, goal: Town) -> Bool {
  if has_finish(works.puzzle, works.town) {
    is_nearest_finish(works.puzzle, works.town, goal)
  } else {
    is_nearest_perfect(works.puzzle, works.town, goal)
  }
}

// Whether every repair that hints are heading for has these stretches as they now are.
spec fn has_settled(works: Roadworks, stretches: [Stretch]) -> Bool {
  every goal: Town {
    if heads_for(works, goal) {
      every stretch in stretches { not differs(works.town, goal, stretch) }
    }
  }
}

spec fn takes_back(works: Roadworks, stretch: Stretch) -> Bool {
  kind_of(works, stretch) is :take_back_closure | :take_back_opening
}

// Whether no nearest perfect repair closes one of the player's openings.
spec fn keeps_openings(works: Roadworks) -> Bool {
  every stretch: Stretch {
    if is_mending_step(works, stretch) { kind_of(works, stretch) is not :take_back_opening }
  }
}

// A finish can only turn up with the last opening. Openings are taken back before any is made, so
// the repair that this one was made for has all of the others too, and is itself a finish.
proof fn last_opening_finishes(before: Roadworks, after: Roadworks, goal: Town, stretch: Stretch) {
  require follows(after, before, stretch), before.puzzle.takes_every_opening()
  require not has_finish(before.puzzle, before.town), has_finish(after.puzzle, after.town)
  require is_nearest_perfect(before.puzzle, before.town, goal), differs(before.town, goal, stretch)
  require takes_back(before, stretch) or keeps_openings(before)
  claim is_finish(after.puzzle, after.town, goal)

  (puzzle, start) = (before.puzzle, before.puzzle.town.streets.open)
  (was, now, end) = (before.town.streets.open, after.town.streets.open, goal.streets.open)
  prove every other: Town {
    if is_finish(puzzle, after.town, other) {
      only_in(now, start) == puzzle.allowance.openings and not start.has(stretch)
    }
  } by {
    counts_no_more(other.streets.open, start, now, start)
    prove not is_finish(puzzle, before.town, other)
  }

  if was.has(stretch) { cost_of_opening(start, now, was, stretch) }

  // So the step was a new opening, and it was the last that the allowance had room for.
  prove kind_of(before, stretch) is :new_opening
  prove every other: Stretch {
    if now.has(other) and not start.has(other) { end.has(other) }
  } by {
    prove if other != stretch and differs(before.town, goal, other) {
      is_mending_step(before, other)
    }
  }

  prove every other: Stretch {
    if end.has(other) and not start.has(other) { now.has(other) }
  } by {
    if not now.has(other) {
      pigeonhole(list_only_in(now, start) + [other], part => part, list_only_in(end, start))
    }
  }
}

// After a step toward one repair, hints head only for repairs that called for that step too.
proof fn no_goal_is_new(before: Roadworks, after: Roadworks, goal: Town, stretch: Stretch) {
  require follows(after, before, stretch)
  require heads_for(before, goal), differs(before.town, goal, stretch)
  require if has_finish(after.puzzle, after.town) { is_finish(after.puzzle, after.town, goal) }
  claim every other: Town {
    if heads_for(after, other) {
      heads_for(before, other) and not differs(after.town, other, stretch)
    }
  } by {
    step_gets_nearer(before.town, after.town, goal, stretch)

    // Any repair that didn't call for the step is now further off than the goal.
    if not differs(before.town, other, stretch) {
      step_gets_nearer(after.town, before.town, other, stretch)
    }

    prove if has_finish(before.puzzle, before.town) {
      is_finish(after.puzzle, after.town, goal) and is_finish(before.puzzle, before.town, other)
    }
  }
}

proof fn hint_settles(before: Roadworks, after: Roadworks, changed: [Stretch], stretch: Stretch) {
  require follows(after, before, stretch), before.puzzle.takes_every_opening()
  require has_settled(before, changed)
  require if has_finish(before.puzzle, before.town) {
    is_finishing_step(before, stretch)
  } else {
    is_mending_step(before, stretch) and (takes_back(before, stretch) or keeps_openings(before))
  }

  claim not changed.has(stretch) and has_settled(after, changed + [stretch])

  prove every goal: Town {
    if heads_for(before, goal) and differs(before.town, goal, stretch) {
      not changed.has(stretch) and has_settled(after, changed + [stretch])
    }
  } by {
    if not has_finish(before.puzzle, before.town) and has_finish(after.puzzle, after.town) {
      last_opening_finishes(before, after, goal, stretch)
    }

    no_goal_is_new(before, after, goal, stretch)
  }
}

// Whatever the player has done so far, each hint is accepted, and they end in a perfect repair. It
// returns the stretches that they had the player change. The game never calls this. It's here
// because a claim can't make the calls that change a town.
pub fn follow_hints(edit works: Roadworks, repairs: Repairs) -> List<Stretch> {
  proved require identical(repairs.puzzle, works.puzzle)
  claim terminates
  claim succeeds and works.town.is_perfect()
  claim identical(works.puzzle, (old works).puzzle)

  // No hint takes back an earlier one.
  claim if succeeds and works.puzzle.takes_every_opening() {
    result.all_distinct(stretch => stretch)
  }

  // Hints near a perfect repair until there's a finish, and from then on they near a finish.
  spec most = 2 * works.puzzle.allowance.closures
  spec var left = most
  spec var far = distance(works.town, repairs.some_at_par())
  var changed = List<Stretch>()
  while next_step(works, repairs) is some(step) {
    invariant if left == most { can_mend_in(works, far) } else { can_finish_in(works, left) }
    invariant if works.puzzle.takes_every_opening() {
      changed.all_distinct(stretch => stretch) and has_settled(works, changed)
    }

    decreases (left, far)

    spec before = works
    works.apply(step.change)
    proof if step.aim is :finish {
      finish_is_near(before)
      finish_gets_nearer(before, works, step.change.stretch, left)
    } else {
      repair_gets_nearer(before, works, step.change.stretch, far)
    }

    proof if works.puzzle.takes_every_opening() {
      hint_settles(before, works, changed, step.change.stretch)
    }

    changed.push(step.change.stretch)
    spec left -= Int(step.aim is :finish)
    spec far -= Int(step.aim is :nearest_perfect)
  }

  changed
}
