// Why hints lead to a repair.
part of hints

// Once all of the player's changes are part of the repair, the allowance has room for another part.
proof fn repair_leaves_room(works: Roadworks, repair: Town, stretch: Stretch) {
  require is_within(works.puzzle.allowance, works.puzzle.town, repair)
  require differs(works.town, repair, stretch)
  require every other: Stretch {
    not (differs(works.town, works.puzzle.town, other) and differs(works.town, repair, other))
  }

  claim if works.town.streets.open.has(stretch) {
    only_in(works.puzzle.town.streets.open, works.town.streets.open)
      < works.puzzle.allowance.closures
  } else {
    only_in(works.town.streets.open, works.puzzle.town.streets.open)
      < works.puzzle.allowance.openings
  }

  (start, now, goal) =
    (works.puzzle.town.streets.open, works.town.streets.open, repair.streets.open)
  if now.has(stretch) {
    pigeonhole(list_only_in(start, now) + [stretch], part => part, list_only_in(start, goal))
  } else {
    pigeonhole(list_only_in(now, start) + [stretch], part => part, list_only_in(goal, start))
  }
}

spec fn calls_for(goals: [Town], town: Town, stretch: Stretch) -> Bool {
  any goal in goals { differs(town, goal, stretch) }
}

spec fn ranks_first(works: Roadworks, goals: [Town], stretch: Stretch) -> Bool {
  calls_for(goals, works.town, stretch) and every other: Stretch {
    if calls_for(goals, works.town, other) { rank(works, stretch) <= rank(works, other) }
  }
}

proof fn first_change_is_accepted(works: Roadworks, goals: [Town], change: Change) {
  require every goal in goals { is_within(works.puzzle.allowance, works.puzzle.town, goal) }
  require ranks_first(works, goals, change.stretch)
  require (change.work is :close) == works.town.streets.open.has(change.stretch)
  claim works.objection(change) is none

  if goals.first_where(goal => differs(works.town, goal, change.stretch)) is some(repair)
      and not differs(works.town, works.puzzle.town, change.stretch) {
    prove every other: Stretch {
      if differs(works.town, repair, other) { calls_for(goals, works.town, other) }
    }

    repair_leaves_room(works, repair, change.stretch)
  }
}

// The nearest goals call for all of the steps, and there's no step just when the town is a goal.
proof fn steps_are_listed(repairs: Repairs, aim: Aim, town: Town, nearest: [Town]) {
  require is_within(repairs.puzzle.allowance, repairs.puzzle.town, town)
  require nearest.size > 0 and every goal in nearest { repairs.is_nearest(aim, town, goal) }
  require every goal: Town {
    if repairs.is_nearest(aim, town, goal) { is_listed(goal, nearest) }
  }

  claim every stretch: Stretch {
    is_step(repairs, aim, town, stretch) == calls_for(nearest, town, stretch)
  }

  claim if has_same_streets(nearest[0], town) { repairs.is_goal(aim, town, town) }
  claim every stretch: Stretch {
    if is_step(repairs, aim, town, stretch) { not repairs.is_goal(aim, town, town) }
  }

  if has_same_streets(nearest[0], town) {
    same_streets_are_perfect(nearest[0], town)
    more_streets_keep_rounds(nearest[0], town, repairs.par)
  }

  // A town that's a goal is its own nearest one.
  prove every goal: Town {
    every stretch: Stretch {
      if differs(town, goal, stretch) { distance(town, town) < distance(town, goal) }
    }
  } by {
    prove list_only_in(town.streets.open, goal.streets.open).has(stretch)
      or list_only_in(goal.streets.open, town.streets.open).has(stretch)
  }
}

spec fn has_goal_within(repairs: Repairs, aim: Aim, town: Town, changes: Int) -> Bool {
  any goal: Town {
    repairs.is_goal(aim, town, goal) and distance(town, goal) <= changes
  }
}

// At worst, every closure has to be moved.
proof fn finish_is_near(works: Roadworks, repairs: Repairs) {
  require identical(repairs.puzzle, works.puzzle)
  claim if has_finish(works.puzzle, works.town) {
    has_goal_within(repairs, :finish, works.town, 2 * works.puzzle.allowance.closures)
  }

  (start, now) = (works.puzzle.town.streets.open, works.town.streets.open)
  prove every goal: Town {
    if is_finish(works.puzzle, works.town, goal) {
      distance(works.town, goal) <= 2 * works.puzzle.allowance.closures
    }
  } by {
    counts_no_more(now, goal.streets.open, start, goal.streets.open)
    counts_no_more(goal.streets.open, now, start, now)
  }
}

// Whether a change to just this stretch has been made since then.
spec fn follows(after: Roadworks, before: Roadworks, repairs: Repairs, stretch: Stretch) -> Bool {
  identical(repairs.puzzle, before.puzzle)
    and identical(repairs.puzzle, after.puzzle)
    and every other: Stretch {
      differs(before.town, after.town, other) == (other == stretch)
    }
}

proof fn goal_gets_nearer(repairs: Repairs, step: Step, before: Town, after: Town, left: Int) {
  require every other: Stretch {
    differs(before, after, other) == (other == step.change.stretch)
  }

  require is_step(repairs, step.aim, before, step.change.stretch)
  require has_goal_within(repairs, step.aim, before, left)
  claim has_goal_within(repairs, step.aim, after, left - 1) and left > 0

  (aim, stretch) = (step.aim, step.change.stretch)
  prove every goal: Town {
    if repairs.is_nearest(aim, before, goal) and differs(before, goal, stretch) {
      repairs.is_goal(aim, after, goal) and distance(after, goal) <= left - 1
    }
  } by {
    step_gets_nearer(before, after, goal, stretch)
  }
}

// Whether hints are heading for this repair, among others.
spec fn heads_for(works: Roadworks, repairs: Repairs, goal: Town) -> Bool {
  repairs.is_nearest(plain_aim(works), works.town, goal)
}

// Whether every repair that hints are heading for has these stretches as they now are.
spec fn has_settled(works: Roadworks, repairs: Repairs, stretches: [Stretch]) -> Bool {
  every goal: Town {
    if heads_for(works, repairs, goal) {
      every stretch in stretches { not differs(works.town, goal, stretch) }
    }
  }
}

spec fn takes_back(works: Roadworks, stretch: Stretch) -> Bool {
  kind_of(works, stretch) is :take_back_closure | :take_back_opening
}

// Whether no nearest perfect repair closes one of the player's openings.
spec fn keeps_openings(works: Roadworks, repairs: Repairs) -> Bool {
  every stretch: Stretch {
    if is_step(repairs, :perfect, works.town, stretch) {
      kind_of(works, stretch) is not :take_back_opening
    }
  }
}

// A finish can only turn up with the last opening. Openings are taken back before any is made, so
// the repair that this one was made for has all of the others too, and is itself a finish.
proof fn last_opening_finishes(
  before: Roadworks,
  after: Roadworks,
  repairs: Repairs,
  goal: Town,
  stretch: Stretch,
) {
  require follows(after, before, repairs, stretch), before.puzzle.takes_every_opening()
  require not has_finish(before.puzzle, before.town), has_finish(after.puzzle, after.town)
  require repairs.is_nearest(:perfect, before.town, goal), differs(before.town, goal, stretch)
  require takes_back(before, stretch) or keeps_openings(before, repairs)
  claim is_finish(after.puzzle, after.town, goal)

  (puzzle, start) = (before.puzzle, before.puzzle.town.streets.open)
  (was, now, end) = (before.town.streets.open, after.town.streets.open, goal.streets.open)
  prove every other: Town {
    if is_finish(puzzle, after.town, other) {
      only_in(now, start) == puzzle.allowance.openings and not start.has(stretch)
    }
  } by {
    counts_no_more(other.streets.open, start, now, start)
    prove not is_finish(puzzle, before.town, other)
  }

  if was.has(stretch) { cost_of_opening(start, now, was, stretch) }

  // So the step was a new opening, and it was the last that the allowance had room for.
  prove kind_of(before, stretch) is :new_opening
  prove every other: Stretch {
    if now.has(other) and not start.has(other) { end.has(other) }
  } by {
    prove if other != stretch and differs(before.town, goal, other) {
      is_step(repairs, :perfect, before.town, other)
    }
  }

  prove every other: Stretch {
    if end.has(other) and not start.has(other) { now.has(other) }
  } by {
    if not now.has(other) {
      pigeonhole(list_only_in(now, start) + [other], part => part, list_only_in(end, start))
    }
  }
}

// After a step toward one repair, hints head only for repairs that called for that step too.
proof fn no_goal_is_new(
  before: Roadworks,
  after: Roadworks,
  repairs: Repairs,
  goal: Town,
  stretch: Stretch,
) {
  require follows(after, before, repairs, stretch)
  require heads_for(before, repairs, goal), differs(before.town, goal, stretch)
  require if has_finish(after.puzzle, after.town) { is_finish(after.puzzle, after.town, goal) }
  claim every other: Town {
    if heads_for(after, repairs, other) {
      heads_for(before, repairs, other) and not differs(after.town, other, stretch)
    }
  } by {
    step_gets_nearer(before.town, after.town, goal, stretch)

    // Any repair that didn't call for the step is now further off than the goal.
    if not differs(before.town, other, stretch) {
      step_gets_nearer(after.town, before.town, other, stretch)
    }

    prove if has_finish(before.puzzle, before.town) {
      is_finish(after.puzzle, after.town, goal) and is_finish(before.puzzle, before.town, other)
    }
  }
}

proof fn hint_settles(
  before: Roadworks,
  after: Roadworks,
  repairs: Repairs,
  changed: [Stretch],
  stretch: Stretch,
) {
  require follows(after, before, repairs, stretch), before.puzzle.takes_every_opening()
  require has_settled(before, repairs, changed)
  require is_step(repairs, plain_aim(before), before.town, stretch)
  require plain_aim(before) is :finish
    or takes_back(before, stretch)
    or keeps_openings(before, repairs)
  claim not changed.has(stretch) and has_settled(after, repairs, changed + [stretch])

  prove every goal: Town {
    if heads_for(before, repairs, goal) and differs(before.town, goal, stretch) {
      not changed.has(stretch) and has_settled(after, repairs, changed + [stretch])
    }
  } by {
    if not has_finish(before.puzzle, before.town) and has_finish(after.puzzle, after.town) {
      last_opening_finishes(before, after, repairs, goal, stretch)
    }

    no_goal_is_new(before, after, repairs, goal, stretch)
  }
}

// Whatever the player has done so far, each hint is accepted, and they end in a perfect repair. It
// returns the stretches that they had the player change. The game never calls this. It's here
// because a claim can't make the calls that change a town.
pub fn follow_hints(edit works: Roadworks, repairs: Repairs) -> List<Stretch> {
  proved require identical(repairs.puzzle, works.puzzle)
  claim terminates
  claim succeeds and works.town.is_perfect()
  claim identical(works.puzzle, (old works).puzzle)

  // No hint takes back an earlier one.
  claim if succeeds and works.puzzle.takes_every_opening() {
    result.all_distinct(stretch => stretch)
  }

  // Hints near a perfect repair until there's a finish, and from then on they near a finish.
  spec most = 2 * works.puzzle.allowance.closures
  spec var left = most
  spec var far = distance(works.town, repairs.some_at_par())
  var changed = List<Stretch>()
  while step_to_perfect(works, repairs) is some(step) {
    invariant if left == most {
      has_goal_within(repairs, :perfect, works.town, far)
    } else {
      has_goal_within(repairs, :finish, works.town, left)
    }

    invariant if works.puzzle.takes_every_opening() {
      changed.all_distinct(stretch => stretch) and has_settled(works, repairs, changed)
    }

    decreases (left, far)

    spec before = works
    works.apply(step.change)
    proof finish_is_near(before, repairs)
    proof goal_gets_nearer(
      repairs,
      step,
      before.town,
      works.town,
      if step.aim is :finish { left } else { far },
    )
    proof if works.puzzle.takes_every_opening() {
      hint_settles(before, works, repairs, changed, step.change.stretch)
    }

    changed.push(step.change.stretch)
    spec left -= Int(step.aim is :finish)
    spec far -= Int(step.aim is :perfect)
  }

  changed
}

// Whatever the player has done so far, each step is accepted, and they end at par. Like
// `follow_hints`, this is only here to be proved.
pub fn follow_par_hints(edit works: Roadworks, repairs: Repairs) {
  proved require identical(repairs.puzzle, works.puzzle)
  claim terminates
  claim succeeds and repairs.is_at_par(works.town)
  claim identical(works.puzzle, (old works).puzzle)

  spec var left = distance(works.town, repairs.some_at_par())
  while step_to_par(works, repairs) is some(step) {
    invariant left >= 0 and has_goal_within(repairs, :par, works.town, left)
    decreases left

    spec before = works.town
    works.apply(step.change)
    proof goal_gets_nearer(repairs, step, before, works.town, left)
    spec left -= 1
  }
}
