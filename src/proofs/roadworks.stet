// Why hints lead to a repair.
part of roadworks

// Once all of the player's changes are part of the repair, the allowance has room for another part.
proof fn repair_leaves_room(works: Roadworks, repair: Town, stretch: Stretch) {
  require is_within(works.puzzle.allowance, works.puzzle.town, repair)
  require differs(works.town, repair, stretch)
  require every other: Stretch {
    not (differs(works.town, works.puzzle.town, other) and differs(works.town, repair, other))
  }

  claim if works.town.streets.open.has(stretch) {
    only_in(works.puzzle.town.streets.open, works.town.streets.open)
      < works.puzzle.allowance.closures
  } else {
    only_in(works.town.streets.open, works.puzzle.town.streets.open)
      < works.puzzle.allowance.openings
  }

  (start, now, goal) =
    (works.puzzle.town.streets.open, works.town.streets.open, repair.streets.open)
  if now.has(stretch) {
    pigeonhole(list_only_in(start, now) + [stretch], part => part, list_only_in(start, goal))
  } else {
    pigeonhole(list_only_in(now, start) + [stretch], part => part, list_only_in(goal, start))
  }
}

spec fn Roadworks.is_step(self, goals: [Town], stretch: Stretch) -> Bool {
  any goal in goals { differs(@town, goal, stretch) }
}

spec fn Roadworks.is_first_step(self, goals: [Town], stretch: Stretch) -> Bool {
  @is_step(goals, stretch) and every other: Stretch {
    if @is_step(goals, other) { @rank(stretch) <= @rank(other) }
  }
}

proof fn first_step_is_accepted(works: Roadworks, goals: [Town], change: Change) {
  require every goal in goals { is_within(works.puzzle.allowance, works.puzzle.town, goal) }
  require works.is_first_step(goals, change.stretch)
  require (change.work is :close) == works.town.streets.open.has(change.stretch)
  claim works.objection(change) is none

  if goals.first_where(goal => differs(works.town, goal, change.stretch)) is some(repair)
      and not differs(works.town, works.puzzle.town, change.stretch) {
    prove every other: Stretch {
      if differs(works.town, repair, other) { works.is_step(goals, other) }
    }

    repair_leaves_room(works, repair, change.stretch)
  }
}

proof fn first_step_finishes(works: Roadworks, nearest: [Town], stretch: Stretch) {
  require every goal in nearest { is_nearest_finish(works.puzzle, works.town, goal) }
  require every goal: Town {
    if is_nearest_finish(works.puzzle, works.town, goal) { is_listed(goal, nearest) }
  }

  require works.is_first_step(nearest, stretch)
  claim not works.town.is_perfect() and works.puzzle.town.streets.open.has(stretch)
  claim works.is_finishing_step(stretch)
  claim every other: Stretch {
    if works.is_finishing_step(other) { not works.is_hinted_before(other, stretch) }
  }

  // A perfect repair is its own nearest finish.
  if nearest.first_where(goal => differs(works.town, goal, stretch)) is some(repair) {
    (now, end) = (works.town.streets.open, repair.streets.open)
    prove list_only_in(now, end).has(stretch) or list_only_in(end, now).has(stretch)
    prove distance(works.town, works.town) < distance(works.town, repair)
    prove not is_finish(works.puzzle, works.town, works.town)
  }

  prove every other: Stretch {
    if works.is_finishing_step(other) {
      works.is_step(nearest, other) and works.puzzle.town.streets.open.has(other)
    }
  }
}

spec fn Roadworks.can_finish_in(self, changes: Int) -> Bool {
  any goal: Town {
    is_finish(@puzzle, @town, goal) and distance(@town, goal) <= changes
  }
}

// At worst, every closure has to be moved.
proof fn finish_is_near(works: Roadworks) {
  claim if has_finish(works.puzzle, works.town) {
    works.can_finish_in(2 * works.puzzle.allowance.closures)
  }

  (start, now) = (works.puzzle.town.streets.open, works.town.streets.open)
  prove every goal: Town {
    if is_finish(works.puzzle, works.town, goal) {
      distance(works.town, goal) <= 2 * works.puzzle.allowance.closures
    }
  } by {
    counts_no_more(now, goal.streets.open, start, goal.streets.open)
    counts_no_more(goal.streets.open, now, start, now)
  }
}

// Whether a change to just this stretch has been made since then.
spec fn Roadworks.follows(self, before: Roadworks, stretch: Stretch) -> Bool {
  identical(before.puzzle, @puzzle)
    and every other: Stretch { differs(before.town, @town, other) == (other == stretch) }
}

proof fn finish_gets_nearer(before: Roadworks, after: Roadworks, stretch: Stretch, left: Int) {
  require after.follows(before, stretch)
  require before.is_finishing_step(stretch), before.can_finish_in(left)
  claim after.can_finish_in(left - 1) and left > 0

  prove every goal: Town {
    if is_nearest_finish(before.puzzle, before.town, goal) and differs(before.town, goal, stretch) {
      is_finish(after.puzzle, after.town, goal) and distance(after.town, goal) <= left - 1
    }
  } by {
    step_gets_nearer(before.town, after.town, goal, stretch)
  }
}

spec fn Roadworks.can_mend_in(self, changes: Int) -> Bool {
  any goal: Town {
    is_perfect_repair(@puzzle, goal) and distance(@town, goal) <= changes
  }
}

proof fn repair_gets_nearer(before: Roadworks, after: Roadworks, stretch: Stretch, left: Int) {
  require after.follows(before, stretch)
  require before.is_mending_step(stretch), before.can_mend_in(left)
  claim after.can_mend_in(left - 1) and left > 0

  prove every goal: Town {
    if is_nearest_perfect(before.puzzle, before.town, goal)
        and differs(before.town, goal, stretch) {
      distance(after.town, goal) <= left - 1
    }
  } by {
    step_gets_nearer(before.town, after.town, goal, stretch)
  }
}

// Whether hints are heading for this repair, among others.
spec fn Roadworks.heads_for(self, goal: Town) -> Bool {
  if has_finish(@puzzle, @town) {
    is_nearest_finish(@puzzle, @town, goal)
  } else {
    is_nearest_perfect(@puzzle, @town, goal)
  }
}

// Whether every repair that hints are heading for has these stretches as they now are.
spec fn Roadworks.has_settled(self, stretches: [Stretch]) -> Bool {
  every goal: Town {
    if @heads_for(goal) {
      every stretch in stretches { not differs(@town, goal, stretch) }
    }
  }
}

// Whether no nearest perfect repair closes one of the player's openings.
spec fn Roadworks.keeps_openings(self) -> Bool {
  every stretch: Stretch {
    if @is_mending_step(stretch) { @turn_of(stretch) != 2 }
  }
}

// A finish can only turn up with the last opening. Openings are taken back before any is made, so
// the repair that this one was made for has all of the others too, and is itself a finish.
proof fn last_opening_finishes(before: Roadworks, after: Roadworks, goal: Town, stretch: Stretch) {
  require after.follows(before, stretch), before.puzzle.takes_every_opening()
  require not has_finish(before.puzzle, before.town), has_finish(after.puzzle, after.town)
  require is_nearest_perfect(before.puzzle, before.town, goal), differs(before.town, goal, stretch)
  require before.turn_of(stretch) <= 2 or before.keeps_openings()
  claim is_finish(after.puzzle, after.town, goal)

  (puzzle, start) = (before.puzzle, before.puzzle.town.streets.open)
  (was, now, end) = (before.town.streets.open, after.town.streets.open, goal.streets.open)
  prove every other: Town {
    if is_finish(puzzle, after.town, other) {
      only_in(now, start) == puzzle.allowance.openings and not start.has(stretch)
    }
  } by {
    counts_no_more(other.streets.open, start, now, start)
    prove not is_finish(puzzle, before.town, other)
  }

  if was.has(stretch) { cost_of_opening(start, now, was, stretch) }

  // So the step was a new opening, and it was the last that the allowance had room for.
  prove before.turn_of(stretch) == 3
  prove every other: Stretch {
    if now.has(other) and not start.has(other) { end.has(other) }
  } by {
    prove if other != stretch and differs(before.town, goal, other) {
      before.is_mending_step(other)
    }
  }

  prove every other: Stretch {
    if end.has(other) and not start.has(other) { now.has(other) }
  } by {
    if not now.has(other) {
      pigeonhole(list_only_in(now, start) + [other], part => part, list_only_in(end, start))
    }
  }
}

// After a step toward one repair, hints head only for repairs that called for that step too.
proof fn no_goal_is_new(before: Roadworks, after: Roadworks, goal: Town, stretch: Stretch) {
  require after.follows(before, stretch)
  require before.heads_for(goal), differs(before.town, goal, stretch)
  require if has_finish(after.puzzle, after.town) { is_finish(after.puzzle, after.town, goal) }
  claim every other: Town {
    if after.heads_for(other) {
      before.heads_for(other) and not differs(after.town, other, stretch)
    }
  } by {
    step_gets_nearer(before.town, after.town, goal, stretch)

    // Any repair that didn't call for the step is now further off than the goal.
    if not differs(before.town, other, stretch) {
      step_gets_nearer(after.town, before.town, other, stretch)
    }

    prove if has_finish(before.puzzle, before.town) {
      is_finish(after.puzzle, after.town, goal) and is_finish(before.puzzle, before.town, other)
    }
  }
}

proof fn hint_settles(before: Roadworks, after: Roadworks, changed: [Stretch], stretch: Stretch) {
  require after.follows(before, stretch), before.puzzle.takes_every_opening()
  require before.has_settled(changed)
  require if has_finish(before.puzzle, before.town) {
    before.is_finishing_step(stretch)
  } else {
    before.is_mending_step(stretch) and (before.turn_of(stretch) <= 2 or before.keeps_openings())
  }

  claim not changed.has(stretch) and after.has_settled(changed + [stretch])

  prove every goal: Town {
    if before.heads_for(goal) and differs(before.town, goal, stretch) {
      not changed.has(stretch) and after.has_settled(changed + [stretch])
    }
  } by {
    if not has_finish(before.puzzle, before.town) and has_finish(after.puzzle, after.town) {
      last_opening_finishes(before, after, goal, stretch)
    }

    no_goal_is_new(before, after, goal, stretch)
  }
}

// Whatever the player has done so far, each hint is accepted, and they end in a perfect repair. It
// returns the stretches that they had the player change. The game never calls this. It's here
// because a claim can't make the calls that change a town.
pub fn Roadworks.follow_hints(edit self, repairs: Repairs) -> List<Stretch> {
  proved require identical(repairs.puzzle, @puzzle)
  claim terminates
  claim succeeds and @town.is_perfect()
  claim identical(@puzzle, old @puzzle)

  // No hint takes back an earlier one.
  claim if succeeds and @puzzle.takes_every_opening() { result.all_distinct(stretch => stretch) }

  // Hints near a perfect repair until there's a finish, and from then on they near a finish.
  spec most = 2 * @puzzle.allowance.closures
  spec var left = most
  spec var far = distance(@town, repairs.some_at_par())
  var changed = List<Stretch>()
  while @next_step(repairs) is some(step) {
    invariant if left == most { @can_mend_in(far) } else { @can_finish_in(left) }
    invariant if @puzzle.takes_every_opening() {
      changed.all_distinct(stretch => stretch) and @has_settled(changed)
    }

    decreases (left, far)

    spec before = self
    @apply(step.change)
    proof if step.aim is :finish {
      finish_is_near(before)
      finish_gets_nearer(before, self, step.change.stretch, left)
    } else {
      repair_gets_nearer(before, self, step.change.stretch, far)
    }

    proof if @puzzle.takes_every_opening() {
      hint_settles(before, self, changed, step.change.stretch)
    }

    changed.push(step.change.stretch)
    spec left -= Int(step.aim is :finish)
    spec far -= Int(step.aim is :nearest_perfect)
  }

  changed
}
