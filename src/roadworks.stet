// The player's changes to a puzzle's town.
part proofs/roadworks, proofs/par_hints

import ./finish { has_finish, is_finish, is_nearest_finish }
import ./grid { Stretch }
import ./nearness { distance, is_listed, step_gets_nearer }
import ./repairs { Repairs, is_nearest_perfect }
import ./puzzle {
  Allowance, Puzzle, cost, cost_of_opening, counts_no_more, is_perfect_repair, is_within,
  list_only_in, only_in,
}
import ./town {
  Town, differences, differs, has_same_streets, more_streets_keep_rounds, same_streets_are_perfect,
}

pub type Roadworks { pub readonly puzzle: Puzzle, pub readonly town: Town, history: List<Town> }
  claim is_within(@puzzle.allowance, @puzzle.town, @town)
  claim every earlier in @history { is_within(@puzzle.allowance, @puzzle.town, earlier) }

pub type Work = open | close

pub data Change { work: Work, stretch: Stretch }

// A change to hint at, and the kind of repair that it leads toward.
pub data Step { change: Change, aim: Aim }

pub type Aim = finish | nearest_perfect

pub type Refusal = outside_town | already_so | depot_street | over_allowance

pub fn Roadworks.new(puzzle: Puzzle) -> Roadworks {
  claim identical(result.puzzle, puzzle) and identical(result.town, puzzle.town)
  claim result.history.is_empty()

  Roadworks { puzzle, town: puzzle.town, history: [] }
}

// The only reasons to refuse a change. Putting a stretch back never needs any allowance.
pub spec fn Roadworks.objection(self, change: Change) -> Refusal? {
  (start, now, stretch) = (@puzzle.town.streets, @town.streets, change.stretch)
  if stretch.second.column >= now.columns or stretch.second.row >= now.rows { return :outside_town }
  if now.open.has(stretch) == (change.work is :open) { return :already_so }
  if stretch == @town.depot.stretch() { return :depot_street }
  if now.open.has(stretch) != start.open.has(stretch) { return none }

  is_spent = match change.work {
    :open => only_in(now.open, start.open) == @puzzle.allowance.openings
    :close => only_in(start.open, now.open) == @puzzle.allowance.closures
  }

  if is_spent { :over_allowance } else { none }
}

// Makes the change, or says why not. Putting a stretch back as it was refunds that change.
pub fn Roadworks.apply(edit self, change: Change) {
  claim match (old self).objection(change) {
    none => succeeds
    some(:outside_town) => fails Refusal.outside_town
    some(:already_so) => fails Refusal.already_so
    some(:depot_street) => fails Refusal.depot_street
    some(:over_allowance) => fails Refusal.over_allowance
  }

  claim identical(@puzzle, old @puzzle)
  claim if fails { identical(self, old self) }
  claim if succeeds {
    @town.streets.is_open(change.stretch) == (change.work is :open)
      and identical(@history, old @history + [old @town])
  }

  claim every other: Stretch {
    other == change.stretch or @town.streets.is_open(other) == (old @town).streets.is_open(other)
  }

  stretch = change.stretch
  if not @town.streets.covers(stretch) { fail Refusal.outside_town }
  if @town.streets.is_open(stretch) == (change.work is :open) { fail Refusal.already_so }
  if stretch == @town.depot.stretch() { fail Refusal.depot_street }

  var changed = @town
  changed.streets.toggle(stretch)
  proof if change.work is :open {
    cost_of_opening(@puzzle.town.streets.open, @town.streets.open, changed.streets.open, stretch)
  } else {
    cost_of_opening(@puzzle.town.streets.open, changed.streets.open, @town.streets.open, stretch)
  }

  if not @puzzle.allowance.covers(cost(@puzzle.town, changed)) { fail Refusal.over_allowance }
  @history.push(replace(edit @town, changed))
}

// Returns false if there's nothing to undo.
pub fn Roadworks.undo(edit self) -> Bool {
  claim result == ((old @history).size > 0)
  claim identical(@puzzle, old @puzzle)
  claim if result { identical(@history + [@town], old @history) } else { identical(self, old self) }

  @town = @history.pop() else return false
  true
}

pub fn Roadworks.used(self) -> Allowance {
  claim result.openings == only_in(@town.streets.open, @puzzle.town.streets.open)
  claim result.closures == only_in(@puzzle.town.streets.open, @town.streets.open)

  cost(@puzzle.town, @town)
}

// The stretches that aren't as the player found them.
pub fn Roadworks.changed_stretches(self) -> List<Stretch> {
  claim every stretch: Stretch { result.has(stretch) == differs(@town, @puzzle.town, stretch) }

  differences(@town, @puzzle.town)
}

// Whether some nearest finish has this stretch the other way.
pub spec fn Roadworks.is_finishing_step(self, stretch: Stretch) -> Bool {
  any goal: Town {
    is_nearest_finish(@puzzle, @town, goal) and differs(@town, goal, stretch)
  }
}

// Whether some nearest perfect repair has this stretch the other way.
pub spec fn Roadworks.is_mending_step(self, stretch: Stretch) -> Bool {
  any goal: Town {
    is_nearest_perfect(@puzzle, @town, goal) and differs(@town, goal, stretch)
  }
}

// Reopening comes before closing. Then the first junction decides, and then east comes before
// south.
pub spec fn Roadworks.is_hinted_before(self, a: Stretch, b: Stretch) -> Bool {
  if @town.streets.open.has(a) != @town.streets.open.has(b) { return @town.streets.open.has(b) }
  if a.first.row != b.first.row { return a.first.row < b.first.row }
  if a.first.column != b.first.column { return a.first.column < b.first.column }
  a.second.column > b.second.column
}

// The next step toward a nearest finish or, if there's no finish, toward a nearest perfect repair.
pub fn Roadworks.next_step(self, repairs: Repairs) -> Step? {
  proved require identical(repairs.puzzle, @puzzle)
  claim (result is none) == @town.is_perfect()
  claim if result is some(step) {
    @objection(step.change) is none and (step.aim is :finish) == has_finish(@puzzle, @town)
  }

  claim if result is some(step) and not has_finish(@puzzle, @town) {
    @is_mending_step(step.change.stretch) and every other: Stretch {
      if @is_mending_step(other) { not @is_before_for_par(other, step.change.stretch) }
    }
  }

  claim if result is some(step) and step.aim is :finish {
    @is_finishing_step(step.change.stretch) and every other: Stretch {
      if @is_finishing_step(other) { not @is_hinted_before(other, step.change.stretch) }
    }
  }

  // Openings that will do are never taken back, or added to.
  claim if result is some(step) and has_finish(@puzzle, @town) {
    @puzzle.town.streets.open.has(step.change.stretch)
  }

  nearest = repairs.nearest_finishes(@town)
  if nearest.is_empty() {
    return Step {
      change: try @change_toward(repairs.nearest_perfect(@town)),
      aim: :nearest_perfect,
    }
  }

  change = try @change_toward(nearest)
  proof first_step_finishes(self, nearest, change.stretch)
  Step { change, aim: :finish }
}

// Whether some nearest repair at par has this stretch the other way.
pub spec fn Roadworks.is_step_to_par(self, repairs: Repairs, stretch: Stretch) -> Bool {
  any goal: Town {
    repairs.is_nearest_repair(@town, goal) and differs(@town, goal, stretch)
  }
}

// Where a change to this stretch comes among the four kinds of step toward par.
pub spec fn Roadworks.turn_of(self, stretch: Stretch) -> Int {
  match (@puzzle.town.streets.open.has(stretch), @town.streets.open.has(stretch)) {
    (true, false) => 1   // reopen one of the player's closures
    (false, true) => 2   // close one of the player's openings
    (false, false) => 3  // make an opening
    (true, true) => 4    // make a closure
  }
}

pub spec fn Roadworks.is_before_for_par(self, a: Stretch, b: Stretch) -> Bool {
  @turn_of(a) < @turn_of(b) or (@turn_of(a) == @turn_of(b) and @is_hinted_before(a, b))
}

// The next change toward a nearest repair at par.
pub fn Roadworks.step_to_par(self, repairs: Repairs) -> Change? {
  proved require identical(repairs.puzzle, @puzzle)
  claim (result is none) == repairs.is_at_par(@town)
  claim if result is some(change) { @objection(change) is none }
  claim if result is some(change) {
    @is_step_to_par(repairs, change.stretch) and every other: Stretch {
      if @is_step_to_par(repairs, other) { not @is_before_for_par(other, change.stretch) }
    }
  }

  nearest = repairs.nearest_repairs(@town)
  proof steps_to_par_are_listed(self, repairs, nearest)
  @change_toward(nearest)
}

// The first change that any of these repairs calls for. The player's other changes are put back
// first, to free the allowance, and openings come before closures. Ties go by reading order.
fn Roadworks.change_toward(self, goals: [Town]) -> Change? {
  proved require goals.size > 0
  proved require every goal in goals { is_perfect_repair(@puzzle, goal) }

  claim if result is some(change) {
    @objection(change) is none and @is_first_step(goals, change.stretch)
  } else {
    @town.is_perfect() and has_same_streets(goals[0], @town)
  }

  now = @town.streets
  left = now.stretches().filter(part => {
    goals.any(goal => goal.streets.is_open(part) != now.is_open(part))
  })

  prove every part: Stretch { left.has(part) == @is_step(goals, part) }
  proof if left.is_empty() { same_streets_are_perfect(goals[0], @town) }
  stretch = try left.min_by(part => @rank(part))
  prove @is_first_step(goals, stretch)
  change = Change { work: if now.is_open(stretch) { :close } else { :open }, stretch }
  proof first_step_is_accepted(self, goals, change)
  change
}

fn Roadworks.rank(self, stretch: Stretch) -> (Bool, Bool, Int, Int, Int) {
  is_open = @town.streets.is_open(stretch)
  is_untouched = is_open == @puzzle.town.streets.is_open(stretch)
  (is_untouched, is_open, stretch.first.row, stretch.first.column, stretch.second.row)
}
