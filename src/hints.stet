// Chooses the change that a hint names.
part proofs/hints, proofs/par_hints

import ./finish { has_finish, is_finish, is_nearest_finish }
import ./grid { Stretch }
import ./nearness { distance, is_listed, step_gets_nearer }
import ./puzzle {
  cost_of_opening, counts_no_more, is_perfect_repair, is_within, list_only_in, only_in,
}
import ./repairs { Repairs, is_nearest_perfect }
import ./roadworks { Change, Roadworks }
import ./town {
  Town, differs, has_same_streets, more_streets_keep_rounds, same_streets_are_perfect,
}

// A change to hint at, and the kind of repair that it leads toward.
pub data Step { change: Change, aim: Aim }

pub type Aim = finish | nearest_perfect

// Whether some nearest finish has this stretch the other way.
pub spec fn is_finishing_step(works: Roadworks, stretch: Stretch) -> Bool {
  any goal: Town {
    is_nearest_finish(works.puzzle, works.town, goal) and differs(works.town, goal, stretch)
  }
}

// Whether some nearest perfect repair has this stretch the other way.
pub spec fn is_mending_step(works: Roadworks, stretch: Stretch) -> Bool {
  any goal: Town {
    is_nearest_perfect(works.puzzle, works.town, goal) and differs(works.town, goal, stretch)
  }
}

// The kinds of step, in the order that hints prefer them.
pub type StepKind = take_back_closure | take_back_opening | new_opening | new_closure

pub spec fn kind_of(works: Roadworks, stretch: Stretch) -> StepKind {
  match (works.puzzle.town.streets.open.has(stretch), works.town.streets.open.has(stretch)) {
    (true, false) => :take_back_closure
    (false, true) => :take_back_opening
    (false, false) => :new_opening
    (true, true) => :new_closure
  }
}

// The kind of step decides, then the first junction, and then east comes before south.
pub spec fn is_hinted_before(works: Roadworks, a: Stretch, b: Stretch) -> Bool {
  (a_kind, b_kind) = (kind_of(works, a), kind_of(works, b))
  if a_kind != b_kind { return Int(a_kind) < Int(b_kind) }
  if a.first.row != b.first.row { return a.first.row < b.first.row }
  if a.first.column != b.first.column { return a.first.column < b.first.column }
  a.second.column > b.second.column
}

// The next step toward a nearest finish or, if there's no finish, toward a nearest perfect repair.
pub fn next_step(works: Roadworks, repairs: Repairs) -> Step? {
  proved require identical(repairs.puzzle, works.puzzle)
  claim (result is none) == works.town.is_perfect()
  claim if result is some(step) {
    works.objection(step.change) is none
      and (step.aim is :finish) == has_finish(works.puzzle, works.town)
  }

  claim if result is some(step) and not has_finish(works.puzzle, works.town) {
    is_mending_step(works, step.change.stretch) and every other: Stretch {
      if is_mending_step(works, other) { not is_hinted_before(works, other, step.change.stretch) }
    }
  }

  claim if result is some(step) and step.aim is :finish {
    is_finishing_step(works, step.change.stretch) and every other: Stretch {
      if is_finishing_step(works, other) { not is_hinted_before(works, other, step.change.stretch) }
    }
  }

  // Openings that will do are never taken back, or added to.
  claim if result is some(step) and has_finish(works.puzzle, works.town) {
    works.puzzle.town.streets.open.has(step.change.stretch)
  }

  nearest = repairs.nearest_finishes(works.town)
  if nearest.is_empty() {
    return Step {
      change: try change_toward(works, repairs.nearest_perfect(works.town)),
      aim: :nearest_perfect,
    }
  }

  change = try change_toward(works, nearest)
  proof first_step_finishes(works, nearest, change.stretch)
  Step { change, aim: :finish }
}

// Whether some nearest repair at par has this stretch the other way.
pub spec fn is_step_to_par(works: Roadworks, repairs: Repairs, stretch: Stretch) -> Bool {
  any goal: Town {
    repairs.is_nearest_repair(works.town, goal) and differs(works.town, goal, stretch)
  }
}

// The next change toward a nearest repair at par.
pub fn step_to_par(works: Roadworks, repairs: Repairs) -> Change? {
  proved require identical(repairs.puzzle, works.puzzle)
  claim (result is none) == repairs.is_at_par(works.town)
  claim if result is some(change) { works.objection(change) is none }
  claim if result is some(change) {
    is_step_to_par(works, repairs, change.stretch) and every other: Stretch {
      if is_step_to_par(works, repairs, other) {
        not is_hinted_before(works, other, change.stretch)
      }
    }
  }

  nearest = repairs.nearest_repairs(works.town)
  proof steps_to_par_are_listed(works, repairs, nearest)
  change_toward(works, nearest)
}

// The first change that any of these repairs calls for. The player's other changes are put back
// first, to free the allowance, and openings come before closures. Ties go by reading order.
fn change_toward(works: Roadworks, goals: [Town]) -> Change? {
  proved require goals.size > 0
  proved require every goal in goals { is_perfect_repair(works.puzzle, goal) }

  claim if result is some(change) {
    works.objection(change) is none and is_first_step(works, goals, change.stretch)
  } else {
    works.town.is_perfect() and has_same_streets(goals[0], works.town)
  }

  now = works.town.streets
  left = now.stretches().filter(part => {
    goals.any(goal => goal.streets.is_open(part) != now.is_open(part))
  })

  prove every part: Stretch { left.has(part) == is_step(works, goals, part) }
  proof if left.is_empty() { same_streets_are_perfect(goals[0], works.town) }
  stretch = try left.min_by(part => rank(works, part))
  prove is_first_step(works, goals, stretch)
  change = Change { work: if now.is_open(stretch) { :close } else { :open }, stretch }
  proof first_step_is_accepted(works, goals, change)
  change
}

fn rank(works: Roadworks, stretch: Stretch) -> (Bool, Bool, Int, Int, Int) {
  is_open = works.town.streets.is_open(stretch)
  is_untouched = is_open == works.puzzle.town.streets.is_open(stretch)
  (is_untouched, is_open, stretch.first.row, stretch.first.column, stretch.second.row)
}
