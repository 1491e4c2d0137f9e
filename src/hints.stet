// Chooses the change that a hint names.
part proofs/hints

import ./finish { has_finish, is_finish }
import ./grid { Stretch }
import ./nearness { distance, is_listed, step_gets_nearer }
import ./puzzle {
  cost_of_opening, counts_no_more, is_perfect_repair, is_within, list_only_in, only_in,
}
import ./repairs { Aim, Repairs }
import ./roadworks { Change, Roadworks }
import ./town {
  Town, differs, has_same_streets, more_streets_keep_rounds, same_streets_are_perfect,
}

// A change to hint at, and the kind of repair that it leads toward.
pub data Step { change: Change, aim: Aim }

// The kinds of step, in the order that hints prefer them.
pub spec type StepKind = take_back_closure | take_back_opening | new_opening | new_closure

pub spec fn kind_of(works: Roadworks, stretch: Stretch) -> StepKind {
  match (works.puzzle.town.streets.open.has(stretch), works.town.streets.open.has(stretch)) {
    (true, false) => :take_back_closure
    (false, true) => :take_back_opening
    (false, false) => :new_opening
    (true, true) => :new_closure
  }
}

// The kind of step decides, then the first junction, and then east comes before south.
pub spec fn is_hinted_before(works: Roadworks, a: Stretch, b: Stretch) -> Bool {
  (a_kind, b_kind) = (kind_of(works, a), kind_of(works, b))
  if a_kind != b_kind { return Int(a_kind) < Int(b_kind) }
  if a.first.row != b.first.row { return a.first.row < b.first.row }
  if a.first.column != b.first.column { return a.first.column < b.first.column }
  a.second.column > b.second.column
}

// Whether some nearest goal has this stretch the other way.
pub spec fn is_step(repairs: Repairs, aim: Aim, town: Town, stretch: Stretch) -> Bool {
  any goal: Town {
    repairs.is_nearest(aim, town, goal) and differs(town, goal, stretch)
  }
}

// Whether the game accepts this step, and no other step with its aim is hinted before it.
pub spec fn is_first_step(works: Roadworks, repairs: Repairs, step: Step) -> Bool {
  (aim, stretch) = (step.aim, step.change.stretch)
  works.objection(step.change) is none
    and is_step(repairs, aim, works.town, stretch)
    and every other: Stretch {
      if is_step(repairs, aim, works.town, other) { not is_hinted_before(works, other, stretch) }
    }
}

// A plain `hint` keeps the player's openings if they'll do.
pub spec fn plain_aim(works: Roadworks) -> Aim {
  if has_finish(works.puzzle, works.town) { :finish } else { :perfect }
}

// The step that `hint` names.
pub fn step_to_perfect(works: Roadworks, repairs: Repairs) -> Step? {
  proved require identical(repairs.puzzle, works.puzzle)
  claim (result is none) == works.town.is_perfect()
  claim if result is some(step) {
    step.aim == plain_aim(works) and is_first_step(works, repairs, step)
  }

  // Openings that will do are never taken back, or added to.
  claim if result is some(step) and has_finish(works.puzzle, works.town) {
    works.puzzle.town.streets.open.has(step.change.stretch)
  }

  aim: Aim = if repairs.finishes(works.town).is_empty() { :perfect } else { :finish }
  step_toward(works, repairs, aim)
}

// The step that `hint par` names.
pub fn step_to_par(works: Roadworks, repairs: Repairs) -> Step? {
  proved require identical(repairs.puzzle, works.puzzle)
  claim (result is none) == repairs.is_at_par(works.town)
  claim if result is some(step) { step.aim is :par and is_first_step(works, repairs, step) }

  step_toward(works, repairs, :par)
}

fn step_toward(works: Roadworks, repairs: Repairs, aim: Aim) -> Step? {
  proved require identical(repairs.puzzle, works.puzzle)
  proved require if aim is :finish { has_finish(works.puzzle, works.town) }
  claim (result is none) == repairs.is_goal(aim, works.town, works.town)
  claim if result is some(step) { step.aim == aim and is_first_step(works, repairs, step) }

  nearest = repairs.nearest(aim, works.town)
  proof steps_are_listed(repairs, aim, works.town, nearest)
  Step { change: try first_change(works, nearest), aim }
}

// The first change that any of these goals calls for.
fn first_change(works: Roadworks, goals: [Town]) -> Change? {
  proved require goals.size > 0
  proved require every goal in goals { is_perfect_repair(works.puzzle, goal) }
  claim if result is some(change) {
    works.objection(change) is none and ranks_first(works, goals, change.stretch)
  } else {
    has_same_streets(goals[0], works.town)
  }

  now = works.town.streets
  left = now.stretches().filter(part => {
    goals.any(goal => goal.streets.is_open(part) != now.is_open(part))
  })

  prove every part: Stretch { left.has(part) == calls_for(goals, works.town, part) }
  stretch = try left.min_by(part => rank(works, part))
  prove ranks_first(works, goals, stretch)
  change = Change { work: if now.is_open(stretch) { :close } else { :open }, stretch }
  proof first_change_is_accepted(works, goals, change)
  change
}

// The player's changes are put back first, to free the allowance, and openings come before
// closures. Ties go by reading order.
fn rank(works: Roadworks, stretch: Stretch) -> (Bool, Bool, Int, Int, Int) {
  is_open = works.town.streets.is_open(stretch)
  is_untouched = is_open == works.puzzle.town.streets.is_open(stretch)
  (is_untouched, is_open, stretch.first.row, stretch.first.column, stretch.second.row)
}
