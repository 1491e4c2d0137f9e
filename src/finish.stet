// Finds the ways to make a repair perfect without touching the player's openings.
part proofs/finish

import ./grid { Stretch }
import ./nearness { is_listed }
import ./puzzle {
  Puzzle, cost, cost_of_opening, is_perfect_repair, is_within, list_only_in, only_in,
}
import ./survey { Survey }
import ./town { Town, differs, has_same_streets, more_streets_work, same_streets_are_perfect }

// Whether the goal is a perfect repair, within the allowance, that has just this town's openings.
pub spec fn is_finish(puzzle: Puzzle, town: Town, goal: Town) -> Bool {
  is_perfect_repair(puzzle, goal) and every stretch: Stretch {
    puzzle.town.streets.open.has(stretch) or not differs(town, goal, stretch)
  }
}

pub spec fn has_finish(puzzle: Puzzle, town: Town) -> Bool {
  any goal: Town { is_finish(puzzle, town, goal) }
}

// Searches for the finishes of a town in which nothing has been closed. One with a needless closure
// counts too, since the player may make that closure.
pub fn find_finishes(puzzle: Puzzle, opened: Town) -> List<Town> {
  proved require is_within(puzzle.allowance, puzzle.town, opened) and puzzle.town.is_part_of(opened)
  claim every goal in result { is_finish(puzzle, opened, goal) }
  claim every goal: Town {
    if is_finish(puzzle, opened, goal) { is_listed(goal, result) }
  }

  closable = closable_stretches(puzzle, opened)
  prove every goal: Town {
    if is_finish(puzzle, opened, goal) { differs_only_in(opened, goal, closable) }
  } by {
    prove goal.is_part_of(opened)
  }

  finishes_by_closing(puzzle, opened, closable)
}

fn closable_stretches(puzzle: Puzzle, town: Town) -> List<Stretch> {
  claim result.all_distinct(stretch => stretch)
  claim every stretch in result { is_closable(puzzle, stretch) }
  claim every stretch: Stretch {
    if is_closable(puzzle, stretch) and not is_needed(town, stretch) { result.has(stretch) }
  }

  puzzle.town.streets.open.keys()
    .filter(stretch => stretch != puzzle.town.depot.stretch() and can_spare(town, stretch))
}

// A closure that cuts off a door by itself is in no finish, so it needn't be tried with others.
fn can_spare(town: Town, stretch: Stretch) -> Bool {
  claim result or is_needed(town, stretch)

  closed = town.changed([stretch])
  prove every goal: Town {
    if goal.works() and goal.is_part_of(town) and not goal.streets.open.has(stretch) {
      closed.works()
    }
  } by {
    more_streets_work(goal, closed)
  }

  Survey(closed).serves_every_door()
}

// Tries each set of these open stretches that the allowance has room for.
fn finishes_by_closing(puzzle: Puzzle, town: Town, closable: [Stretch]) -> List<Town> {
  proved require is_within(puzzle.allowance, puzzle.town, town)
  proved require can_close(puzzle, town, closable)
  claim every goal in result { is_finish(puzzle, town, goal) }
  claim has_all_finishes(result, puzzle, town, closable)
  decreases closable.size

  // No closure brings a door back, which rules out most of the sets.
  survey = Survey(town)
  if not survey.serves_every_door() {
    proof closures_serve_no_door(puzzle, town, closable)
    return []
  }

  var found: List<Town> = if survey.is_trap_free() { [town] } else { [] }
  proof finds_the_town_itself(found, puzzle, town)
  if cost(puzzle.town, town).closures == puzzle.allowance.closures {
    proof no_room_to_close(found, puzzle, town, closable)
    return found
  }

  for index, stretch in closable {
    invariant every goal in found { is_finish(puzzle, town, goal) }

    // The list has every finish that closes none of the later stretches.
    invariant has_all_finishes(found, puzzle, town, closable[..index])

    var closed = town
    closed.streets.toggle(stretch)
    proof cost_of_opening(puzzle.town.streets.open, closed.streets.open, town.streets.open, stretch)
    more = finishes_by_closing(puzzle, closed, closable[..index])
    proof finds_with_and_without(found, more, puzzle, town, closed, closable, index)
    found += more
  }

  found
}
