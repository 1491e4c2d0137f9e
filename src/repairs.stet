// Finds every perfect repair of a puzzle, its par, and the repairs that meet that.
part proofs/repairs

import ./finish { find_finishes, has_finish, is_finish }
import ./grid { Stretch }
import ./nearness { distance, is_listed, nearest_of }
import ./puzzle { Puzzle, cost_of_opening, is_perfect_repair, is_within, list_only_in, only_in }
import ./round { round_length }
import ./survey { Survey }
import ./town { Town, differs, has_same_streets, more_streets_keep_rounds, more_streets_work }

spec fn lists_perfect_repairs(found: [Town], puzzle: Puzzle) -> Bool {
  (every repair in found { is_perfect_repair(puzzle, repair) }) and every town: Town {
    if is_perfect_repair(puzzle, town) { is_listed(town, found) }
  }
}

// Whether the town is a perfect repair with a round of at most this length.
pub spec fn achieves(puzzle: Puzzle, town: Town, length: Int) -> Bool {
  is_perfect_repair(puzzle, town) and town.has_round_within(length)
}

// Every perfect repair of a puzzle, found once so that no hint has to search. `par` is the length
// of the shortest round that any of them has, and `at_par` lists those that have such a round.
pub type Repairs {
  pub readonly puzzle: Puzzle,
  pub readonly par: Size,
  perfect: List<Town>,
  at_par: List<Town>,
}
  claim lists_perfect_repairs(@perfect, @puzzle)
  claim @at_par.size > 0 and every repair in @at_par { achieves(@puzzle, repair, @par) }
  claim every town: Town { not achieves(@puzzle, town, @par - 1) }
  claim every town: Town {
    if achieves(@puzzle, town, @par) { is_listed(town, @at_par) }
  }

pub spec fn Repairs.is_at_par(self, town: Town) -> Bool { achieves(@puzzle, town, @par) }

pub spec fn Repairs.some_at_par(self) -> Town {
  claim @is_at_par(result)

  @at_par[0]
}

// Which perfect repairs count as goals: those with just the player's openings, all of them, or
// those at par.
pub type Aim = finish | perfect | par

pub spec fn Repairs.is_goal(self, aim: Aim, town: Town, goal: Town) -> Bool {
  match aim {
    :finish => is_finish(@puzzle, town, goal)
    :perfect => is_perfect_repair(@puzzle, goal)
    :par => @is_at_par(goal)
  }
}

// Whether this is a goal, and no other takes fewer changes from the town.
pub spec fn Repairs.is_nearest(self, aim: Aim, town: Town, goal: Town) -> Bool {
  @is_goal(aim, town, goal) and every other: Town {
    if @is_goal(aim, town, other) { distance(town, goal) <= distance(town, other) }
  }
}

// The shortest round that's known so far, and the repairs that have been found to have it.
data Leaders { length: Size, repairs: List<Town> }

pub fn Repairs.new(puzzle: Puzzle) -> Repairs {
  claim identical(result.puzzle, puzzle)

  var leaders = Leaders { length: round_length(puzzle.repaired), repairs: [] }
  perfect = perfect_repairs(puzzle)
  for index, repair in perfect {
    invariant every i in 0..index { leaders.match_streets(perfect[i]) }

    leaders.try_repair(puzzle, repair)
  }

  prove every town: Town {
    if achieves(puzzle, town, leaders.length) { leaders.match_town(town) }
  }

  Repairs { puzzle, par: leaders.length, perfect, at_par: leaders.repairs }
}

// The perfect repairs that have just this town's openings.
pub fn Repairs.finishes(self, town: Town) -> List<Town> {
  proved require is_within(@puzzle.allowance, @puzzle.town, town)
  claim every goal in result { is_finish(@puzzle, town, goal) }
  claim every goal: Town {
    if is_finish(@puzzle, town, goal) { is_listed(goal, result) }
  }

  claim result.is_empty() == not has_finish(@puzzle, town)

  openable = @puzzle.town.closed_stretches()
  found = @perfect.filter(goal => agree_on(openable, town, goal))
  prove every goal in @perfect {
    agree_on(openable, town, goal) == is_finish(@puzzle, town, goal)
  }

  prove every goal: Town {
    every repair in @perfect {
      if is_finish(@puzzle, town, goal) and has_same_streets(repair, goal) {
        is_listed(goal, found)
      }
    }
  }

  prove if not found.is_empty() { is_finish(@puzzle, town, found[0]) }
  found
}

fn agree_on(stretches: [Stretch], a: Town, b: Town) -> Bool {
  claim result == every stretch in stretches { not differs(a, b, stretch) }

  stretches.all(stretch => a.streets.is_open(stretch) == b.streets.is_open(stretch))
}

// The goals that take the fewest changes from this town.
pub fn Repairs.nearest(self, aim: Aim, town: Town) -> List<Town> {
  proved require is_within(@puzzle.allowance, @puzzle.town, town)
  proved require if aim is :finish { has_finish(@puzzle, town) }
  claim result.size > 0 and every goal in result { @is_nearest(aim, town, goal) }
  claim every goal: Town {
    if @is_nearest(aim, town, goal) { is_listed(goal, result) }
  }

  match aim {
    :finish => nearest_of(town, @finishes(town))
    :perfect => nearest_of(town, @perfect)
    :par => nearest_of(town, @at_par)
  }
}

fn Leaders.try_repair(edit self, puzzle: Puzzle, repair: Town) {
  proved require @are_real(puzzle) and is_perfect_repair(puzzle, repair)
  claim @are_real(puzzle) and @match_all_of(old self) and @match_streets(repair)

  length = round_length(repair)
  proof same_streets_are_as_long(repair, length)
  if length < @length { self = Leaders { length, repairs: [] } }
  if length == @length { @repairs.push(repair) }
}

// Every perfect repair is a finish of some openings that make the town work.
fn perfect_repairs(puzzle: Puzzle) -> List<Town> {
  claim lists_perfect_repairs(result, puzzle)

  var found = List<Town>()
  candidates = working_openings(puzzle)
  for index, opened in candidates {
    invariant every repair in found { is_perfect_repair(puzzle, repair) }
    invariant every i in 0..index { lists_finishes(found, puzzle, candidates[i]) }

    found += find_finishes(puzzle, opened)
  }

  found
}

// The towns that work, of all those that openings alone can make within the allowance.
fn working_openings(puzzle: Puzzle) -> List<Town> {
  claim every opened in result { is_working_unclosed(puzzle, opened) }
  claim every goal: Town {
    if is_perfect_repair(puzzle, goal) {
      any opened in result { is_finish(puzzle, opened, goal) }
    }
  }

  start = puzzle.town
  working_by_opening(puzzle, start, start.closed_stretches(), puzzle.allowance.openings)
}

// Tries each set of at most `room` of these closed stretches.
fn working_by_opening(puzzle: Puzzle, town: Town, closed: [Stretch], room: Size) -> List<Town> {
  proved require is_within(puzzle.allowance, puzzle.town, town)
  proved require puzzle.town.is_part_of(town) and can_open(town, closed)
  proved require only_in(town.streets.open, puzzle.town.streets.open) + room
    <= puzzle.allowance.openings
  claim every opened in result { is_working_unclosed(puzzle, opened) }
  claim has_all_openings(result, town, closed, room)
  decreases closed.size

  var found: List<Town> = if Survey(town).serves_every_door() { [town] } else { [] }
  proof finds_the_town_itself(found, town, room)
  if room == 0 {
    proof no_room_to_open(found, town, closed)
    return found
  }

  for index, stretch in closed {
    var wider = town
    wider.streets.toggle(stretch)
    proof cost_of_opening(puzzle.town.streets.open, town.streets.open, wider.streets.open, stretch)
    more = working_by_opening(puzzle, wider, closed[..index], room - 1)
    proof finds_with_and_without(found, more, town, wider, closed, index, room)
    found += more
  }

  found
}
