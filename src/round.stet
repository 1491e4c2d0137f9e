// Plans the delivery round of a town that works.
part proofs/round

import ./grid { Lane, Move, is_move }
import ./streets { Journey }
import ./survey { Survey }
import ./town { Town }

// All that matters about a route to the rest of the round.
data Progress { van: Lane, waiting: List<Lane> }

// How some progress was first made: in `length` moves, the last of them from entry number `via`.
data Visit { length: Size, via: Size }

// Tries ever longer routes from the depot, and keeps only the first to make each kind of progress.
// Going straight is tried first, so of the shortest rounds it finds the one that goes straight
// where they first differ.
pub fn delivery_round(town: Town) -> List<Lane>? {
  claim terminates
  claim (result is not none) == town.works()
  claim if result is some(round) { town.streets.is_route_between(round, town.depot, town.depot) }
  claim if result is some(round) {
    every door in town.doors { round.has(door) }
  }

  // No round is shorter.
  claim if result is some(round) {
    every other: Journey {
      if town.is_round(other.lanes) { round.size <= other.lanes.size }
    }
  }

  survey = Survey(town)
  if not survey.serves_every_door() { return none }
  spec long_way = Journey { lanes: survey.errands(town.doors) }

  // A map keeps the order of insertion, so the entries from `explored` on are the longest routes.
  var visits = first_visit(town), explored = 0
  spec var length = 0
  loop {
    // Every route of fewer than `length` moves has been explored, and none of them is a round.
    invariant leads_back(town, visits)
      and has_explored(town, visits, explored)
      and grows_at(visits, explored, length)
    decreases long_way.lanes.size - length

    proof no_round_is_missed(town, visits, explored, length)
    end = visits.size
    for from in explored..end {
      invariant end <= visits.size and grows_at(visits, end, length + 1)
      invariant every i in from..end { visits.value_at(i).length == length }

      if visits.key_at(from).is_complete(town) { return route_to(town, visits, from) }
      proof van_is_on_a_street(town, visits, from, long_way)
      explore(town, edit visits, from)
    }

    explored = end
    spec length += 1
  }
}

// How many stretches the shortest round takes.
pub fn round_length(town: Town) -> Size {
  proved require town.works()
  claim town.has_round_within(result) and not town.has_round_within(result - 1)

  round = delivery_round(town) else panic("a town that works has a round")
  round.size - 1
}

fn Progress.is_complete(self, town: Town) -> Bool { @van == town.depot and @waiting.is_empty() }

fn arrive(waiting: [Lane], lane: Lane) -> Progress {
  claim result.van == lane and result.follows(waiting)

  Progress { van: lane, waiting: waiting.filter(door => door != lane) }
}

fn first_visit(town: Town) -> Map<Progress, Visit> {
  claim result.size == 1 and leads_back(town, result)

  var visits = Map<Progress, Visit>()
  visits[arrive(town.doors, town.depot)] = Visit { length: 0, via: 0 }
  visits
}

fn explore(town: Town, edit visits: Map<Progress, Visit>, from: Size) {
  proved require from < visits.size and town.streets.is_open(visits.key_at(from).van.stretch())
  proved require is_near_the_end(visits, from)
  proved require leads_back(town, visits) and has_explored(town, visits, from)
  proved require not visits.key_at(from).is_complete(town)
  claim leads_back(town, visits) and has_explored(town, visits, from + 1)
  claim extends(visits, old visits, (old visits).value_at(from).length + 1)

  spec before = visits
  try_move(town, edit visits, from, :straight)
  spec between = visits
  try_move(town, edit visits, from, :right)
  proof tries_are_kept(town, visits, before, before.value_at(from).length + 1)
  proof tries_are_kept(town, visits, between, before.value_at(from).length + 1)
}

fn try_move(town: Town, edit visits: Map<Progress, Visit>, from: Size, move: Move) {
  proved require from < visits.size and town.streets.is_open(visits.key_at(from).van.stretch())
  proved require is_near_the_end(visits, from)
  proved require leads_back(town, visits)
  claim extends(visits, old visits, (old visits).value_at(from).length + 1)
  claim leads_back(town, visits) and has_tried(town, visits, from, move)

  lane = town.streets.after(visits.key_at(from).van, move) else return
  next = arrive(visits.key_at(from).waiting, lane)
  visit = Visit { length: visits.value_at(from).length + 1, via: from }
  if not visits.has(next) { visits[next] = visit }
}

fn route_to(town: Town, visits: Map<Progress, Visit>, last: Size) -> List<Lane> {
  proved require last < visits.size and leads_back(town, visits)
  claim terminates
  claim town.streets.is_route(result) and result[0] == town.depot
  claim visits.key_at(last).is_made_by(town, result)
  claim result.size == visits.value_at(last).length + 1
  decreases last

  if last == 0 { return [town.depot] }
  route_to(town, visits, visits.value_at(last).via) + [visits.key_at(last).van]
}
