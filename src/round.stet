// Plans the delivery round of a town that works.
import ./grid { Lane, Move }
import ./survey { Survey }
import ./town { Town }

// All that matters about a route to the rest of the round.
data Progress { van: Lane, waiting: List<Lane> }

// How some progress was first made: in `length` moves, the last of them from entry number `via`.
data Visit { length: Size, via: Size }

// Tries ever longer routes from the depot, and keeps only the first to make each kind of progress.
// Going straight is tried first, so of the shortest rounds it finds the one that goes straight
// where they first differ.
pub fn delivery_round(town: Town) -> List<Lane>? {
  claim terminates
  claim (result is not none) == town.works()
  claim if result is some(round) { town.streets.is_route_between(round, town.depot, town.depot) }
  claim if result is some(round) {
    every door in town.doors { round.has(door) }
  }

  if not Survey(town).serves_every_door() { return none }

  // A map keeps the order of insertion, so the entries from `explored` on are the queue.
  var visits = Map<Progress, Visit>(), explored = 0
  visits[arrive(town.doors, town.depot)] = Visit { length: 0, via: 0 }
  while not visits.key_at(explored).is_complete(town) {
    try_move(town, edit visits, explored, :straight)
    try_move(town, edit visits, explored, :right)
    explored += 1
  }

  route_to(visits, explored)
}

// How many stretches the shortest round takes.
pub fn round_length(town: Town) -> Size {
  proved require town.works()

  round = delivery_round(town) else panic("a town that works has a round")
  round.size - 1
}

fn Progress.is_complete(self, town: Town) -> Bool { @van == town.depot and @waiting.is_empty() }

fn arrive(waiting: [Lane], lane: Lane) -> Progress {
  Progress { van: lane, waiting: waiting.filter(door => door != lane) }
}

fn try_move(town: Town, edit visits: Map<Progress, Visit>, from: Size, move: Move) {
  lane = town.streets.after(visits.key_at(from).van, move) else return
  next = arrive(visits.key_at(from).waiting, lane)
  visit = Visit { length: visits.value_at(from).length + 1, via: from }
  if not visits.has(next) { visits[next] = visit }
}

fn route_to(visits: Map<Progress, Visit>, last: Size) -> List<Lane> {
  van = visits.key_at(last).van
  if last == 0 { [van] } else { route_to(visits, visits.value_at(last).via) + [van] }
}
