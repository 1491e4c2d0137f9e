// Why no round is shorter than the one that's found.
part of round

spec fn Progress.follows(self, waiting: [Lane]) -> Bool {
  every door: Lane { @waiting.has(door) == (waiting.has(door) and door != @van) }
}

spec fn Progress.is_made_by(self, town: Town, lanes: [Lane]) -> Bool {
  lanes.size > 0 and lanes[lanes.size - 1] == @van and every door: Lane {
    @waiting.has(door) == (town.doors.has(door) and not lanes.has(door))
  }
}

// The first entry is at the depot, and each of the others is one move on from an earlier one.
spec fn leads_back(town: Town, visits: Map<Progress, Visit>) -> Bool {
  visits.size > 0
    and visits.key_at(0).is_made_by(town, [town.depot])
    and visits.value_at(0).length == 0
    and every i in 1..visits.size { comes_from(town, visits, i, visits.value_at(i).via) }
}

spec fn comes_from(town: Town, visits: Map<Progress, Visit>, to: Int, from: Int) -> Bool {
  0 <= from < to < visits.size
    and town.streets.allows(visits.key_at(from).van, visits.key_at(to).van)
    and visits.key_at(to).follows(visits.key_at(from).waiting)
    and visits.value_at(to).length == visits.value_at(from).length + 1
}

// Whether entry `to` is as good as driving on from entry `from` into this lane.
spec fn is_next(visits: Map<Progress, Visit>, from: Int, lane: Lane, to: Int) -> Bool {
  0 <= from < visits.size
    and 0 <= to < visits.size
    and visits.key_at(to).van == lane
    and visits.key_at(to).follows(visits.key_at(from).waiting)
    and visits.value_at(to).length <= visits.value_at(from).length + 1
}

spec fn has_tried(town: Town, visits: Map<Progress, Visit>, from: Int, move: Move) -> Bool {
  0 <= from < visits.size and every lane: Lane {
    if is_move(visits.key_at(from).van, move, lane) and town.streets.open.has(lane.stretch()) {
      any to in 0..visits.size { is_next(visits, from, lane, to) }
    }
  }
}

// None of the first `count` entries is a round, and both moves have been tried from each.
spec fn has_explored(town: Town, visits: Map<Progress, Visit>, count: Int) -> Bool {
  0 <= count <= visits.size and every i in 0..count {
    not visits.key_at(i).is_complete(town)
      and has_tried(town, visits, i, :straight)
      and has_tried(town, visits, i, :right)
  }
}

// The entries from `first` on have this length, and those before it are shorter.
spec fn grows_at(visits: Map<Progress, Visit>, first: Int, length: Int) -> Bool {
  every i in 0..visits.size {
    if i < first { visits.value_at(i).length < length } else { visits.value_at(i).length == length }
  }
}

spec fn is_near_the_end(visits: Map<Progress, Visit>, from: Int) -> Bool {
  0 <= from < visits.size and every i in 0..visits.size {
    visits.value_at(i).length <= visits.value_at(from).length + 1
  }
}

// The earlier entries are as they were, and any new ones have this length.
spec fn extends(visits: Map<Progress, Visit>, earlier: Map<Progress, Visit>, length: Int) -> Bool {
  earlier.size <= visits.size and every i in 0..visits.size {
    if i < earlier.size {
      identical(visits.key_at(i), earlier.key_at(i)) and visits.value_at(i) == earlier.value_at(i)
    } else {
      visits.value_at(i).length == length
    }
  }
}

proof fn tries_are_kept(
  town: Town,
  visits: Map<Progress, Visit>,
  earlier: Map<Progress, Visit>,
  length: Int,
) {
  require extends(visits, earlier, length)
  claim every from in 0..earlier.size {
    every move: Move {
      if has_tried(town, earlier, from, move) { has_tried(town, visits, from, move) }
    }
  }
}

// A town whose depot is on a closed stretch works only if its round takes no move at all.
proof fn van_is_on_a_street(town: Town, visits: Map<Progress, Visit>, from: Int, round: Journey) {
  require leads_back(town, visits), town.is_round(round.lanes)
  require 0 <= from < visits.size and not visits.key_at(from).is_complete(town)
  claim town.streets.is_open(visits.key_at(from).van.stretch())
}

// Follows a route through the entries, to its end or to one that hasn't been explored.
spec fn entry_for(town: Town, visits: Map<Progress, Visit>, explored: Int, lanes: [Lane]) -> Int {
  require leads_back(town, visits), has_explored(town, visits, explored)
  require town.streets.is_route(lanes) and lanes[0] == town.depot
  claim 0 <= result < visits.size and visits.value_at(result).length < lanes.size
  claim result >= explored or visits.key_at(result).is_made_by(town, lanes)
  decreases lanes.size

  last = lanes.size - 1
  if last == 0 { return 0 }
  from = entry_for(town, visits, explored, lanes[..last])
  if from >= explored { return from }
  prove town.streets.allows(lanes[last - 1], lanes[last])
  prove any to in 0..visits.size { is_next(visits, from, lanes[last], to) }
  for to in 0..visits.size {
    if is_next(visits, from, lanes[last], to) { return to }
  }

  from
}

proof fn no_round_is_missed(town: Town, visits: Map<Progress, Visit>, explored: Int, length: Int) {
  require leads_back(town, visits), has_explored(town, visits, explored)
  require grows_at(visits, explored, length)
  claim every round: Journey {
    if town.is_round(round.lanes) { length < round.lanes.size }
  }

  prove every round: Journey {
    if town.is_round(round.lanes) { length < round.lanes.size }
  } by {
    prove entry_for(town, visits, explored, round.lanes) >= explored
  }
}
