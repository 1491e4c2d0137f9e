// Why a town in which the van can be trapped has a point of no return, and why one in which it
// can't always has a way home.
part of survey

proof fn stays_served(town: Town, journey: Journey) {
  require every trap: Trap { not trap.is_in(town) }
  require town.streets.is_route(journey.lanes) and journey.lanes[0] == town.depot
  claim town.serves(journey.lanes[journey.lanes.size - 1])
  decreases journey.lanes.size

  (lanes, last) = (journey.lanes, journey.lanes.size - 1)

  // The van can get to the last lane, and going straight into it isn't a way into a trap.
  route_connects(town.streets, journey, town.depot, lanes[last])
  if last > 0 {
    stays_served(town, Journey { lanes: lanes[..last] })
    prove not Trap { from: lanes[last - 1], move: :straight, into: lanes[last] }.is_in(town)

    // Nor is a right turn.
    prove not Trap { from: lanes[last - 1], move: :right, into: lanes[last] }.is_in(town)
  }
}

proof fn no_way_in_means_no_trap(town: Town) {
  require every trap: Trap { not trap.is_in(town) }
  claim town.is_trap_free()

  prove every lane: Lane {
    every journey: Journey {
      if town.streets.is_route_between(journey.lanes, town.depot, lane) { town.serves(lane) }
    }
  } by {
    stays_served(town, journey)
  }
}

// The first move of a route home is a way home.
proof fn route_is_way_home(town: Town, journey: Journey, lane: Lane) {
  require town.streets.is_route_between(journey.lanes, lane, town.depot) and lane != town.depot
  claim town.has_way_home(lane)

  route_connects(town.streets, Journey { lanes: journey.lanes[1..] }, journey.lanes[1], town.depot)
}

proof fn move_connects(town: Town, a: Lane, b: Lane) {
  require town.streets.allows(a, b)
  claim town.streets.connects(a, b)

  route_connects(town.streets, Journey { lanes: [a, b] }, a, b)
}

// The depot's own lane is never a trap, so the van also needs some move out of it.
pub proof fn no_traps_means_a_way_home(town: Town) {
  require town.streets.is_open(town.depot.stretch())
  claim town.always_has_way_home()
    == (town.is_trap_free() and any move: Move { town.streets.can_make(town.depot, move) })

  route_connects(town.streets, Journey { lanes: [town.depot] }, town.depot, town.depot)
  prove every lane: Lane {
    every journey: Journey {
      if town.streets.is_route_between(journey.lanes, lane, town.depot) and lane != town.depot {
        town.has_way_home(lane)
      }
    }
  } by {
    route_is_way_home(town, journey, lane)
  }

  prove every lane: Lane {
    every next: Lane {
      if town.streets.allows(lane, next) and town.streets.connects(next, town.depot) {
        town.streets.connects(lane, town.depot)
      }
    }
  } by {
    move_connects(town, lane, next)
    connections_join(town.streets, lane, next, town.depot)
  }
}

// A long way to pass these doors, which goes home after each.
pub spec fn Survey.errands(self, doors: [Lane]) -> [Lane] {
  require every door in doors { @serves(door) }
  claim @town.streets.is_route_between(result, @town.depot, @town.depot)
  claim every door in doors { result.has(door) }
  decreases doors.size

  last = doors.last() else return [@town.depot]
  there = @errands(doors[..doors.size - 1]) + witness(@from_depot, last)[1..]
  there + witness(@to_depot, last)[1..]
}
