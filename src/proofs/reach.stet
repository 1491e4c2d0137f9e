// Why a search finds exactly the lanes that some route joins to its origin, and why it ends.
part of reach

// An outbound search misses no lane of any route that starts at a lane it found.
proof fn finds_all_after(reach: Reach, journey: Journey) {
  require reach.direction is :outbound, reach.streets.is_route(journey.lanes)
  require reach.visits.has(journey.lanes[0])
  claim reach.visits.has(journey.lanes[journey.lanes.size - 1])
  decreases journey.lanes.size

  lanes = journey.lanes
  if lanes.size > 1 {
    finds_all_after(reach, Journey { lanes: lanes[..lanes.size - 1] })
  }
}

// An inbound search misses no lane of any route that ends at a lane it found.
proof fn finds_all_before(reach: Reach, journey: Journey) {
  require reach.direction is :inbound, reach.streets.is_route(journey.lanes)
  require reach.visits.has(journey.lanes[journey.lanes.size - 1])
  claim reach.visits.has(journey.lanes[0])
  decreases journey.lanes.size

  if journey.lanes.size > 1 {
    finds_all_before(reach, Journey { lanes: journey.lanes[1..] })
  }
}

// Every lane that was found has a route, which can be read from the `via` links.
pub spec fn witness(reach: Reach, lane: Lane) -> [Lane] {
  require reach.visits.has(lane)
  claim if reach.direction is :outbound {
    reach.streets.is_route_between(result, reach.origin, lane)
  }

  claim if reach.direction is :inbound {
    reach.streets.is_route_between(result, lane, reach.origin)
  }

  decreases reach.visits[lane].distance

  if lane == reach.origin { return [lane] }
  rest = witness(reach, reach.visits[lane].via)
  if reach.direction is :outbound { rest + [lane] } else { [lane] + rest }
}

proof fn search_is_exact(reach: Reach, lane: Lane) {
  claim if reach.direction is :outbound {
    reach.visits.has(lane) == reach.streets.connects(reach.origin, lane)
  }

  claim if reach.direction is :inbound {
    reach.visits.has(lane) == reach.streets.connects(lane, reach.origin)
  }

  if reach.visits.has(lane) {
    found = witness(reach, lane)
    route_connects(reach.streets, Journey { lanes: found }, found[0], found[found.size - 1])
  } else if reach.direction is :outbound {
    prove every journey: Journey {
      if reach.streets.is_route_between(journey.lanes, reach.origin, lane) {
        reach.visits.has(lane)
      }
    } by {
      finds_all_after(reach, journey)
    }
  } else {
    prove every journey: Journey {
      if reach.streets.is_route_between(journey.lanes, lane, reach.origin) {
        reach.visits.has(lane)
      }
    } by {
      finds_all_before(reach, journey)
    }
  }
}

// Four lanes can leave each junction of the largest grid.
const lane_limit = 4 * 26 * 26

spec fn lane_index(lane: Lane) -> Int {
  4 * (26 * lane.from.row + lane.from.column) + Int(lane.heading())
}

proof fn lanes_are_few(lanes: [Lane]) {
  require lanes.all_distinct(lane => lane)
  claim lanes.size <= lane_limit

  pigeonhole_in_range(lanes, lane => lane_index(lane), 0, lane_limit)
}
