// Why a town in which the van can be trapped has a point of no return.
part of survey

proof fn stays_served(town: Town, journey: Journey) {
  require every trap: Trap { not trap.is_in(town) }
  require town.streets.is_route(journey.lanes) and journey.lanes[0] == town.depot
  claim town.serves(journey.lanes[journey.lanes.size - 1])
  decreases journey.lanes.size

  (lanes, last) = (journey.lanes, journey.lanes.size - 1)

  // The van can get to the last lane, and neither move from the one before it is a way into a trap.
  route_connects(town.streets, journey, town.depot, lanes[last])
  if last > 0 {
    stays_served(town, Journey { lanes: lanes[..last] })
    prove not Trap { from: lanes[last - 1], move: :straight, into: lanes[last] }.is_in(town)
    prove not Trap { from: lanes[last - 1], move: :right, into: lanes[last] }.is_in(town)
  }
}

proof fn no_way_in_means_no_trap(town: Town) {
  require every trap: Trap { not trap.is_in(town) }
  claim town.is_trap_free()

  prove every lane: Lane {
    every journey: Journey {
      if town.streets.is_route_between(journey.lanes, town.depot, lane) { town.serves(lane) }
    }
  } by {
    stays_served(town, journey)
  }
}
