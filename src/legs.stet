// Cuts a route into the straight runs that its directions are made of.
import ./grid { Lane, is_move }
import ./town { Town }

// A straight run, and the numbers of the doors to call at on the way.
pub data Leg { lanes: List<Lane>, calls: List<Int> } where lanes.size > 0

pub fn Leg.first(self) -> Lane { @lanes[0] }

pub fn Leg.last(self) -> Lane { @lanes[@lanes.size - 1] }

spec fn Leg.is_straight(self) -> Bool {
  every i in 1..@lanes.size { is_move(@lanes[i - 1], :straight, @lanes[i]) }
}

// Each door that the leg calls at is on the van's right somewhere along it.
spec fn Leg.calls_on_right(self, town: Town) -> Bool {
  every number in @calls {
    1 <= number <= town.doors.size and @lanes.has(town.doors[number - 1])
  }
}

// Driving straight along each leg, with one right turn between two legs, is driving the route.
pub spec fn spell_out(legs: [Leg], route: [Lane]) -> Bool {
  legs.flat_map(leg => leg.lanes) == route
    and (every leg in legs { leg.is_straight() })
    and every i in 1..legs.size { is_move(legs[i - 1].last(), :right, legs[i].first()) }
}

// A door is called at the first time that the van passes it.
pub fn legs_of(town: Town, route: [Lane]) -> List<Leg> {
  proved require town.streets.is_route(route)
  claim spell_out(result, route)
  claim every leg in result { leg.calls_on_right(town) }
  claim every lane in route {
    if town.door_number(lane) is some(number) { result.any(leg => leg.calls.has(number)) }
  }

  var legs = List<Leg>(), called = Set<Int>(), start = 0
  while start < route.size {
    invariant 0 <= start <= route.size and spell_out(legs, route[..start])
    invariant (legs.size > 0) == (start > 0)
    invariant if 0 < start < route.size { is_move(route[start - 1], :right, route[start]) }
    invariant every number in called { legs.any(leg => leg.calls.has(number)) }
    invariant every i in 0..start {
      if town.door_number(route[i]) is some(number) { called.has(number) }
    }

    var end = start + 1
    while end < route.size and route[end].heading() == route[end - 1].heading() { end += 1 }

    lanes = route[start..end]
    legs.push(Leg { lanes, calls: new_calls(town, lanes, edit called) })
    start = end
  }

  legs
}

fn new_calls(town: Town, lanes: [Lane], edit called: Set<Int>) -> List<Int> {
  claim every number in result {
    1 <= number <= town.doors.size and lanes.has(town.doors[number - 1])
  }

  claim every number: Int {
    called.has(number) == ((old called).has(number) or result.has(number))
  }

  claim every lane in lanes {
    if town.door_number(lane) is some(number) { called.has(number) }
  }

  var calls = List<Int>()
  for lane in lanes {
    if town.door_number(lane) is some(number) and called.add(number) { calls.push(number) }
  }

  calls
}
