// A breadth-first search of where the van can get to from a lane, or where it can get there from.
part proofs/reach

import ./grid { Lane, Move }
import ./streets { Journey, Streets, route_connects }

// Whether a search follows the van away from its origin, or traces it back from there.
pub type Direction = outbound | inbound

// How a lane was found: `via` is its neighbor on a shortest route to or from the origin. The
// game prints no such route, but the proofs use it to show that there is one.
data Visit { distance: Size, via: Lane }

pub type Reach {
  pub readonly streets: Streets,
  pub readonly origin: Lane,
  pub readonly direction: Direction,
  visits: Map<Lane, Visit>,
}
  claim @visits.has(@origin)
  claim leads_back(@streets, @origin, @direction, @visits)
  claim every lane, _ in @visits { is_explored(@streets, @direction, @visits, lane) }

spec fn links(streets: Streets, direction: Direction, near: Lane, far: Lane) -> Bool {
  match direction {
    :outbound => streets.allows(near, far)
    :inbound => streets.allows(far, near)
  }
}

// Following `via` from any lane that was found ends at the origin.
spec fn leads_back(
  streets: Streets,
  origin: Lane,
  direction: Direction,
  visits: Map<Lane, Visit>,
) -> Bool {
  every lane, visit in visits {
    lane == origin
      or (visits.has(visit.via)
        and visits[visit.via].distance < visit.distance
        and links(streets, direction, visit.via, lane))
  }
}

spec fn is_explored(
  streets: Streets,
  direction: Direction,
  visits: Map<Lane, Visit>,
  near: Lane,
) -> Bool {
  every far: Lane {
    if links(streets, direction, near, far) { visits.has(far) }
  }
}

fn neighbor(streets: Streets, direction: Direction, near: Lane, move: Move) -> Lane? {
  proved require streets.is_open(near.stretch())
  claim if result is some(far) { links(streets, direction, near, far) }

  far = try match direction {
    :outbound => near.after(move)
    :inbound => near.before(move)
  }

  if streets.is_open(far.stretch()) { far } else { none }
}

fn neighbors(streets: Streets, direction: Direction, near: Lane) -> [Lane?; 2] {
  claim every far: Lane {
    links(streets, direction, near, far) == (result[0] == far or result[1] == far)
  }

  if not streets.is_open(near.stretch()) { return [none, none] }
  [neighbor(streets, direction, near, :straight), neighbor(streets, direction, near, :right)]
}

pub fn Reach.new(streets: Streets, origin: Lane, direction: Direction) -> Reach {
  claim terminates
  claim identical(result.streets, streets)
    and result.origin == origin
    and result.direction == direction

  // A map keeps the order of insertion, so the entries from `explored` on are the queue.
  var visits = Map<Lane, Visit>(), explored = 0
  visits.reserve(2 * streets.open.size)
  visits[origin] = Visit { distance: 0, via: origin }
  while explored < visits.size {
    invariant 0 <= explored <= visits.size
    invariant visits.has(origin)
    invariant leads_back(streets, origin, direction, visits)
    invariant every i in 0..explored { is_explored(streets, direction, visits, visits.key_at(i)) }
    decreases lane_limit - explored

    proof lanes_are_few(visits.keys())
    near = visits.key_at(explored)
    visit = Visit { distance: visits.value_at(explored).distance + 1, via: near }
    [straight, right] = neighbors(streets, direction, near)
    if straight is some(far) and not visits.has(far) { visits[far] = visit }
    if right is some(far) and not visits.has(far) { visits[far] = visit }
    explored += 1
  }

  Reach { streets, origin, direction, visits }
}

pub fn Reach.has(self, lane: Lane) -> Bool {
  claim if @direction is :outbound { result == @streets.connects(@origin, lane) }
  claim if @direction is :inbound { result == @streets.connects(lane, @origin) }

  proof search_is_exact(self, lane)
  @visits.has(lane)
}

// Every lane that was found, nearest first.
pub fn Reach.lanes(self) -> List<Lane> {
  claim every lane: Lane { result.has(lane) == @has(lane) }

  @visits.keys()
}
