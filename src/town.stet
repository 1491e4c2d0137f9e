// A town, what it means for its doors to be served, and how that depends on its streets.
import ./grid { Lane, Stretch }
import ./streets { Journey, Streets, more_streets_connect, route_connects }

// The depot and each door are given by the one lane that has them on the van's right.
pub data Town { streets: Streets, depot: Lane, doors: List<Lane> }

pub spec fn Town.serves(self, door: Lane) -> Bool {
  @streets.connects(@depot, door) and @streets.connects(door, @depot)
}

pub spec fn Town.works(self) -> Bool {
  every door in @doors { @serves(door) }
}

// Whether these lanes are a route from the depot, past every door and home again.
pub spec fn Town.is_round(self, lanes: [Lane]) -> Bool {
  @streets.is_route_between(lanes, @depot, @depot) and every door in @doors { lanes.has(door) }
}

// Whether some round takes at most this many stretches. Its first lane isn't driven.
pub spec fn Town.has_round_within(self, length: Int) -> Bool {
  any journey: Journey {
    @is_round(journey.lanes) and journey.lanes.size - 1 <= length
  }
}

pub spec fn Town.traps_van_in(self, lane: Lane) -> Bool {
  @streets.connects(@depot, lane) and not @streets.connects(lane, @depot)
}

pub spec fn Town.is_trap_free(self) -> Bool {
  every lane: Lane { not @traps_van_in(lane) }
}

// A town is perfect when every door is served, and the van can't be trapped.
pub spec fn Town.is_perfect(self) -> Bool { @works() and @is_trap_free() }

// Whether a van at the far end of this lane can drive home. That always takes a move, since at the
// end of the depot's own lane it has already left the depot behind.
pub spec fn Town.has_way_home(self, lane: Lane) -> Bool {
  any next: Lane {
    @streets.allows(lane, next) and @streets.connects(next, @depot)
  }
}

pub spec fn Town.always_has_way_home(self) -> Bool {
  every lane: Lane {
    if @streets.connects(@depot, lane) { @has_way_home(lane) }
  }
}

pub spec fn differs(a: Town, b: Town, stretch: Stretch) -> Bool {
  a.streets.open.has(stretch) != b.streets.open.has(stretch)
}

pub spec fn has_same_streets(a: Town, b: Town) -> Bool {
  every stretch: Stretch { not differs(a, b, stretch) }
}

// Whether the other town is this one, with nothing closed and perhaps more opened.
pub spec fn Town.is_part_of(self, other: Town) -> Bool {
  @depot == other.depot
    and @doors == other.doors
    and every stretch in @streets.open { other.streets.open.has(stretch) }
}

// The town with each of these stretches opened if it was closed, and closed if it was open.
pub fn Town.changed(self, changes: [Stretch]) -> Town {
  claim result.depot == @depot and result.doors == @doors
  claim result.streets.columns == @streets.columns and result.streets.rows == @streets.rows
  claim every stretch: Stretch {
    (result.streets.open.has(stretch) != @streets.open.has(stretch))
      == (changes.count_of(stretch) % 2 == 1)
  }

  var streets = @streets
  for change in changes { streets.toggle(change) }

  Town { streets, depot: @depot, doors: @doors }
}

pub fn Town.closed_stretches(self) -> List<Stretch> {
  claim result.all_distinct(stretch => stretch)
  claim every stretch: Stretch {
    result.has(stretch) == (@streets.covers(stretch) and not @streets.open.has(stretch))
  }

  @streets.stretches().filter(stretch => not @streets.is_open(stretch))
}

// The stretches that are open in just one of these towns.
pub fn differences(a: Town, b: Town) -> List<Stretch> {
  proved require (a.streets.columns, a.streets.rows) == (b.streets.columns, b.streets.rows)
  claim every stretch: Stretch { result.has(stretch) == differs(a, b, stretch) }

  a.streets.stretches().filter(stretch => a.streets.is_open(stretch) != b.streets.is_open(stretch))
}

// The number of the door on this lane's right, if there's one. Doors are numbered from 1.
pub fn Town.door_number(self, lane: Lane) -> Int? {
  claim (result is not none) == @doors.has(lane)
  claim if result is some(number) { 1 <= number <= @doors.size and @doors[number - 1] == lane }

  @doors.find(lane).map(index => index + 1)
}

// A route from the depot back to the depot serves every door that it passes.
pub proof fn loop_serves(town: Town, journey: Journey, door: Lane) {
  require town.streets.is_route_between(journey.lanes, town.depot, town.depot)
  require journey.lanes.has(door)
  claim town.serves(door)

  if journey.lanes.find(door) is some(at) {
    route_connects(town.streets, Journey { lanes: journey.lanes[..=at] }, town.depot, door)
    route_connects(town.streets, Journey { lanes: journey.lanes[at..] }, door, town.depot)
  }
}

// No opening cuts off a door.
pub proof fn more_streets_work(fewer: Town, more: Town) {
  require fewer.works() and more.depot == fewer.depot and more.doors == fewer.doors
  require every stretch in fewer.streets.open { more.streets.open.has(stretch) }
  claim more.works()

  prove every door in more.doors { more.serves(door) } by {
    more_streets_connect(fewer.streets, more.streets, more.depot, door)
    more_streets_connect(fewer.streets, more.streets, door, more.depot)
  }
}

// No closure makes the shortest round shorter.
pub proof fn more_streets_keep_rounds(fewer: Town, more: Town, length: Int) {
  require fewer.is_part_of(more)
  claim if fewer.has_round_within(length) { more.has_round_within(length) }

  prove every journey: Journey {
    if fewer.is_round(journey.lanes) { more.is_round(journey.lanes) }
  }
}

pub proof fn same_streets_are_perfect(repaired: Town, town: Town) {
  require repaired.is_perfect()
  require town.depot == repaired.depot and town.doors == repaired.doors
  require has_same_streets(town, repaired)
  claim town.is_perfect()

  // Each town has the other's routes, both out from the depot and back to it.
  prove every lane: Lane {
    town.streets.connects(town.depot, lane) == repaired.streets.connects(town.depot, lane)
      and town.streets.connects(lane, town.depot) == repaired.streets.connects(lane, town.depot)
  } by {
    more_streets_connect(town.streets, repaired.streets, town.depot, lane)  // Out, in the repair.
    more_streets_connect(repaired.streets, town.streets, town.depot, lane)  // Out, in the town.
    more_streets_connect(town.streets, repaired.streets, lane, town.depot)  // Back, in the repair.
    more_streets_connect(repaired.streets, town.streets, lane, town.depot)  // Back, in the town.
  }
}
