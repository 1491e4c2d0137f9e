// A test drive, on which the player steers.
import ./grid { Lane, Move, Stretch, is_move }
import ./streets { Journey }
import ./town { Town, loop_serves }

pub type TestDrive { pub readonly town: Town, pub readonly route: List<Lane> }
  claim @town.streets.is_route(@route) and @route[0] == @town.depot
  claim @town.streets.is_open(@town.depot.stretch())

pub fn TestDrive.new(town: Town) -> TestDrive {
  require town.streets.is_open(town.depot.stretch())
  claim identical(result.town, town) and result.route == [town.depot]

  TestDrive { town, route: [town.depot] }
}

// The van waits at the far end of this lane.
pub fn TestDrive.van(self) -> Lane { @route[@route.size - 1] }

// Whether it has made a move, even if it has since come home.
pub fn TestDrive.is_under_way(self) -> Bool { @route.size > 1 }

// Returns false if no open street goes that way.
pub fn TestDrive.steer(edit self, move: Move) -> Bool {
  claim result == @town.streets.can_make((old self).van(), move)
  claim result or identical(self, old self)
  claim if result {
    @route == old @route + [@van()] and is_move((old self).van(), move, @van())
  }

  claim identical(@town, old @town)

  next = @town.streets.after(@van(), move) else return false
  @route.push(next)
  true
}

// Whether this is the earlier drive, all of it or up to a stretch that's now closed.
pub spec fn TestDrive.is_what_remains_of(self, earlier: TestDrive) -> Bool {
  @route.is_prefix_of(earlier.route)
    and (@route.size == earlier.route.size
      or not @town.streets.open.has(earlier.route[@route.size].stretch()))
}

// The stretch that the earlier drive took next, if this one is shorter.
pub spec fn TestDrive.first_lost(self, earlier: TestDrive) -> Stretch? {
  if @route.size < earlier.route.size { earlier.route[@route.size].stretch() } else { none }
}

// Moves the drive onto the town's changed streets. No route may use a closed stretch, so it's cut
// back to just before the first one, which is returned.
pub fn TestDrive.adapt_to(edit self, town: Town) -> Stretch? {
  require town.depot == @town.depot and town.streets.is_open(town.depot.stretch())
  claim identical(@town, town) and @is_what_remains_of(old self)
  claim if (old @town).is_part_of(town) { @route == old @route }
  claim result == @first_lost(old self)

  @town = town
  closed = try @route.find_where(lane => not town.streets.is_open(lane.stretch()))
  cut_at = @route[closed].stretch()
  @route.truncate(closed)
  cut_at
}

pub spec fn TestDrive.got_home_from(self, lane: Lane) -> Bool {
  any home in 0..@route.size { @route[home] == @town.depot and @route[..home].has(lane) }
}

// The numbers of the doors that the van has passed on its right, and got home from.
pub fn TestDrive.served_doors(self) -> List<Int> {
  claim every number: Int {
    result.has(number)
      == (1 <= number <= @town.doors.size and @got_home_from(@town.doors[number - 1]))
  }

  // A test drive never disagrees with a survey by calling a door served.
  claim every number in result {
    1 <= number <= @town.doors.size and @town.serves(@town.doors[number - 1])
  }

  last_home =
    @route.find_last_where(lane => lane == @town.depot) else panic("it starts at the depot")
  var numbers = List<Int>()
  for index, door in @town.doors {
    if @route[..last_home].has(door) {
      proof loop_serves(@town, Journey { lanes: @route[..=last_home] }, door)
      numbers.push(index + 1)
    }
  }

  numbers
}
