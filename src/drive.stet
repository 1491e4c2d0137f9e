// A test drive, on which the player steers.
import ./grid { Lane, Move }
import ./town { Town }

pub type TestDrive { pub readonly town: Town, pub readonly route: List<Lane> }
  claim @town.streets.is_route(@route) and @route[0] == @town.depot
  claim @town.streets.is_open(@town.depot.stretch())

pub fn TestDrive.new(town: Town) -> TestDrive {
  require town.streets.is_open(town.depot.stretch())

  TestDrive { town, route: [town.depot] }
}

// The van waits at the far end of this lane.
pub fn TestDrive.van(self) -> Lane { @route[@route.size - 1] }

// Returns false if no open street goes that way.
pub fn TestDrive.steer(edit self, move: Move) -> Bool {
  claim result or identical(self, old self)

  next = @town.streets.after(@van(), move) else return false
  @route.push(next)
  true
}

// The numbers of the doors that the van has passed on its right, and got home from.
pub fn TestDrive.served_doors(self) -> List<Int> {
  last_home =
    @route.find_last_where(lane => lane == @town.depot) else panic("it starts at the depot")
  var numbers = List<Int>()
  for index, door in @town.doors {
    if @route[..last_home].has(door) { numbers.push(index + 1) }
  }

  numbers
}
