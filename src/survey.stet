// Works out which doors of a town are served, and where the van would be trapped.
part proofs/survey

import ./grid { Lane, Move, is_move }
import ./reach { Reach, witness }
import ./streets { Journey, connections_join, route_connects }
import ./town { Town }

pub type Survey { pub readonly town: Town, from_depot: Reach, to_depot: Reach }
  claim identical(@from_depot.streets, @town.streets)
    and identical(@to_depot.streets, @town.streets)
  claim @from_depot.origin == @town.depot and @from_depot.direction is :outbound
  claim @to_depot.origin == @town.depot and @to_depot.direction is :inbound

// A point of no return: the van can get home from `from`, but not after this move into `into`.
pub data Trap { from: Lane, move: Move, into: Lane }

pub spec fn Trap.is_in(self, town: Town) -> Bool {
  town.serves(@from) and is_move(@from, @move, @into) and town.traps_van_in(@into)
}

pub fn Survey.new(town: Town) -> Survey {
  claim identical(result.town, town)

  Survey {
    town,
    from_depot: Reach(town.streets, town.depot, :outbound),
    to_depot: Reach(town.streets, town.depot, :inbound),
  }
}

pub fn Survey.can_reach(self, lane: Lane) -> Bool {
  claim result == @town.streets.connects(@town.depot, lane)

  @from_depot.has(lane)
}

pub fn Survey.can_return_from(self, lane: Lane) -> Bool {
  claim result == @town.streets.connects(lane, @town.depot)

  @to_depot.has(lane)
}

// Unlike `can_return_from`, this can be false of the depot's own lane.
pub fn Survey.has_way_home(self, lane: Lane) -> Bool {
  proved require @town.streets.is_open(lane.stretch())
  claim result == @town.has_way_home(lane)

  Move.all.any(move => @town.streets.after(lane, move) is some(next) and @can_return_from(next))
}

pub fn Survey.serves(self, door: Lane) -> Bool {
  claim result == @town.serves(door)

  @can_reach(door) and @can_return_from(door)
}

pub fn Survey.serves_every_door(self) -> Bool {
  claim result == @town.works()

  @town.doors.all(door => @serves(door))
}

// The lanes on which a door would be served.
pub fn Survey.served_lanes(self) -> List<Lane> {
  claim every lane: Lane { result.has(lane) == @town.serves(lane) }

  @from_depot.lanes().filter(lane => @can_return_from(lane))
}

pub fn Survey.trapped_lanes(self) -> List<Lane> {
  claim every lane: Lane { result.has(lane) == @town.traps_van_in(lane) }

  @from_depot.lanes().filter(lane => not @can_return_from(lane))
}

pub fn Survey.is_trap_free(self) -> Bool {
  claim result == @town.is_trap_free()

  trapped = @trapped_lanes()
  trapped.is_empty()
}

pub fn Survey.is_perfect(self) -> Bool {
  claim result == @town.is_perfect()

  @serves_every_door() and @is_trap_free()
}

// The ways into the trapped lanes, nearest to the depot first.
pub fn Survey.traps(self) -> List<Trap> {
  claim every trap: Trap { result.has(trap) == trap.is_in(@town) }

  // The player is told that there are no traps if the list is empty.
  claim result.is_empty() == @town.is_trap_free()

  trapped = @trapped_lanes()
  var traps = List<Trap>()
  for index, into in trapped {
    invariant every trap: Trap {
      traps.has(trap)
        == (trapped[..index].has(trap.into)
          and @town.serves(trap.from)
          and is_move(trap.from, trap.move, trap.into))
    }

    for move in Move.all {
      if into.before(move) is some(from) and @serves(from) { traps.push(Trap { from, move, into }) }
    }
  }

  proof if traps.is_empty() { no_way_in_means_no_trap(@town) }
  traps
}
