// Which stretches of a grid are open, and so where the van may drive.
import ./grid { Junction, Lane, Move, Stretch, is_move, is_straight_or_right }

// A number of junctions along one side of the grid.
pub type Extent = Int where 1 <= it <= 26

pub type Streets {
  pub readonly columns: Extent,
  pub readonly rows: Extent,
  pub readonly open: Set<Stretch>,
}
  claim every stretch in @open {
    stretch.second.column < @columns and stretch.second.row < @rows
  }

// A grid on which every stretch is closed.
pub fn Streets.new(columns: Extent, rows: Extent) -> Streets {
  Streets { columns, rows, open: Set() }
}

pub spec fn Streets.allows(self, a: Lane, b: Lane) -> Bool {
  @open.has(a.stretch()) and @open.has(b.stretch()) and is_straight_or_right(a, b)
}

// Whether an open street goes this way from the end of this lane.
pub spec fn Streets.can_make(self, lane: Lane, move: Move) -> Bool {
  any next: Lane { is_move(lane, move, next) and @open.has(next.stretch()) }
}

// Whether the van can drive these lanes, one after another.
pub spec fn Streets.is_route(self, lanes: [Lane]) -> Bool {
  lanes.size > 0 and every i in 1..lanes.size { @allows(lanes[i - 1], lanes[i]) }
}

pub spec fn Streets.is_route_between(self, lanes: [Lane], first: Lane, last: Lane) -> Bool {
  @is_route(lanes) and lanes[0] == first and lanes[lanes.size - 1] == last
}

// Lanes that a proof talks about, of which there may be any number.
pub spec data Journey { lanes: List<Lane> }

// Whether there's any way to drive from one lane to the other.
pub spec fn Streets.connects(self, first: Lane, last: Lane) -> Bool {
  any journey: Journey { @is_route_between(journey.lanes, first, last) }
}

pub fn Streets.covers(self, stretch: Stretch) -> Bool {
  stretch.second.column < @columns and stretch.second.row < @rows
}

pub fn Streets.is_open(self, stretch: Stretch) -> Bool { @open.has(stretch) }

// Opens a closed stretch, or closes an open one.
pub fn Streets.toggle(edit self, stretch: Stretch) {
  require @covers(stretch)
  claim every other: Stretch {
    @open.has(other) == ((old @open).has(other) != (other == stretch))
  }

  if @open.has(stretch) { _ = @open.swap_remove(stretch) } else { @open.add(stretch) }
}

// Every stretch of the grid, open or closed, in reading order.
pub fn Streets.stretches(self) -> List<Stretch> {
  claim every stretch: Stretch { result.has(stretch) == @covers(stretch) }
  claim result.all_distinct(stretch => stretch)

  var all = List<Stretch>()
  for row in 0..@rows {
    for column in 0..@columns {
      invariant every stretch: Stretch {
        all.has(stretch)
          == (@covers(stretch)
            and (stretch.first.row < row
              or (stretch.first.row == row and stretch.first.column < column)))
      }

      first = Junction { column, row }
      if column + 1 < @columns {
        all.push(Stretch { first, second: Junction { column: column + 1, row } })
      }

      if row + 1 < @rows {
        all.push(Stretch { first, second: Junction { column, row: row + 1 } })
      }
    }
  }

  all
}

// The lane that this move leads into, if it's open.
pub fn Streets.after(self, lane: Lane, move: Move) -> Lane? {
  claim if result is some(next) and @is_open(lane.stretch()) { @allows(lane, next) }
  claim every next: Lane {
    (result == next) == (is_move(lane, move, next) and @open.has(next.stretch()))
  }

  next = try lane.after(move)
  if @is_open(next.stretch()) { next } else { none }
}

// What the van can do at the end of this lane.
pub fn Streets.moves(self, lane: Lane) -> List<Move> {
  claim every move: Move { result.has(move) == @can_make(lane, move) }

  Move.all.filter(move => @after(lane, move) is not none)
}

pub proof fn route_connects(streets: Streets, journey: Journey, first: Lane, last: Lane) {
  require streets.is_route_between(journey.lanes, first, last)
  claim streets.connects(first, last)
}

// One route can be driven after another, with no turn between them.
pub proof fn connections_join(streets: Streets, a: Lane, b: Lane, c: Lane) {
  require streets.connects(a, b), streets.connects(b, c)
  claim streets.connects(a, c)

  prove every first: Journey {
    every second: Journey {
      if streets.is_route_between(first.lanes, a, b)
          and streets.is_route_between(second.lanes, b, c) {
        streets.connects(a, c)
      }
    }
  } by {
    route_connects(streets, Journey { lanes: first.lanes + second.lanes[1..] }, a, c)
  }
}

// Opening more stretches, in whatever order, takes no route away.
pub proof fn more_streets_connect(a: Streets, b: Streets, first: Lane, last: Lane) {
  require every stretch in a.open { b.open.has(stretch) }
  claim if a.connects(first, last) { b.connects(first, last) }
}
