// Lets a test write lanes, routes and streets by the names of their junctions.
import ./grid { Junction, Lane, Stretch }
import ./puzzle { Allowance, Puzzle }
import ./streets { Extent, Streets }
import ./town { Town }

// Reads "A1 B1 B2" as the lanes from A1 to B1 and from B1 to B2.
pub fn route(names: Str) -> List<Lane> {
  junctions = names.words().map(name => Junction.parse(name) else panic("not a junction"))
  List.filled_by(junctions.size - 1, i => {
    Lane.between(junctions[i], junctions[i + 1]) else panic("not neighbors")
  })
}

pub fn lane(names: Str) -> Lane { route(names)[0] }

pub fn stretch(names: Str) -> Stretch { lane(names).stretch() }

// Opens the stretches along each of the comma-separated roads.
pub fn streets_of(columns: Extent, rows: Extent, roads: Str) -> Streets {
  var built = Streets(columns, rows)
  for road in roads.split(',') {
    for part in route(road) { built.toggle(part.stretch()) }
  }

  built
}

// This is smaller than any numbered town, so that its answers can be worked out by hand.
//
// The van circles the first block. Door 1 is on its way, and door 2 is down a dead end. Opening
// B2-C2 serves both, and then closing C2-C3 leaves no trap.
//
//   A1 -- B1 -- C1
//   |  @  |     |
//   |  1  |   2 |
//   A2 -- B2    C2
//   |           |
//   A3    B3    C3
pub fn toy_town() -> Town {
  Town {
    streets: streets_of(3, 3, "A1 B1 B2 A2 A1, B1 C1 C2 C3, A2 A3"),
    depot: lane("A1 B1"),
    doors: [lane("B2 A2"), lane("C1 C2")],
  }
}

pub fn toy_puzzle(openings: Size = 1, closures: Size = 1) -> Puzzle {
  repair = [stretch("B2 C2"), stretch("C2 C3")]
  Puzzle.checked(toy_town(), Allowance { openings, closures }, repair) else panic("not a repair")
}
