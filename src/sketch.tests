// Lets a test write lanes, routes and streets by the names of their junctions.
import ./grid { Junction, Lane, Stretch }
import ./streets { Extent, Streets }

// Reads "A1 B1 B2" as the lanes from A1 to B1 and from B1 to B2.
pub fn route(names: Str) -> List<Lane> {
  junctions = names.words().map(name => Junction.parse(name) else panic("not a junction"))
  List.filled_by(junctions.size - 1, i => {
    Lane.between(junctions[i], junctions[i + 1]) else panic("not neighbors")
  })
}

pub fn lane(names: Str) -> Lane { route(names)[0] }

pub fn stretch(names: Str) -> Stretch { lane(names).stretch() }

// Opens the stretches along each of the comma-separated roads.
pub fn streets_of(columns: Extent, rows: Extent, roads: Str) -> Streets {
  var built = Streets(columns, rows)
  for road in roads.split(',') {
    for part in route(road) { built.toggle(part.stretch()) }
  }

  built
}
