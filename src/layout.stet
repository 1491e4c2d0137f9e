// Lays out a maze that suits the van, before any damage is done to it.
import random { Rng }
import ./grid { Heading, Junction, Lane, Stretch }
import ./streets { Extent, Streets }
import ./survey { Survey }
import ./town { Town }

// How many times, on average, each stretch is tried the other way.
const tries_per_stretch = 12

// Starts from a full grid, and keeps each random change that doesn't make it much duller. The
// town has no doors yet.
pub fn lay_out(edit rng: Rng, columns: Extent, rows: Extent) -> Town {
  require columns >= 3 and rows >= 3

  streets = Streets(columns, rows)
  stretches = streets.stretches()
  var town =
    Town { streets, depot: inner_lane(edit rng, columns, rows), doors: [] }.changed(stretches)
  var score = interest(town)
  for _ in 0..stretches.size * tries_per_stretch {
    candidate = town.changed([stretches[rng.below(stretches.size)]])
    new_score = interest(candidate)
    if new_score + rng.below(4) >= score { (town, score) = (candidate, new_score) }
  }

  town
}

// A lane that leaves a junction away from the edge, since half of the edge's lanes are never
// served.
fn inner_lane(edit rng: Rng, columns: Extent, rows: Extent) -> Lane {
  from = Junction { column: 1 + rng.below(columns - 2), row: 1 + rng.below(rows - 2) }
  Lane.leaving(from, Heading.all[rng.below(4)]) else panic("an inner junction has four lanes")
}

// A good maze joins every junction with few streets, and has no traps. The van can use many of its
// stretches in only one direction, so its round winds and is easily broken. The weights were chosen
// by looking at the results.
fn interest(town: Town) -> Int {
  survey = Survey(town)
  one_way = survey.served_lanes().count(lane => not survey.serves(lane.opposite()))
  trapped = survey.trapped_lanes().size
  3 * (one_way - town.streets.open.size) - 10 * (cut_off_junctions(town) + trapped)
}

// How many junctions even an ordinary van couldn't get to from the depot.
pub fn cut_off_junctions(town: Town) -> Int {
  var joined = Set.of([town.depot.from]), explored = 0
  while explored < joined.size {
    junction = joined.key_at(explored)
    for heading in Heading.all {
      if Lane.leaving(junction, heading) is some(lane) and town.streets.is_open(lane.stretch()) {
        joined.add(lane.to)
      }
    }

    explored += 1
  }

  town.streets.columns * town.streets.rows - joined.size
}
