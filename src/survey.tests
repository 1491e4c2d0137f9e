import random
import ./sketch { lane, route, stretch, toy_town }
import ./streets { Streets }

test "a door isn't served if the van can't get home from it" {
  survey = Survey(toy_town())
  expect survey.can_reach(lane("C1 C2")) and not survey.serves(lane("C1 C2"))
  expect not survey.serves_every_door()
  expect Survey(toy_town().changed([stretch("B2 C2")])).serves_every_door()
}

test "a door isn't served by passing it on the left" {
  survey = Survey(toy_town())
  expect survey.serves(lane("B2 A2")) and not survey.serves(lane("A2 B2"))
}

test "a dead end is a trap only if the van can get into it" {
  survey = Survey(toy_town())
  expect survey.trapped_lanes() == route("B1 C1 C2 C3")
  expect survey.traps() == [Trap { from: lane("A1 B1"), move: :straight, into: lane("B1 C1") }]
  expect Survey(toy_town().changed([stretch("B2 C2"), stretch("C2 C3")])).traps().is_empty()
}

// With rows counted downward, a left turn has a negative cross product.
fn model_allows(a: Lane, b: Lane) -> Bool {
  cross = (a.to.column - a.from.column) * (b.to.row - b.from.row)
    - (a.to.row - a.from.row) * (b.to.column - b.from.column)
  a.to == b.from and b.to != a.from and cross >= 0
}

test "agrees with a table of which lanes lead to which" (seed: u32) {
  var rng = random.new(seed), streets = Streets(4, 4), lanes = List<Lane>()
  for part in rng.sample(streets.stretches(), 19) {
    streets.toggle(part)
    lanes.extend(part.lanes())
  }

  var leads = lanes.map(a => lanes.map(b => a == b or model_allows(a, b)))
  for via in 0..lanes.size {
    for a in 0..lanes.size {
      for b in 0..lanes.size {
        if leads[a][via] and leads[via][b] { leads[a][b] = true }
      }
    }
  }

  survey = Survey(Town { streets, depot: lanes[0], doors: [] })
  (trapped, traps) = (survey.trapped_lanes(), survey.traps())
  for a, from in lanes {
    is_served = leads[0][a] and leads[a][0]
    expect survey.serves(from) == is_served
    expect trapped.has(from) == (leads[0][a] and not leads[a][0])
    for b, into in lanes {
      is_trap = is_served and model_allows(from, into) and not leads[b][0]
      expect traps.any(trap => trap.from == from and trap.into == into) == is_trap
    }
  }
}
