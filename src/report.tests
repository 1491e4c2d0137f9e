import ./sketch { lane, streets_of, stretch, toy_puzzle, toy_town }
import ./town { Town }

fn toy_repairs() -> Repairs { Repairs(toy_puzzle()) }

test "the round is printed only when every door is served" {
  expect verdict(toy_repairs(), Survey(toy_town())) == ["Not served: door 2."]

  working = verdict(toy_repairs(), Survey(toy_town().changed([stretch("B2 C2")])))
  expect working[0] == "Every door is served. The town works! The round is 6 stretches long:"
  expect working[working.size - 2].ends_with("go east to the depot.")
  expect working[working.size - 1].starts_with("A careless driver")
}

test "a repair is perfect only if it leaves no trap and serves every door" {
  perfect = verdict(toy_repairs(), Survey(toy_town().changed([stretch("B2 C2"), stretch("C2 C3")])))
  expect perfect[perfect.size - 1].starts_with("A perfect repair")
  expect verdict(toy_repairs(), Survey(toy_town().changed([stretch("B1 C1")])))
    == ["Not served: door 2."]
}

test "each door is checked from both headings" {
  expect door_table(Survey(toy_town())).lines() == [
    "Door  Street  With the door on the right  With it on the left       Served",
    "1     A2-B2   west: there and home        east: cut off both ways   yes",
    "2     C1-C2   south: no way home          north: cut off both ways  NO",
  ]
}

test "a trap is named by its fatal move, and where that ends" {
  expect traps(Survey(toy_town()))[1..]
    == ["  goes straight at B1, coming from A1: it can get stuck at C3, facing south"]
  expect traps(Survey(toy_town().changed([stretch("B1 C1")])))
    == ["No traps: wherever the van can go, it can get home."]
}

test "a loop whose only way out is a left turn is a trap" {
  town = Town { streets: streets_of(3, 2, "A1 B1 C1 C2 B2 B1"), depot: lane("A1 B1"), doors: [] }
  expect traps(Survey(town))[1..] == [
    "  goes straight at B1, coming from A1: it circles forever",
    "  turns right at B1, coming from A1: it can get stuck at B2, facing south",
  ]
}

test "a van that can't leave its own street isn't called safe" {
  expect traps(Survey(toy_town().changed([stretch("B1 C1"), stretch("B1 B2")])))
    == ["The van is stuck at B1 as soon as it leaves the depot."]
}
