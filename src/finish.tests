import ./repairs { Repairs }
import ./sketch { stretch, toy_puzzle }

// The closures of each finish, once these comma-separated stretches of the toy town are changed.
fn closures_after(changes: Str, allowed: Size) -> List<Text> {
  puzzle = toy_puzzle(closures: allowed)
  town = puzzle.town.changed(changes.split(',').map(names => stretch(names)))
  Repairs(puzzle)
    .finishes(town)
    .map(goal => {
      closed = puzzle.town.streets.open.difference(goal.streets.open)
      closed.map(part => part.name()).sorted().join(" ")
    })
    .sorted()
}

test "a finish keeps the player's openings, and adds none" {
  expect closures_after("B2 C2", allowed: 1) == ["C2-C3"]
  expect closures_after("B2 B3", allowed: 1).is_empty()
  expect closures_after("C2 C3", allowed: 1).is_empty()
}

test "a finish needn't keep the player's closures, even one that cuts off a door" {
  expect closures_after("B2 C2, {each("A2 A3", "A1 A2", "C2 C3")}", allowed: 1) == ["C2-C3"]
}

test "a finish may leave a closure unspent, or spend it where it does no harm" {
  expect closures_after("B2 C2", allowed: 2) == ["A2-A3 C2-C3", "B1-B2 C2-C3", "C2-C3"]
}
