import ./sketch { route, streets_of, stretch, toy_town }

test "a map shows the streets, the buildings, the van, the changes and the arrows" {
  changes: List<Stretch> = [stretch("B2 C2"), stretch("C2 C3")]
  town = toy_town().changed(changes)
  marks = Marks { van: town.depot, changes, arrows: route("B1 C1 C2 B2") + route("A3 A2") }
  expect draw(town, marks) == [
    "    A       B       C",
    " 1  ┌─────►─┬─────>─┐",
    "    │  [@]  │       │",
    "    │       │    [2]│",
    "    │  [1]  │       v",
    " 2  ├───────┴═<═════┘",
    "    ^",
    "    │       ·       ×",
    "    │",
    " 3  ╵  · ·  ·  · ·  ·",
    "",
  ]
}

test "each side of each stretch has room for a building of its own" {
  inside = route("A1 B1 B2 A2 A1")
  town = Town {
    streets: streets_of(2, 2, "A1 B1 B2 A2 A1"),
    depot: inside[0],
    doors: inside[1..] + inside.map(lane => lane.opposite()),
  }

  expect draw(town, Marks { van: town.depot }) == [
    "    A  [4]  B",
    " 1  ┌─────►─┐",
    "    │  [@]  │",
    " [7]│[3] [1]│[5]",
    "    │  [2]  │",
    " 2  └───────┘",
    "       [6]",
  ]
}
