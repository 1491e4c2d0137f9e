import ./sketch { lane, streets_of, stretch }

expect Streets(2, 2).stretches().map(part => part.name()) == ["A1-B1", "A1-A2", "B1-B2", "A2-B2"]

test "a bend can be taken only in the direction that makes it a right turn" {
  bend = streets_of(3, 3, "A2 B2 B3")
  expect bend.after(lane("A2 B2"), :right) == lane("B2 B3")
  expect bend.after(lane("B3 B2"), each(Move.all)) is none
}

test "a stretch opens and closes in both directions at once" {
  var road = streets_of(4, 1, "A1 B1, C1 D1")
  road.toggle(stretch("B1 C1"))
  expect road.after(lane("A1 B1"), :straight) == lane("B1 C1")
  expect road.after(lane("D1 C1"), :straight) == lane("C1 B1")

  road.toggle(stretch("C1 B1"))
  expect road.after(lane(each("A1 B1", "D1 C1")), :straight) is none
}
