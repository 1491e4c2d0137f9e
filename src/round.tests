import ./sketch { hamlet, lane, route, stretch }

expect delivery_round(hamlet()) is none

test "a round calls at the nearest door first, and may pass the depot on its way" {
  repaired = hamlet().changed([stretch("B2 C2")])
  town = Town { ..repaired, doors: [lane("C1 C2"), lane("B1 B2")] }
  expect delivery_round(town) == route("A1 B1 B2 A2 A1 B1 C1 C2 B2 A2 A1 B1")
}
