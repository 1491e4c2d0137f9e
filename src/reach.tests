import ./sketch { lane, route, streets_of }

test "three right turns make up for a left" {
  loop_road = streets_of(3, 3, "A2 B2 C2 C3 B3 B2 B1")
  detour = route("A2 B2 C2 C3 B3 B2 B1")
  expect Reach(loop_road, lane("A2 B2"), :outbound).route(lane("B2 B1")) == detour
  expect Reach(loop_road, lane("B2 B1"), :inbound).route(lane("A2 B2")) == detour
}

test "the van can't turn around in a dead end" {
  road = streets_of(3, 1, "A1 B1 C1")
  expect Reach(road, lane("A1 B1"), :outbound).lanes() == route("A1 B1 C1")
  expect Reach(road, lane("A1 B1"), :inbound).lanes() == route("A1 B1")
}

test "a route takes the shorter of two ways" {
  ladder = streets_of(3, 2, "A1 B1 C1 C2 B2 A2, B1 B2")
  expect Reach(ladder, lane("A1 B1"), :outbound).route(lane("B2 A2")) == route("A1 B1 B2 A2")
}
