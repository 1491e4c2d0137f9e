import ./sketch { lane, route, streets_of }

// Whether the search found each of these lanes from the one before it, in that many moves.
fn Reach.followed(self, lanes: [Lane]) -> Bool {
  lanes[0] == @origin and every i in 1..lanes.size {
    @visits.get(lanes[i]) == Visit { distance: i, via: lanes[i - 1] }
  }
}

test "three right turns make up for a left" {
  loop_road = streets_of(3, 3, "A2 B2 C2 C3 B3 B2 B1")
  detour = route("A2 B2 C2 C3 B3 B2 B1")
  expect Reach(loop_road, lane("A2 B2"), :outbound).followed(detour)
  expect Reach(loop_road, lane("B2 B1"), :inbound).followed(detour.reversed())
}

test "the van can't turn around in a dead end" {
  road = streets_of(3, 1, "A1 B1 C1")
  expect Reach(road, lane("A1 B1"), :outbound).lanes() == route("A1 B1 C1")
  expect Reach(road, lane("A1 B1"), :inbound).lanes() == route("A1 B1")
}

test "the search takes the shorter of two ways" {
  ladder = streets_of(3, 2, "A1 B1 C1 C2 B2 A2, B1 B2")
  expect Reach(ladder, lane("A1 B1"), :outbound).followed(route("A1 B1 B2 A2"))
}
