import ./sketch { lane, route }

test "four right turns go clockwise around a block" {
  block = route("B2 C2 C3 B3 B2 C2")
  expect block.map(side => side.heading()) == [:east, :south, :west, :north, :east]
  for i in 1..block.size {
    expect block[i - 1].after(:right) == block[i]
    expect block[i].before(:right) == block[i - 1]
  }
}

test "going straight keeps the heading, as far as the edge" {
  expect lane("C1 B1").after(:straight) == lane("B1 A1")
  expect lane("B1 A1").after(each(Move.all)) is none
}

test "both lanes of a stretch give it the same name" {
  expect lane(each("B2 B3", "B3 B2")).stretch().name() == "B2-B3"
}

test "a junction's name reads back, in either case" (junction: Junction) {
  expect Junction.parse(junction.name()) == junction
  expect Junction.parse(junction.name().lower_ascii()) == junction
}

test "other words aren't junctions" {
  word = each("", "A", "7", "A0", "A27", "A-1", "AA1", "é1", "A99999999999999999999")
  expect Junction.parse(word) is none
}
