import ./sketch { hamlet, stretch }

test "the round is printed only when every door is served" {
  expect verdict(Survey(hamlet())) == ["Not served: door 2."]

  working = verdict(Survey(hamlet().changed([stretch("B2 C2")])))
  expect working[0] == "Every door is served. The town works! The round is 6 stretches long:"
  expect working[working.size - 2].ends_with("go east to the depot.")
  expect working[working.size - 1].starts_with("A careless driver")
}

test "a repair is perfect only if it leaves no trap and serves every door" {
  perfect = verdict(Survey(hamlet().changed([stretch("B2 C2"), stretch("C2 C3")])))
  expect perfect[perfect.size - 1].starts_with("A perfect repair")
  expect verdict(Survey(hamlet().changed([stretch("B1 C1")]))) == ["Not served: door 2."]
}

test "each door is checked from both headings" {
  expect door_table(Survey(hamlet())).lines() == [
    "Door  Street  With the door on the right  With it on the left       Served",
    "1     A2-B2   west: there and home        east: cut off both ways   yes",
    "2     C1-C2   south: no way home          north: cut off both ways  NO",
  ]
}
