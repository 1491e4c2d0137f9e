test "more stars are better, and then a shorter round" {
  (stars, round, expected) = each(
    (1, 10, "2 stars, round 20, par 16."),
    (2, 22, "2 stars, round 20, par 16."),
    (2, 20, "2 stars, round 20, par 16."),
    (2, 18, "2 stars, round 18, par 16, with hints."),
    (3, 16, "3 stars, round 16, par 16, with hints."),
  )
  var card = Scorecard()
  card.record(7, stars: 2, round: 20, par: 16)
  card.note_hint(7)
  card.record(7, stars, round, par: 16)
  expect card.lines()[0] == "Town 7: {expected}"
}

test "towns are listed by number, and a hint counts only in its own town" {
  var card = Scorecard()
  card.note_hint(9)
  card.record(10, stars: 3, round: 48, par: 48)
  card.record(2, stars: 1, round: 30, par: 22)
  expect card.lines() == [
    "Town 2: 1 star, round 30, par 22.",
    "Town 10: 3 stars, round 48, par 48.",
    "Total: 4 stars.",
  ]
}
