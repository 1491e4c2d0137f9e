import ./puzzle { cost }
import ./sketch { toy_puzzle }
import ./towns

// Adds the perfect repairs that change any of these stretches, skipping nothing that's allowed.
fn try_everything(puzzle: Puzzle, town: Town, stretches: [Stretch], edit found: List<Town>) {
  if not puzzle.allowance.covers(cost(puzzle.town, town)) { return }
  if Survey(town).is_perfect() { found.push(town) }
  for index, part in stretches {
    try_everything(puzzle, town.changed([part]), stretches[..index], edit found)
  }
}

fn expect_true_par(puzzle: Puzzle) {
  var perfect = List<Town>()
  try_everything(puzzle, puzzle.town, puzzle.town.streets.stretches(), edit perfect)

  repairs = Repairs(puzzle)
  expect repairs.perfect.size == perfect.size and perfect.all(town => repairs.perfect.has(town))
  expect perfect.map(town => round_length(town)).min() == repairs.par
  best = perfect.filter(town => round_length(town) == repairs.par)
  expect repairs.at_par.size == best.size and best.all(town => repairs.at_par.has(town))
}

test "par and its repairs are those that trying every repair finds" {
  expect_true_par(towns.generate(each(1, 2, 3, 4, 5)))
}

test "a repair at par may have needless openings and closures" {
  expect_true_par(toy_puzzle(openings: each(1, 2, 4), closures: each(1, 2, 8)))
}
