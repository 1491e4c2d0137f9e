import ./sketch { stretch, toy_town }

const one_of_each = Allowance { openings: 1, closures: 1 }

test "a puzzle needs a repair that serves every door, leaves no trap and fits the allowance" {
  (opening, closure) = (stretch("B2 C2"), stretch("C2 C3"))
  expect Puzzle.checked(toy_town(), one_of_each, [opening, closure]) is not none
  expect Puzzle.checked(toy_town(), one_of_each, [opening]) is none
  expect Puzzle.checked(toy_town(), one_of_each, [stretch("B1 C1")]) is none

  too_small = each(Allowance { openings: 0, closures: 2 }, Allowance { openings: 2, closures: 0 })
  expect Puzzle.checked(toy_town(), too_small, [opening, closure]) is none
}

test "a town that works already isn't a puzzle" {
  working = toy_town().changed([stretch("B2 C2")])
  expect Puzzle.checked(working, one_of_each, [stretch("C2 C3")]) is none
}

test "two doors can't share a lane" {
  town = toy_town()
  crowded = Town { ..town, doors: town.doors + [town.doors[0]] }
  expect Puzzle.checked(crowded, one_of_each, [stretch("B2 C2"), stretch("C2 C3")]) is none
}
