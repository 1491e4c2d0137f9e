import ./streets { Streets }

test "combinations leaves none out, and repeats none" {
  chosen = combinations(Streets(3, 2).stretches(), 3)
  expect chosen.size == 35 and chosen.all(three => Set.of(three).size == 3)
  expect Set.of(chosen.map(three => three.map(part => part.name()).sorted())).size == 35
}

test "a number always gives the same town" {
  expect generate(3).town == generate(3).town
  expect generate(3).town != generate(4).town
}

test "a town of each level is found, and takes every opening that it allows" {
  set_time_limit(120s)
  number: TownNumber = each(1, 2, 3, 5, 6, 9, 10, Int.max_value())
  puzzle = generate(number)
  town = puzzle.town
  expect Set.of(town.doors).size == level_of(number).doors and not town.doors.has(town.depot)
  expect on_open_streets(town, town.doors) == town.doors and cut_off_junctions(town) == 0
  expect not Survey(town).is_trap_free()

  shortcuts = combinations(town.closed_stretches(), puzzle.allowance.openings - 1)
  expect not shortcuts.any(openings => repairs(town, openings))
}
