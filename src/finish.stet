// Finds the ways to make a repair perfect without touching the player's openings.
import ./grid { Stretch }
import ./puzzle { Puzzle, cost }
import ./survey { Survey }
import ./town { Town }

// The finishes that take the fewest changes from the town as it stands.
pub fn nearest_finishes(puzzle: Puzzle, town: Town) -> List<Town> {
  all = finishes(puzzle, town)
  fewest = all.map(goal => change_count(town, goal)).min() else return []
  all.filter(goal => change_count(town, goal) == fewest)
}

fn change_count(town: Town, goal: Town) -> Int {
  needed = cost(town, goal)
  needed.openings + needed.closures
}

// Every perfect repair within the allowance that has just this town's openings. One with a needless
// closure counts too, since the player may have made that closure already.
pub fn finishes(puzzle: Puzzle, town: Town) -> List<Town> {
  closable = puzzle.town.streets.open.keys().filter(stretch => stretch != town.depot.stretch())
  var reopened = town
  for stretch in closable {
    if not reopened.streets.is_open(stretch) { reopened.streets.toggle(stretch) }
  }

  finishes_by_closing(puzzle, reopened, closable)
}

// Tries each set of these open stretches that the allowance has room for.
fn finishes_by_closing(puzzle: Puzzle, town: Town, closable: [Stretch]) -> List<Town> {
  // No closure brings a door back, which rules out most of the sets.
  survey = Survey(town)
  if not survey.serves_every_door() { return [] }

  var found: List<Town> = if survey.is_trap_free() { [town] } else { [] }
  if cost(puzzle.town, town).closures == puzzle.allowance.closures { return found }

  for index, stretch in closable {
    found += finishes_by_closing(puzzle, town.changed([stretch]), closable[..index])
  }

  found
}
