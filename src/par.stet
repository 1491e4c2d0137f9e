// Finds a puzzle's par, and every repair that meets it.
import ./finish { finishes, nearest_of }
import ./grid { Stretch }
import ./puzzle { Puzzle }
import ./round { round_length }
import ./survey { Survey }
import ./town { Town }

// The length of the shortest round of any perfect repair, and the repairs that have such a round.
pub type Par { pub readonly puzzle: Puzzle, pub readonly length: Size, repairs: List<Town> }

// Every perfect repair is a finish of some openings that make the town work.
pub fn Par.new(puzzle: Puzzle) -> Par {
  var length = round_length(puzzle.repaired), repairs = List<Town>()
  start = puzzle.town
  for opened in working_openings(start, start.closed_stretches(), puzzle.allowance.openings) {
    // No closure makes a round shorter.
    if round_length(opened) > length { continue }

    for repair in finishes(puzzle, opened) {
      its_length = round_length(repair)
      if its_length < length { (length, repairs) = (its_length, []) }
      if its_length == length { repairs.push(repair) }
    }
  }

  Par { puzzle, length, repairs }
}

// The repairs at par that take the fewest changes from this town.
pub fn Par.nearest_repairs(self, town: Town) -> List<Town> { nearest_of(town, @repairs) }

// The towns that work, of all those made by opening at most `room` of these closed stretches.
fn working_openings(town: Town, closed: [Stretch], room: Size) -> List<Town> {
  var found: List<Town> = if Survey(town).serves_every_door() { [town] } else { [] }
  if room == 0 { return found }

  for index, stretch in closed {
    var opened = town
    opened.streets.toggle(stretch)
    found += working_openings(opened, closed[..index], room - 1)
  }

  found
}
