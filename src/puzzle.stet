// A town to repair. No Puzzle can exist without a repair that fits its allowance.
part proofs/puzzle

import ./grid { Stretch }
import ./survey { Survey }
import ./town { Town }

// A number of changes of each kind.
pub data Allowance { openings: Size, closures: Size }

pub type Puzzle {
  pub readonly town: Town,
  pub readonly allowance: Allowance,
  pub readonly repaired: Town,
}
  claim @town.streets.is_open(@town.depot.stretch())
  claim not @town.works()
  // Directions call at one door on each lane, so a second one there would be left out.
  claim every index, door in @town.doors { @town.door_number(door) == index + 1 }
  claim @repaired.is_perfect()
  claim is_within(@allowance, @town, @repaired)

// How many stretches are in the first set and not in the second.
pub spec fn only_in(these: Set<Stretch>, others: Set<Stretch>) -> Int {
  these.count(stretch => not others.has(stretch))
}

// Whether the player may turn one town into the other. Only the net difference counts, and the
// stretch that the van is parked on has to be open.
pub spec fn is_within(allowance: Allowance, start: Town, changed: Town) -> Bool {
  (before, after) = (start.streets, changed.streets)
  only_in(after.open, before.open) <= allowance.openings
    and only_in(before.open, after.open) <= allowance.closures
    and after.open.has(start.depot.stretch())
    and (after.columns, after.rows) == (before.columns, before.rows)
    and (changed.depot, changed.doors) == (start.depot, start.doors)
}

pub spec fn is_perfect_repair(puzzle: Puzzle, town: Town) -> Bool {
  town.is_perfect() and is_within(puzzle.allowance, puzzle.town, town)
}

// Whether no opening can be spared in making the town work. Numbered towns are made that way.
pub spec fn Puzzle.takes_every_opening(self) -> Bool {
  every town: Town {
    if town.works() and is_within(@allowance, @town, town) {
      only_in(town.streets.open, @town.streets.open) == @allowance.openings
    }
  }
}

pub fn Allowance.covers(self, used: Allowance) -> Bool {
  used.openings <= @openings and used.closures <= @closures
}

// How much of an allowance it takes to turn one town into the other.
pub fn cost(start: Town, changed: Town) -> Allowance {
  claim result.openings == only_in(changed.streets.open, start.streets.open)
  claim result.closures == only_in(start.streets.open, changed.streets.open)

  Allowance {
    openings: changed.streets.open.count(stretch => not start.streets.is_open(stretch)),
    closures: start.streets.open.count(stretch => not changed.streets.is_open(stretch)),
  }
}

// Returns none unless the town needs repair, and these changes are a perfect one. Each door also
// needs a lane of its own.
pub fn Puzzle.checked(town: Town, allowance: Allowance, changes: [Stretch]) -> Puzzle? {
  claim if result is some(puzzle) {
    identical(puzzle.town, town) and puzzle.allowance == allowance
  }

  for index, door in town.doors {
    if town.door_number(door) != index + 1 { return none }
  }

  repaired = town.changed(changes)
  if not allowance.covers(cost(town, repaired)) { return none }

  parking = town.depot.stretch()
  if not (town.streets.is_open(parking) and repaired.streets.is_open(parking)) { return none }
  if Survey(town).serves_every_door() { return none }
  if not Survey(repaired).is_perfect() { return none }
  Puzzle { town, allowance, repaired }
}
