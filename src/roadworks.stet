// The player's changes to a puzzle's town.
import ./grid { Stretch }
import ./puzzle { Allowance, Puzzle, cost, cost_of_opening, is_within, only_in }
import ./town { Town, differences, differs }

pub type Roadworks { pub readonly puzzle: Puzzle, pub readonly town: Town, history: List<Town> }
  claim is_within(@puzzle.allowance, @puzzle.town, @town)
  claim every earlier in @history { is_within(@puzzle.allowance, @puzzle.town, earlier) }

pub type Work = open | close

pub data Change { work: Work, stretch: Stretch }

pub type Refusal = outside_town | already_so | depot_street | over_allowance

pub fn Roadworks.new(puzzle: Puzzle) -> Roadworks {
  claim identical(result.puzzle, puzzle) and identical(result.town, puzzle.town)
  claim result.history.is_empty()

  Roadworks { puzzle, town: puzzle.town, history: [] }
}

// The only reasons to refuse a change. Putting a stretch back never needs any allowance.
pub spec fn Roadworks.objection(self, change: Change) -> Refusal? {
  (start, now, stretch) = (@puzzle.town.streets, @town.streets, change.stretch)
  if stretch.second.column >= now.columns or stretch.second.row >= now.rows { return :outside_town }
  if now.open.has(stretch) == (change.work is :open) { return :already_so }
  if stretch == @town.depot.stretch() { return :depot_street }
  if now.open.has(stretch) != start.open.has(stretch) { return none }

  is_spent = match change.work {
    :open => only_in(now.open, start.open) == @puzzle.allowance.openings
    :close => only_in(start.open, now.open) == @puzzle.allowance.closures
  }

  if is_spent { :over_allowance } else { none }
}

// Makes the change, or says why not. Putting a stretch back as it was refunds that change.
pub fn Roadworks.apply(edit self, change: Change) {
  claim match (old self).objection(change) {
    none => succeeds
    some(:outside_town) => fails Refusal.outside_town
    some(:already_so) => fails Refusal.already_so
    some(:depot_street) => fails Refusal.depot_street
    some(:over_allowance) => fails Refusal.over_allowance
  }

  claim identical(@puzzle, old @puzzle)
  claim if fails { identical(self, old self) }
  claim if succeeds {
    @town.streets.is_open(change.stretch) == (change.work is :open)
      and identical(@history, old @history + [old @town])
  }

  claim every other: Stretch {
    other == change.stretch or @town.streets.is_open(other) == (old @town).streets.is_open(other)
  }

  stretch = change.stretch
  if not @town.streets.covers(stretch) { fail Refusal.outside_town }
  if @town.streets.is_open(stretch) == (change.work is :open) { fail Refusal.already_so }
  if stretch == @town.depot.stretch() { fail Refusal.depot_street }

  var changed = @town
  changed.streets.toggle(stretch)
  proof if change.work is :open {
    cost_of_opening(@puzzle.town.streets.open, @town.streets.open, changed.streets.open, stretch)
  } else {
    cost_of_opening(@puzzle.town.streets.open, changed.streets.open, @town.streets.open, stretch)
  }

  if not @puzzle.allowance.covers(cost(@puzzle.town, changed)) { fail Refusal.over_allowance }
  @history.push(replace(edit @town, changed))
}

// Returns false if there's nothing to undo.
pub fn Roadworks.undo(edit self) -> Bool {
  claim result == ((old @history).size > 0)
  claim identical(@puzzle, old @puzzle)
  claim if result { identical(@history + [@town], old @history) } else { identical(self, old self) }

  @town = @history.pop() else return false
  true
}

pub fn Roadworks.used(self) -> Allowance {
  claim result.openings == only_in(@town.streets.open, @puzzle.town.streets.open)
  claim result.closures == only_in(@puzzle.town.streets.open, @town.streets.open)

  cost(@puzzle.town, @town)
}

// The stretches that aren't as the player found them.
pub fn Roadworks.changed_stretches(self) -> List<Stretch> {
  claim every stretch: Stretch { result.has(stretch) == differs(@town, @puzzle.town, stretch) }

  differences(@town, @puzzle.town)
}
