// The player's changes to a puzzle's town.
import ./grid { Stretch }
import ./puzzle { Allowance, Puzzle, cost, is_within }
import ./town { Town }

pub type Roadworks { pub readonly puzzle: Puzzle, pub readonly town: Town, history: List<Town> }
  claim is_within(@puzzle.allowance, @puzzle.town, @town)
  claim every earlier in @history { is_within(@puzzle.allowance, @puzzle.town, earlier) }

pub type Work = open | close

pub data Change { work: Work, stretch: Stretch }

pub type Refusal = outside_town | already_so | depot_street | over_allowance

pub fn Roadworks.new(puzzle: Puzzle) -> Roadworks {
  Roadworks { puzzle, town: puzzle.town, history: [] }
}

// Makes the change, or says why not. Putting a stretch back as it was refunds that change.
pub fn Roadworks.apply(edit self, change: Change) {
  claim if fails { identical(self, old self) }
  claim if succeeds {
    @town.streets.is_open(change.stretch) == (change.work is :open)
  }

  claim every other: Stretch {
    other == change.stretch or @town.streets.is_open(other) == (old @town).streets.is_open(other)
  }

  stretch = change.stretch
  if not @town.streets.covers(stretch) { fail Refusal.outside_town }
  if @town.streets.is_open(stretch) == (change.work is :open) { fail Refusal.already_so }
  if stretch == @town.depot.stretch() { fail Refusal.depot_street }

  var changed = @town
  changed.streets.toggle(stretch)
  if not @puzzle.allowance.covers(cost(@puzzle.town, changed)) { fail Refusal.over_allowance }
  @history.push(replace(edit @town, changed))
}

// Returns false if there's nothing to undo.
pub fn Roadworks.undo(edit self) -> Bool {
  @town = @history.pop() else return false
  true
}

pub fn Roadworks.used(self) -> Allowance { cost(@puzzle.town, @town) }

// The stretches that aren't as the player found them.
pub fn Roadworks.changed_stretches(self) -> List<Stretch> { differences(@town, @puzzle.town) }

// The next step toward the puzzle's own repair. The player's other changes are put back first, to
// free the allowance, and openings come before closures.
pub fn Roadworks.next_step(self) -> Change? {
  own = @changed_stretches()
  stretch = try differences(@town, @puzzle.repaired)
    .min_by(part => (not own.has(part), @town.streets.is_open(part)))
  Change { work: if @town.streets.is_open(stretch) { :close } else { :open }, stretch }
}

fn differences(a: Town, b: Town) -> List<Stretch> {
  a.streets.stretches().filter(stretch => a.streets.is_open(stretch) != b.streets.is_open(stretch))
}
