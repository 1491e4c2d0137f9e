// The numbered towns. Each is made by laying out a maze that works, damaging it, and putting the
// doors where only a real repair brings them back.
import random { Rng }
import ./grid { Lane, Stretch }
import ./layout { cut_off_junctions, lay_out }
import ./puzzle { Allowance, Puzzle }
import ./streets { Extent }
import ./survey { Survey }
import ./town { Town }

pub type TownNumber = Int where it >= 1

// A town is thrown away if openings that are chosen at random repair it more often than this.
const max_lucky_percent = 20

table Level | columns: Extent | rows: Extent | doors: Size | openings: Size | closures: Size {
  hamlet    | 4               | 4            | 3           | 1              | 1
  village   | 5               | 4            | 4           | 2              | 1
  borough   | 6               | 5            | 6           | 3              | 2
  city      | 8               | 5            | 8           | 4              | 2
}

table level_of(number: TownNumber) -> Level {
  1..=2 => :hamlet
  3..=5 => :village
  6..=9 => :borough
  else  => :city
}

// The same number always gives the same town.
pub fn generate(number: TownNumber) -> Puzzle {
  var rng = random.new(number)
  loop {
    if attempt(edit rng, level_of(number)) is some(puzzle) { return puzzle }
  }
}

fn attempt(edit rng: Rng, level: Level) -> Puzzle? {
  sound = lay_out(edit rng, level.columns, level.rows)
  survey = Survey(sound)
  if not survey.is_trap_free() { return none }

  var sites = survey.served_lanes().filter(lane => lane.stretch() != sound.depot.stretch())
  rng.shuffle(edit sites)
  lures = try choose_lures(edit rng, sound, level.closures)
  gaps = try choose_gaps(sound.changed(lures), sites, level.openings)

  broken = sound.changed(lures + gaps)
  if Survey(broken).is_trap_free() { return none }

  town = Town { ..broken, doors: try place_doors(broken, sites, level) }
  if is_easily_guessed(edit rng, town, level.openings) { return none }
  Puzzle.checked(
    town,
    Allowance { openings: level.openings, closures: level.closures },
    lures + gaps,
  )
}

// Closed stretches, each of which would lead the van into a trap if it were open.
fn choose_lures(edit rng: Rng, sound: Town, count: Size) -> List<Stretch>? {
  lures = sound.closed_stretches().filter(lure => not Survey(sound.changed([lure])).is_trap_free())
  if lures.size < count { none } else { rng.sample(lures, count) }
}

// Stretches to close, each of which makes the sites take one more opening to win back. The town
// stays in one piece, so that only the turns are to blame, and the van keeps some way home.
fn choose_gaps(town: Town, sites: [Lane], count: Size) -> List<Stretch>? {
  var gaps = List<Stretch>()
  for gap in Set.of(sites.map(site => site.stretch())) {
    proposed = [gap] + gaps
    damaged = town.changed(proposed)
    if cut_off_junctions(damaged) > 0 or Survey(damaged).served_lanes() == [town.depot] { continue }

    // The gaps come first, since reopening all but one of them is the likeliest shortcut.
    trial = Town { ..damaged, doors: on_open_streets(damaged, sites) }
    shortcuts = combinations(proposed + town.closed_stretches(), gaps.size)
    if shortcuts.any(openings => repairs(trial, openings)) { continue }

    gaps.push(gap)
    if gaps.size == count { return gaps }
  }

  none
}

// Spreads doors among the sites, so that the town can't be repaired with an opening to spare. Each
// goes where it rules out the most shortcuts. They're returned in reading order.
fn place_doors(broken: Town, sites: [Lane], level: Level) -> List<Lane>? {
  var shortcuts = combinations(broken.closed_stretches(), level.openings - 1)
    .map(openings => Set.of(Survey(broken.changed(openings)).served_lanes()))
  var vacant = on_open_streets(broken, sites), doors = List<Lane>()
  for _ in 0..level.doors {
    door = try vacant.min_by(site => shortcuts.count(served => served.has(site)))
    doors.push(door)
    shortcuts.retain(served => served.has(door))
    vacant.retain(site => site != door and site.from != door.to and site.to != door.from)
  }

  if not shortcuts.is_empty() { return none }
  doors.sorted_by(door => (door.from.row + door.to.row, door.from.column + door.to.column))
}

fn is_easily_guessed(edit rng: Rng, town: Town, openings: Size) -> Bool {
  closed = town.closed_stretches()
  var lucky = 0
  for _ in 0..100 {
    if repairs(town, rng.sample(closed, openings)) { lucky += 1 }
  }

  lucky > max_lucky_percent
}

fn repairs(town: Town, openings: [Stretch]) -> Bool {
  Survey(town.changed(openings)).serves_every_door()
}

fn on_open_streets(town: Town, lanes: [Lane]) -> List<Lane> {
  lanes.filter(lane => town.streets.is_open(lane.stretch()))
}

fn combinations(stretches: [Stretch], count: Int) -> List<List<Stretch>> {
  if count == 0 { return [[]] }

  var all = List<List<Stretch>>()
  for index, last in stretches {
    for others in combinations(stretches[..index], count - 1) { all.push(others + [last]) }
  }

  all
}
