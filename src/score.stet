// The player's best result in each town.
import ./towns { TownNumber }

// One for a town that works, two for a perfect repair, and three at par.
pub type Stars = Int where 1 <= it <= 3

pub data Result { stars: Stars, round: Size, par: Size, is_hinted: Bool }

// `hinted` has the towns in which a hint has named a step.
pub type Scorecard {
  pub readonly best: Map<TownNumber, Result>,
  pub readonly hinted: Set<TownNumber>,
}

pub fn Scorecard.new() -> Scorecard { Scorecard { best: Map(), hinted: Set() } }

// Whether this town's kept result has more stars than these, or as many and no longer a round.
pub spec fn Scorecard.has_reached(self, number: TownNumber, stars: Int, round: Int) -> Bool {
  @best.get(number) is some(kept)
    and (kept.stars > stars or (kept.stars == stars and kept.round <= round))
}

// Each earlier result is still there, with no mark of hints added, unless a better one replaced it.
pub spec fn Scorecard.is_no_worse_than(self, earlier: Scorecard) -> Bool {
  every number: TownNumber {
    if earlier.best.get(number) is some(was) {
      @best.get(number) == was or @has_reached(number, was.stars, was.round - 1)
    }
  }
}

pub fn Scorecard.note_hint(edit self, number: TownNumber) { @hinted.add(number) }

// Only a better result replaces the one kept.
pub fn Scorecard.record(edit self, number: TownNumber, stars: Stars, round: Size, par: Size) {
  claim @is_no_worse_than(old self) and @has_reached(number, stars, round)

  if @best.get(number) is some(kept) and (kept.stars, -kept.round) >= (stars, -round) { return }
  @best[number] = Result { stars, round, par, is_hinted: @hinted.has(number) }
}

pub fn Scorecard.lines(self) -> List<Text> {
  var lines = @best.keys().sorted().map(number => describe(number, @best[number]))
  total = @best.values().sum(kept => Int(kept.stars))
  lines.push("Total: {star_count(total)}.")
  lines
}

fn describe(number: TownNumber, kept: Result) -> Text {
  hints = if kept.is_hinted { ", with hints" } else { "" }
  "Town {number}: {star_count(kept.stars)}, round {kept.round}, par {kept.par}{hints}."
}

fn star_count(stars: Int) -> Text {
  if stars == 1 { "1 star" } else { "{stars} stars" }
}
