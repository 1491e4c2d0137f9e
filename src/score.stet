// The player's best result in each town.
import ./towns { TownNumber }

// One for a town that works, two for a perfect repair, and three at par.
pub type Stars = Int where 1 <= it <= 3

pub data Result { stars: Stars, round: Size, par: Size, is_hinted: Bool }

// `hinted` has the towns in which a hint has named a step.
pub type Scorecard {
  pub readonly best: Map<TownNumber, Result>,
  pub readonly hinted: Set<TownNumber>,
}

pub fn Scorecard.new() -> Scorecard { Scorecard { best: Map(), hinted: Set() } }

pub fn Scorecard.note_hint(edit self, number: TownNumber) { @hinted.add(number) }

// Only a better result replaces the one kept.
pub fn Scorecard.record(edit self, number: TownNumber, stars: Stars, round: Size, par: Size) {
  if @best.get(number) is some(kept) and (kept.stars, -kept.round) >= (stars, -round) { return }
  @best[number] = Result { stars, round, par, is_hinted: @hinted.has(number) }
}

pub fn Scorecard.lines(self) -> List<Text> {
  var lines = @best.keys().sorted().map(number => describe(number, @best[number]))
  total = @best.values().sum(kept => Int(kept.stars))
  lines.push("Total: {star_count(total)}.")
  lines
}

fn describe(number: TownNumber, kept: Result) -> Text {
  hints = if kept.is_hinted { ", with hints" } else { "" }
  "Town {number}: {star_count(kept.stars)}, round {kept.round}, par {kept.par}{hints}."
}

fn star_count(stars: Int) -> Text {
  if stars == 1 { "1 star" } else { "{stars} stars" }
}
