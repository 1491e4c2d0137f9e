// A game in progress. Each command is answered with the lines to print, which report.stet words.
part game_rules

import ./command { Command }
import ./drive { TestDrive }
import ./finish { has_finish }
import ./grid { Lane, Move, Stretch, is_move }
import ./hints
import ./map { Marks }
import ./puzzle { Puzzle }
import ./repairs { Repairs }
import ./report { tells_of_any_cut, tells_where_it_waits }
import ./roadworks { Change, Roadworks }
import ./round { round_length }
import ./score { Scorecard }
import ./survey { Survey }
import ./town { differs }
import ./towns { TownNumber }

pub type Game {
  number: TownNumber,
  repairs: Repairs,
  works: Roadworks,
  trip: TestDrive,
  score: Scorecard,
}
  // A test drive is always on the streets as they now stand.
  claim identical(@trip.town, @works.town)
  claim identical(@repairs.puzzle, @works.puzzle)

pub fn Game.new(number: TownNumber) -> Game {
  Game.of_puzzle(number, towns.generate(number), Scorecard())
}

fn Game.of_puzzle(number: TownNumber, puzzle: Puzzle, take score: Scorecard) -> Game {
  Game {
    number,
    repairs: Repairs(puzzle),
    works: Roadworks(puzzle),
    trip: TestDrive(puzzle.town),
    score,
  }
}

// The rules that these claims name are in game_rules.stet.
pub fn Game.play(edit self, order: Command) -> List<Text> {
  claim @changes_streets_as_told(old self, order)
  claim @drives_as_told(old self, order)
  claim @keeps_the_drive(old self, order)
  claim @tells_of_the_drive(old self, order, result)
  claim @keeps_the_score(old self, order)

  // Every map is drawn by the one function that's held to putting the van in the right place.
  claim never uses map.draw except [Game.draw]

  match order {
    :change(change) => @change(change)
    :undo => @undo()
    :restart => @restart()
    :map => @overview()
    :check => @check()
    :traps => @traps()
    :drive(moves) => @start_drive(moves)
    :steer(moves) => @steer(moves)
    :hint => [@hint()]
    :hint_par => [@par_hint()]
    :score => @score.lines()
    :next_town => @move_on()
    :town(number) => @move_to(number)
    :help => [command.help]
    :quit => [report.goodbye]
  }
}

// `cut_at` is given by a change or an undo that has just cut the test drive back.
pub fn Game.overview(self, cut_at: Stretch? = none) -> List<Text> {
  claim tells_where_it_waits(result, @trip) and tells_of_any_cut(result, @trip, cut_at)

  lines = report.overview(@number, @draw(arrows: []), @works, @repairs)
  report.with_drive(lines, @trip, cut_at)
}

fn Game.draw(self, arrows: [Lane]) -> List<Text> {
  // The van is drawn where `steer` goes on from.
  claim before map.draw(_, marks) { marks.van == @trip.van() }

  map.draw(@works.town, Marks { van: @trip.van(), changes: @works.changed_stretches(), arrows })
}

fn Game.check(self) -> List<Text> {
  survey = Survey(@works.town)
  [report.door_table(survey)] + report.verdict(@repairs, survey)
}

fn Game.traps(self) -> List<Text> {
  claim tells_where_it_waits(result, @trip) and tells_of_any_cut(result, @trip, none)

  survey = Survey(@works.town)
  report.with_drive(@draw(arrows: survey.trapped_lanes()) + report.traps(survey), @trip)
}

fn Game.start_drive(edit self, moves: [Move]) -> List<Text> {
  claim identical(@works, old @works)
  claim obeys(@trip, 1, moves)

  @trip = TestDrive(@works.town)
  @steer(moves)
}

// Drives on as far as the first move that's blocked.
fn Game.steer(edit self, moves: [Move]) -> List<Text> {
  claim identical(@works, old @works)
  claim (old @trip).route.is_prefix_of(@trip.route)
  claim obeys(@trip, (old @trip).route.size, moves)

  spec start = @trip.route.size
  var problem = List<Text>()
  for index, move in moves {
    invariant (old @trip).route.is_prefix_of(@trip.route) and @trip.route.size == start + index

    if not @trip.steer(move) {
      problem.push(report.blocked(move, number: index + 1))
      break
    }
  }

  @draw(arrows: @trip.route) + report.progress(@trip) + problem
}

fn Game.hint(edit self) -> Text {
  claim result.starts_with("There's nothing left") == @works.town.is_perfect()
  claim result.starts_with("Your openings will do")
    == (has_finish(@works.puzzle, @works.town) and not @works.town.is_perfect())

  step = hints.step_to_perfect(@works, @repairs) else return report.nothing_to_mend
  @score.note_hint(@number)
  report.hint(@works, step)
}

fn Game.par_hint(edit self) -> Text {
  claim (result == "You're at par already.") == @repairs.is_at_par(@works.town)

  step = hints.step_to_par(@works, @repairs) else return report.already_at_par
  @score.note_hint(@number)
  report.hint(@works, step)
}

fn Game.change(edit self, change: Change) -> List<Text> {
  @works.apply(change) catch reason { return [report.refusal(change, reason)] }
  cut_at = @trip.adapt_to(@works.town)
  @record_result()
  @overview(cut_at)
}

// Only a change can reach a new result, since an undo goes back to one that was reached before.
fn Game.record_result(edit self) {
  claim @is_credited() and @score.is_no_worse_than(old @score)

  // No stars are given but those that this town has earned.
  claim every number, kept in @score.best {
    (old @score).best.get(number) == kept
      or (number == @number and @works.town.works() and kept.stars == @stars())
  }

  survey = Survey(@works.town)
  if not survey.serves_every_door() { return }

  round = round_length(@works.town)
  stars = if not survey.is_trap_free() { 1 } else if round > @repairs.par { 2 } else { 3 }
  @score.record(@number, stars, round, @repairs.par)
}

fn Game.undo(edit self) -> List<Text> {
  if not @works.undo() { return [report.nothing_to_undo] }
  cut_at = @trip.adapt_to(@works.town)
  @overview(cut_at)
}

fn Game.restart(edit self) -> List<Text> {
  @works = Roadworks(@repairs.puzzle)
  @trip = TestDrive(@works.town)
  @overview()
}

fn Game.move_on(edit self) -> List<Text> {
  if @number == Int.max_value() { return [report.last_town] }
  @move_to(@number + 1)
}

fn Game.move_to(edit self, number: TownNumber) -> List<Text> {
  self = Game.of_puzzle(number, towns.generate(number), copy @score)
  @overview()
}
