// A game in progress. Each command is answered with the lines to print, which report.stet words.
import ./command { Command }
import ./drive { TestDrive }
import ./finish { has_finish }
import ./grid { Lane, Move, Stretch, is_move }
import ./hints
import ./map { Marks }
import ./repairs { Repairs }
import ./puzzle { Puzzle }
import ./report { tells_of_any_cut, tells_where_it_waits }
import ./roadworks { Change, Roadworks }
import ./round { round_length }
import ./score { Scorecard }
import ./survey { Survey }
import ./town { differs }
import ./towns { TownNumber }

pub type Game {
  number: TownNumber,
  repairs: Repairs,
  works: Roadworks,
  trip: TestDrive,
  score: Scorecard,
}
  // A test drive is always on the streets as they now stand.
  claim identical(@trip.town, @works.town)
  claim identical(@repairs.puzzle, @works.puzzle)

pub fn Game.new(number: TownNumber) -> Game {
  Game.of_puzzle(number, towns.generate(number), Scorecard())
}

fn Game.of_puzzle(number: TownNumber, puzzle: Puzzle, take score: Scorecard) -> Game {
  Game {
    number,
    repairs: Repairs(puzzle),
    works: Roadworks(puzzle),
    trip: TestDrive(puzzle.town),
    score,
  }
}

pub fn Game.play(edit self, order: Command) -> List<Text> {
  // Looking, asking and driving are free.
  claim if order is :map
      | :check
      | :traps
      | :drive(_)
      | :steer(_)
      | :hint
      | :hint_par
      | :score
      | :help
      | :quit {
    identical(@works, old @works)
  }

  // A change is made unless there's a reason to refuse it.
  claim if order is :change(change) {
    if (old @works).objection(change) is none {
      every stretch: Stretch {
        differs(@works.town, (old @works).town, stretch) == (stretch == change.stretch)
      }
    } else {
      identical(self, old self)
    }
  }

  claim if order is :drive(moves) { obeys(@trip, 1, moves) }
  claim if order is :steer(moves) {
    (old @trip).route.is_prefix_of(@trip.route) and obeys(@trip, (old @trip).route.size, moves)
  }

  // Looking and asking leave the test drive alone. A change or an undo keeps all that's still open.
  claim if order is :map | :check | :traps | :hint | :hint_par | :score | :help {
    identical(@trip, old @trip)
  }

  claim if order is :change(_) | :undo { @trip.is_what_remains_of(old @trip) }

  // Opening a stretch, even by an undo, never moves the van or loses any of the drive.
  claim if order is :change(change) and change.work is :open { @trip.route == (old @trip).route }
  claim if order is :undo and (old @works).town.is_part_of(@works.town) {
    @trip.route == (old @trip).route
  }

  // The player is told the very place that `:steer` goes on from.
  claim if order is :map | :traps { tells_where_it_waits(result, @trip) }
  claim if order is :change(change) and (old @works).objection(change) is none {
    tells_where_it_waits(result, @trip)
  }

  claim if order is :undo and not identical(self, old self) { tells_where_it_waits(result, @trip) }

  // The player is told of a cut if, and only if, there was one. A refusal cuts nothing.
  claim if order is :map { tells_of_any_cut(result, @trip, none) }
  claim if order is :change(change) and (old @works).objection(change) is none {
    tells_of_any_cut(result, @trip, @trip.first_lost(old @trip))
  }

  claim if order is :undo and not identical(self, old self) {
    tells_of_any_cut(result, @trip, @trip.first_lost(old @trip))
  }

  // Every map is drawn by the one function that's held to putting the van in the right place.
  claim never uses map.draw except [Game.draw]

  // Nothing that the player types makes a kept result worse, or erases the fact of a hint.
  claim @score.is_no_worse_than(old @score)
  claim every number in (old @score).hinted { @score.hinted.has(number) }

  // Only a change earns a result, and it counts at once.
  claim order is :change(_) or identical(@score.best, (old @score).best)
  claim if order is :change(change) and (old @works).objection(change) is none { @is_credited() }

  match order {
    :change(change) => @change(change)
    :undo => @undo()
    :restart => @restart()
    :map => @overview()
    :check => @check()
    :traps => @traps()
    :drive(moves) => @start_drive(moves)
    :steer(moves) => @steer(moves)
    :hint => [@hint()]
    :hint_par => [@par_hint()]
    :score => @score.lines()
    :next_town => @move_on()
    :town(number) => @move_to(number)
    :help => [command.help]
    :quit => [report.goodbye]
  }
}

// `cut_at` is given by a change or an undo that has just cut the test drive back.
pub fn Game.overview(self, cut_at: Stretch? = none) -> List<Text> {
  claim tells_where_it_waits(result, @trip)
  claim tells_of_any_cut(result, @trip, cut_at)

  lines = report.overview(@number, @draw(arrows: []), @works, @repairs)
  report.with_drive(lines, @trip, cut_at)
}

fn Game.draw(self, arrows: [Lane]) -> List<Text> {
  // The van is drawn where `steer` goes on from.
  claim before map.draw(_, marks) { marks.van == @trip.van() }

  map.draw(@works.town, Marks { van: @trip.van(), changes: @works.changed_stretches(), arrows })
}

fn Game.check(self) -> List<Text> {
  survey = Survey(@works.town)
  [report.door_table(survey)] + report.verdict(@repairs, survey)
}

fn Game.traps(self) -> List<Text> {
  claim tells_where_it_waits(result, @trip)

  survey = Survey(@works.town)
  report.with_drive(@draw(arrows: survey.trapped_lanes()) + report.traps(survey), @trip)
}

// Whether the route, from this position on, makes the moves in order, and stops only at one that no
// open street allows.
spec fn obeys(trip: TestDrive, start: Int, moves: [Move]) -> Bool {
  made = trip.route.size - start
  start >= 1
    and 0 <= made <= moves.size
    and (every i in 0..made {
      is_move(trip.route[start + i - 1], moves[i], trip.route[start + i])
    })
    and (made == moves.size or not trip.town.streets.can_make(trip.van(), moves[made]))
}

fn Game.start_drive(edit self, moves: [Move]) -> List<Text> {
  claim identical(@works, old @works)
  claim obeys(@trip, 1, moves)

  @trip = TestDrive(@works.town)
  @steer(moves)
}

// Drives on as far as the first move that's blocked.
fn Game.steer(edit self, moves: [Move]) -> List<Text> {
  claim identical(@works, old @works)
  claim (old @trip).route.is_prefix_of(@trip.route)
  claim obeys(@trip, (old @trip).route.size, moves)

  spec start = @trip.route.size
  var problem = List<Text>()
  for index, move in moves {
    invariant (old @trip).route.is_prefix_of(@trip.route) and @trip.route.size == start + index

    if not @trip.steer(move) {
      problem.push(report.blocked(move, number: index + 1))
      break
    }
  }

  @draw(arrows: @trip.route) + report.progress(@trip) + problem
}

fn Game.hint(edit self) -> Text {
  claim result.starts_with("There's nothing left") == @works.town.is_perfect()
  claim result.starts_with("Your openings will do")
    == (has_finish(@works.puzzle, @works.town) and not @works.town.is_perfect())

  step = hints.step_to_perfect(@works, @repairs) else return report.nothing_to_mend
  @score.note_hint(@number)
  report.hint(@works, step)
}

fn Game.par_hint(edit self) -> Text {
  claim (result == "You're at par already.") == @repairs.is_at_par(@works.town)

  step = hints.step_to_par(@works, @repairs) else return report.already_at_par
  @score.note_hint(@number)
  report.hint(@works, step)
}

fn Game.change(edit self, change: Change) -> List<Text> {
  @works.apply(change) catch reason { return [report.refusal(change, reason)] }
  cut_at = @trip.adapt_to(@works.town)
  @record_result()
  @overview(cut_at)
}

spec fn Game.stars(self) -> Int {
  if @repairs.is_at_par(@works.town) { 3 } else if @works.town.is_perfect() { 2 } else { 1 }
}

// Whether the kept result is at least as good as the town as it stands.
spec fn Game.is_credited(self) -> Bool {
  every round: Size {
    if @works.town.works() and @works.town.has_round_within(round) {
      @score.has_reached(@number, @stars(), round)
    }
  }
}

// Only a change can reach a new result, since an undo goes back to one that was reached before.
fn Game.record_result(edit self) {
  claim @is_credited() and @score.is_no_worse_than(old @score)

  // No stars are given but those that this town has earned.
  claim every number, kept in @score.best {
    (old @score).best.get(number) == kept
      or (number == @number and @works.town.works() and kept.stars == @stars())
  }

  survey = Survey(@works.town)
  if not survey.serves_every_door() { return }

  round = round_length(@works.town)
  stars = if not survey.is_trap_free() { 1 } else if round > @repairs.par { 2 } else { 3 }
  @score.record(@number, stars, round, @repairs.par)
}

fn Game.undo(edit self) -> List<Text> {
  if not @works.undo() { return [report.nothing_to_undo] }
  cut_at = @trip.adapt_to(@works.town)
  @overview(cut_at)
}

fn Game.restart(edit self) -> List<Text> {
  @works = Roadworks(@repairs.puzzle)
  @trip = TestDrive(@works.town)
  @overview()
}

fn Game.move_on(edit self) -> List<Text> {
  if @number == Int.max_value() { return [report.last_town] }
  @move_to(@number + 1)
}

fn Game.move_to(edit self, number: TownNumber) -> List<Text> {
  self = Game.of_puzzle(number, towns.generate(number), copy @score)
  @overview()
}
