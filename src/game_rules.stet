// What every command is proved to do. Each rule compares the game with how it was `before`.
part of game

// Whether this is a change that there's no reason to refuse.
spec fn Game.accepts(self, order: Command) -> Bool {
  order is :change(change) and @works.objection(change) is none
}

// A change is made unless there's a reason to refuse it. Looking, asking and driving are free.
spec fn Game.changes_streets_as_told(self, before: Game, order: Command) -> Bool {
  match order {
    :change(change) if before.accepts(order) => every stretch: Stretch {
      differs(@works.town, before.works.town, stretch) == (stretch == change.stretch)
    }
    :change(_) => identical(self, before)
    :undo | :restart | :next_town | :town(_) => true
    else => identical(@works, before.works)
  }
}

spec fn Game.drives_as_told(self, before: Game, order: Command) -> Bool {
  driven = before.trip.route
  match order {
    :drive(moves) => obeys(@trip, 1, moves)
    :steer(moves) => driven.is_prefix_of(@trip.route) and obeys(@trip, driven.size, moves)
    else => true
  }
}

// Whether the route, from this position on, makes the moves in order, and stops only at one that no
// open street allows.
spec fn obeys(trip: TestDrive, start: Int, moves: [Move]) -> Bool {
  made = trip.route.size - start
  start >= 1
    and 0 <= made <= moves.size
    and (every i in 0..made {
      is_move(trip.route[start + i - 1], moves[i], trip.route[start + i])
    })
    and (made == moves.size or not trip.town.streets.can_make(trip.van(), moves[made]))
}

// Looking and asking leave the test drive alone. A change or an undo keeps all of it that's still
// open, so opening a stretch, even by an undo, never moves the van or loses any of the drive.
spec fn Game.keeps_the_drive(self, before: Game, order: Command) -> Bool {
  only_opens = match order {
    :change(change) => change.work is :open
    :undo => before.works.town.is_part_of(@works.town)
    :map | :check | :traps | :hint | :hint_par | :score | :help =>
      return identical(@trip, before.trip)
    else => return true
  }

  @trip.is_what_remains_of(before.trip) and if only_opens { @trip.route == before.trip.route }
}

// With each of these maps, the player is told the very place that `:steer` goes on from, and is
// told of a cut if, and only if, there was one.
spec fn Game.tells_of_the_drive(self, before: Game, order: Command, lines: [Text]) -> Bool {
  if order is :map | :traps
      or before.accepts(order)
      or (order is :undo and not identical(self, before)) {
    tells_where_it_waits(lines, @trip)
      and tells_of_any_cut(lines, @trip, @trip.first_lost(before.trip))
  }
}

// Nothing that the player types makes a kept result worse, or erases the fact of a hint. Only a
// change earns a result, and it counts at once.
spec fn Game.keeps_the_score(self, before: Game, order: Command) -> Bool {
  @score.is_no_worse_than(before.score)
    and (every number in before.score.hinted { @score.hinted.has(number) })
    and (order is :change(_) or identical(@score.best, before.score.best))
    and if before.accepts(order) { @is_credited() }
}

// Whether the kept result is at least as good as the town as it stands.
spec fn Game.is_credited(self) -> Bool {
  every round: Size {
    if @works.town.works() and @works.town.has_round_within(round) {
      @score.has_reached(@number, @stars(), round)
    }
  }
}

spec fn Game.stars(self) -> Int {
  if @repairs.is_at_par(@works.town) { 3 } else if @works.town.is_perfect() { 2 } else { 1 }
}
