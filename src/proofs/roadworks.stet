// How one change moves the number of changes that are in place, and why hints lead to a repair.
part of roadworks

spec fn is_only_in(stretch: Stretch, these: Set<Stretch>, others: Set<Stretch>) -> Bool {
  these.has(stretch) and not others.has(stretch)
}

// The stretches that `only_in` counts.
spec fn list_only_in(these: Set<Stretch>, others: Set<Stretch>) -> [Stretch] {
  claim result.size == only_in(these, others)
  claim result.all_distinct(stretch => stretch)
  claim every stretch: Stretch { result.has(stretch) == is_only_in(stretch, these, others) }

  these.keys().filter(stretch => not others.has(stretch))
}

proof fn counts_no_more(a: Set<Stretch>, b: Set<Stretch>, c: Set<Stretch>, d: Set<Stretch>) {
  require every stretch: Stretch {
    if is_only_in(stretch, a, b) { is_only_in(stretch, c, d) }
  }

  claim only_in(a, b) <= only_in(c, d)

  pigeonhole(list_only_in(a, b), stretch => stretch, list_only_in(c, d))
}

proof fn counts_one_more(
  a: Set<Stretch>,
  b: Set<Stretch>,
  c: Set<Stretch>,
  d: Set<Stretch>,
  extra: Stretch,
) {
  require not is_only_in(extra, c, d)
  require every stretch: Stretch {
    is_only_in(stretch, a, b) == (is_only_in(stretch, c, d) or stretch == extra)
  }

  claim only_in(a, b) == only_in(c, d) + 1

  pigeonhole(list_only_in(a, b), stretch => stretch, list_only_in(c, d) + [extra])
  pigeonhole(list_only_in(c, d) + [extra], stretch => stretch, list_only_in(a, b))
}

// Opening a stretch either spends an opening or refunds a closure. Closing it is the reverse.
proof fn cost_of_opening(
  start: Set<Stretch>,
  closed: Set<Stretch>,
  opened: Set<Stretch>,
  stretch: Stretch,
) {
  require not closed.has(stretch)
  require every other: Stretch { opened.has(other) == (closed.has(other) or other == stretch) }
  claim only_in(opened, start) == only_in(closed, start) + Int(not start.has(stretch))
  claim only_in(start, opened) == only_in(start, closed) - Int(start.has(stretch))

  // One count moves by one, and the other is the same, since neither side of it is the larger.
  if start.has(stretch) {
    counts_no_more(opened, start, closed, start)
    counts_no_more(closed, start, opened, start)
    counts_one_more(start, closed, start, opened, stretch)
  } else {
    counts_one_more(opened, start, closed, start, stretch)
    counts_no_more(start, opened, start, closed)
    counts_no_more(start, closed, start, opened)
  }
}

// Once all of the player's changes are part of the repair, the allowance has room for another part.
proof fn repair_leaves_room(works: Roadworks, stretch: Stretch) {
  require differs(works.town, works.puzzle.repaired, stretch)
  require every other: Stretch {
    not (differs(works.town, works.puzzle.town, other)
      and differs(works.town, works.puzzle.repaired, other))
  }

  claim if works.town.streets.open.has(stretch) {
    only_in(works.puzzle.town.streets.open, works.town.streets.open)
      < works.puzzle.allowance.closures
  } else {
    only_in(works.town.streets.open, works.puzzle.town.streets.open)
      < works.puzzle.allowance.openings
  }

  (start, now, goal) =
    (works.puzzle.town.streets.open, works.town.streets.open, works.puzzle.repaired.streets.open)
  if now.has(stretch) {
    pigeonhole(list_only_in(start, now) + [stretch], part => part, list_only_in(start, goal))
  } else {
    pigeonhole(list_only_in(now, start) + [stretch], part => part, list_only_in(goal, start))
  }
}

proof fn same_streets_are_perfect(repaired: Town, town: Town) {
  require repaired.works() and repaired.is_trap_free()
  require town.depot == repaired.depot and town.doors == repaired.doors
  require every stretch: Stretch { not differs(town, repaired, stretch) }
  claim town.works() and town.is_trap_free()

  // Each town has the other's routes, both out from the depot and back to it.
  prove every lane: Lane {
    town.streets.connects(town.depot, lane) == repaired.streets.connects(town.depot, lane)
      and town.streets.connects(lane, town.depot) == repaired.streets.connects(lane, town.depot)
  } by {
    same_streets_connect(town.streets, repaired.streets, town.depot, lane)
    same_streets_connect(repaired.streets, town.streets, town.depot, lane)
    same_streets_connect(town.streets, repaired.streets, lane, town.depot)
    same_streets_connect(repaired.streets, town.streets, lane, town.depot)
  }
}

spec fn Roadworks.steps_left(self) -> Int {
  (now, goal) = (@town.streets.open, @puzzle.repaired.streets.open)
  only_in(now, goal) + only_in(goal, now)
}

// Whatever the player has done so far, each hint is accepted, and they end in a perfect repair. The
// game never calls this. It's here because a claim can't make the calls that change a town.
pub fn Roadworks.follow_hints(edit self) {
  claim terminates
  claim succeeds and @town.works() and @town.is_trap_free()
  claim identical(@puzzle, old @puzzle)

  while @next_step() is some(step) {
    decreases @steps_left()

    spec before = @town.streets.open
    @apply(step.change)
    proof if step.change.work is :open {
      cost_of_opening(
        @puzzle.repaired.streets.open, before, @town.streets.open, step.change.stretch,
      )
    } else {
      cost_of_opening(
        @puzzle.repaired.streets.open, @town.streets.open, before, step.change.stretch,
      )
    }
  }
}
