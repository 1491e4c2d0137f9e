// How many changes lie between two towns, and which of several is the nearest.
import ./grid { Stretch }
import ./puzzle { cost, cost_of_opening, counts_no_more, only_in }
import ./town { Town, differs, has_same_streets }

// How many changes it takes to turn one town into the other.
pub spec fn distance(a: Town, b: Town) -> Int {
  only_in(a.streets.open, b.streets.open) + only_in(b.streets.open, a.streets.open)
}

pub spec fn is_listed(goal: Town, towns: [Town]) -> Bool {
  any town in towns { has_same_streets(town, goal) }
}

// Whether the goal takes no more changes from the town than any of these others.
pub spec fn is_as_near(town: Town, goal: Town, others: [Town]) -> Bool {
  every other: Town {
    if is_listed(other, others) { distance(town, goal) <= distance(town, other) }
  }
}

// Of all these goals, those that take the fewest changes from the town.
pub fn nearest_of(town: Town, all: [Town]) -> List<Town> {
  claim result.is_empty() == all.is_empty()
  claim every goal in result {
    is_as_near(town, goal, all) and any found in all { identical(found, goal) }
  }

  claim every goal: Town {
    if is_listed(goal, all)
        and (every found in all { distance(town, goal) <= distance(town, found) }) {
      is_listed(goal, result)
    }
  }

  prove every found in all {
    every goal: Town {
      if has_same_streets(found, goal) { distance(town, found) == distance(town, goal) }
    }
  } by {
    same_streets_are_as_far(town, found, goal)
  }

  fewest = all.map(goal => change_count(town, goal)).min() else return []
  all.filter(goal => change_count(town, goal) == fewest)
}

fn change_count(town: Town, goal: Town) -> Int {
  claim result == distance(town, goal)

  needed = cost(town, goal)
  needed.openings + needed.closures
}

proof fn same_streets_are_as_far(town: Town, a: Town, b: Town) {
  require has_same_streets(a, b)
  claim distance(town, a) == distance(town, b)

  (now, first, second) = (town.streets.open, a.streets.open, b.streets.open)

  // Neither town takes more closures than the other, or more openings.
  counts_no_more(now, first, now, second)
  counts_no_more(now, second, now, first)  // The same, the other way around.
  counts_no_more(first, now, second, now)
  counts_no_more(second, now, first, now)
}

pub proof fn step_gets_nearer(before: Town, after: Town, goal: Town, stretch: Stretch) {
  require every other: Stretch { differs(before, after, other) == (other == stretch) }
  require differs(before, goal, stretch)
  claim distance(after, goal) == distance(before, goal) - 1

  if after.streets.open.has(stretch) {
    cost_of_opening(goal.streets.open, before.streets.open, after.streets.open, stretch)
  } else {
    cost_of_opening(goal.streets.open, after.streets.open, before.streets.open, stretch)
  }
}
