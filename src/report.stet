// Puts the game's answers into words.
import unicode
import ./directions { describe_route, door_list }
import ./drive { TestDrive }
import ./finish { has_finish }
import ./grid { Lane, Move, Stretch }
import ./hints { Step }
import ./map
import ./puzzle { is_within }
import ./reach { Reach }
import ./repairs { Repairs }
import ./roadworks { Change, Refusal, Roadworks }
import ./round { delivery_round, round_length }
import ./streets { Streets }
import ./survey { Survey, Trap, no_traps_means_a_way_home }
import ./towns { TownNumber }

pub const welcome = """
  NO LEFT TURN TOWN

  The van goes straight or turns right. It can't turn left, and it can't reverse.
  It serves a door only by passing with that door on its right, and then getting
  home, with the depot on its right too. Change a few streets so that it can
  serve every door. For a perfect repair, also leave it nowhere to get trapped.
  """

pub const goodbye = "The van goes back in its shed. Goodbye."
pub const last_town = "This is the last town."
pub const nothing_to_undo = "There's nothing to undo."
pub const nothing_to_mend = "There's nothing left to mend."
pub const already_at_par = "You're at par already."

// The town's number and map, what's been spent on it, its par and the verdict.
pub fn overview(
  number: TownNumber,
  take drawing: List<Text>,
  works: Roadworks,
  repairs: Repairs,
) -> List<Text> {
  proved require identical(repairs.puzzle, works.puzzle)
  claim leaves_out_drive(result)

  (used, allowed) = (works.used(), works.puzzle.allowance)
  var lines: List<Text> = ["Town {number}", ""]
  lines += drawing
  lines += [map.key, ""]
  lines.push(
    "Allowance: open {allowed.openings} ({used.openings} used), "
      + "close {allowed.closures} ({used.closures} used)."
  )
  lines.push("Par: {repairs.par} stretches.")
  lines + verdict(repairs, Survey(works.town))
}

// The doors that are still waiting or, once there are none, the delivery round.
pub fn verdict(repairs: Repairs, survey: Survey) -> List<Text> {
  proved require is_within(repairs.puzzle.allowance, repairs.puzzle.town, survey.town)
  claim if survey.town.works() {
    result.size > 0 and result[0].starts_with("Every door is served.")
  } else {
    result == ["Not served: {door_list(waiting_doors(survey))}."]
  }

  claim if delivery_round(survey.town) returns some(round) {
    result.size >= 2 and result[1..result.size - 1] == describe_route(survey.town, round)
  }

  claim result[result.size - 1].starts_with("A perfect repair") == survey.town.is_perfect()

  claim if survey.town.works() { result[result.size - 1] == outlook(repairs, survey) }

  // Its last line can't be taken for one of those on the test drive, which may come next.
  claim not result[result.size - 1].starts_with("The ")

  town = survey.town
  round = delivery_round(town) else return ["Not served: {door_list(waiting_doors(survey))}."]

  var lines: List<Text> = [
    "Every door is served. The town works! The round is {round.size - 1} stretches long:",
  ]
  lines += describe_route(town, round)
  lines.push(outlook(repairs, survey))
  lines
}

// The last line of the verdict on a town that works.
fn outlook(repairs: Repairs, survey: Survey) -> Text {
  proved require is_within(repairs.puzzle.allowance, repairs.puzzle.town, survey.town)
  proved require survey.town.works()
  claim result.starts_with("A perfect repair") == survey.town.is_trap_free()
  claim result.starts_with("A perfect repair, and at par.") == repairs.is_at_par(survey.town)
  claim result.starts_with("Traps remain")
    == (not survey.town.is_trap_free() and not has_finish(repairs.puzzle, survey.town))
  claim result.starts_with("A careless driver")
    == (not survey.town.is_trap_free() and has_finish(repairs.puzzle, survey.town))

  if survey.is_trap_free() {
    excess = round_length(survey.town) - repairs.par
    if excess == 0 {
      return "A perfect repair, and at par. Type next for a new town."
    }

    "A perfect repair, but {excess} stretches over par. Look for a shorter one, or type next."
  } else if repairs.finishes(survey.town).is_empty() {
    "Traps remain. A perfect repair needs other openings. Try some, or type next."
  } else {
    "A careless driver could still be trapped. Type traps to see where, or next."
  }
}

fn waiting_doors(survey: Survey) -> List<Int> {
  claim every number: Int {
    result.has(number)
      == (1 <= number <= survey.town.doors.size
        and not survey.town.serves(survey.town.doors[number - 1]))
  }

  var numbers = List<Int>()
  for index, door in survey.town.doors {
    if not survey.serves(door) { numbers.push(index + 1) }
  }

  numbers
}

// What happens at each door from both of the headings that pass it.
pub fn door_table(survey: Survey) -> Text {
  var rows: List<List<Text>> = [
    ["Door", "Street", "With the door on the right", "With it on the left", "Served"],
  ]
  for index, door in survey.town.doors {
    rows.push([
      "{index + 1}",
      door.stretch().name(),
      passing(survey, door),
      passing(survey, door.opposite()),
      if survey.serves(door) { "yes" } else { "NO" },
    ])
  }

  unicode.format_table(rows, [])
}

fn passing(survey: Survey, lane: Lane) -> Text {
  "{lane.heading().name}: {outcome(survey.can_reach(lane), survey.can_return_from(lane))}"
}

table outcome(can_reach: Bool, can_return: Bool) -> Str {
  true  | true  => "there and home"
  true  | false => "no way home"
  false | true  => "no way there"
  false | false => "cut off both ways"
}

// Each move that leaves the van with no way home, and what becomes of it.
pub fn traps(survey: Survey) -> List<Text> {
  proved require survey.town.streets.is_open(survey.town.depot.stretch())

  // The all-clear is given exactly when the van can get home from wherever it can go.
  claim result.size > 0 and result[0].starts_with("No traps") == survey.town.always_has_way_home()
  claim leaves_out_drive(result)

  proof no_traps_means_a_way_home(survey.town)
  (streets, depot) = (survey.town.streets, survey.town.depot)
  if streets.moves(depot).is_empty() {
    return ["The van is stuck at {depot.to.name()} as soon as it leaves the depot."]
  }

  found = survey.traps()
  if found.is_empty() {
    return ["No traps: wherever the van can go, it can get home."]
  }

  heading: List<Text> = ["There's no way home from the arrows. The van is lost if it:"]
  heading + found.map(trap => describe_trap(streets, trap))
}

fn describe_trap(streets: Streets, trap: Trap) -> Text {
  claim result.starts_with(" ")

  action = match trap.move {
    :straight => "goes straight"
    :right => "turns right"
  }

  ahead = Reach(streets, trap.into, :outbound).lanes()
  fate: Text = match ahead.first_where(lane => streets.moves(lane).is_empty()) {
    some(end) => "it can get stuck at {end.to.name()}, facing {end.heading().name}"
    none => "it circles forever"
  }

  "  {action} at {trap.from.to.name()}, coming from {trap.from.from.name()}: {fate}"
}

spec fn is_warning(line: Str) -> Bool {
  line.starts_with("The van is stuck") or line.starts_with("There's no way home")
}

// The test drive so far, what it has achieved, and where it can go from here.
pub fn progress(trip: TestDrive) -> List<Text> {
  claim describe_route(trip.town, trip.route).is_prefix_of(result)

  // It ends with a warning exactly when the van can't get home.
  claim result.size > 0
    and is_warning(result[result.size - 1]) == not trip.town.has_way_home(trip.van())

  (town, van) = (trip.town, trip.van())
  var lines = describe_route(town, trip.route)
  served = trip.served_doors()
  if not served.is_empty() {
    lines.push("By getting home, it has served {door_list(served)}.")
  }

  moves = town.streets.moves(van)
  if moves.is_empty() {
    lines.push(
      "The van is stuck {place(van)}. Change the streets to drive on, or type drive to start again."
    )
    return lines
  }

  lines.push("The van is {place(van)}. It can go {moves.map(move => move.name).join(" or ")}.")
  prove lines[lines.size - 1].starts_with("The van is at")
  prove not is_warning(lines[lines.size - 1])
  if not Survey(town).has_way_home(van) { lines.push("There's no way home from here.") }
  lines
}

pub fn blocked(move: Move, number: Int) -> Text {
  "It stopped at move {number}, since no open street goes {move.name} here."
}

// Whether the last line says where the van is if it has made a move, and otherwise doesn't.
pub spec fn tells_where_it_waits(lines: [Text], trip: TestDrive) -> Bool {
  van = trip.van()
  lines.size > 0
    and if trip.route.size > 1 {
      lines[lines.size - 1]
        == "The test drive waits at {van.to.name()}, facing {van.heading().name}."
    } else {
      not lines[lines.size - 1].starts_with("The test drive")
    }
}

// Whether the last line, apart from any on where the van waits, tells of this cut, or else of none.
pub spec fn tells_of_any_cut(lines: [Text], trip: TestDrive, cut_at: Stretch?) -> Bool {
  at = lines.size - if trip.route.size > 1 { 2 } else { 1 }
  closed = cut_at else return at < 0 or not lines[at].starts_with("The van had driven")
  at >= 0
    and if trip.route.size > 1 {
      lines[at]
        == "The van had driven {closed.name()}, so its drive is cut back to just before that."
    } else {
      lines[at] == "The van had driven {closed.name()}, so it's back at the depot."
    }
}

// Whether the last line can't be taken for one of those that `with_drive` adds.
pub spec fn leaves_out_drive(lines: [Text]) -> Bool {
  lines.size > 0
    and not lines[lines.size - 1].starts_with("The test drive")
    and not lines[lines.size - 1].starts_with("The van had driven")
}

// Ends an answer by telling of any cut that has just been made in the test drive, and then where
// its next move starts from.
pub fn with_drive(take lines: List<Text>, trip: TestDrive, cut_at: Stretch? = none) -> List<Text> {
  proved require leaves_out_drive(lines)
  claim tells_where_it_waits(result, trip) and tells_of_any_cut(result, trip, cut_at)

  if cut_at is some(closed) { lines.push(cut_back(trip, closed)) }
  if trip.is_under_way() { lines.push("The test drive waits {place(trip.van())}.") }
  lines
}

// What's left of a test drive, now that a stretch on its route has been closed.
fn cut_back(trip: TestDrive, closed: Stretch) -> Text {
  if trip.is_under_way() {
    "The van had driven {closed.name()}, so its drive is cut back to just before that."
  } else {
    "The van had driven {closed.name()}, so it's back at the depot."
  }
}

fn place(van: Lane) -> Text { "at {van.to.name()}, facing {van.heading().name}" }

pub fn refusal(change: Change, reason: Refusal) -> Text {
  name = change.stretch.name()
  match (reason, change.work) {
    (:outside_town, _) => "{name} is outside the town."
    (:already_so, :open) => "{name} is already open."
    (:already_so, :close) => "{name} is already closed."
    (:depot_street, _) => "{name} has to stay open, since the van parks there."
    (:over_allowance, :open) => "You have no openings left. Put one back, or undo."
    (:over_allowance, :close) => "You have no closures left. Put one back, or undo."
  }
}

// The change that a hint names is worded so that the player can type it as it's printed.
pub fn hint(works: Roadworks, step: Step) -> Text {
  puts_back = works.changed_stretches().has(step.change.stretch)
  again = if puts_back { " again" } else { "" }
  advice = "{step.change.work.name} {step.change.stretch.name()}{again}"
  match step.aim {
    :finish => "Your openings will do. Now {advice}."
    :perfect if puts_back => "The surveyor's repair differs from yours. To follow it, {advice}."
    :perfect => "The surveyor would {advice}."
    :par => "For par, {advice}."
  }
}
