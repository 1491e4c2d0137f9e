// Puts a survey's findings into words.
import unicode
import ./directions { describe_route, door_list }
import ./grid { Lane }
import ./round { delivery_round }
import ./survey { Survey }

// The doors that are still waiting or, once there are none, the delivery round.
pub fn verdict(survey: Survey) -> List<Text> {
  town = survey.town
  round = delivery_round(town) else return ["Not served: {door_list(waiting_doors(survey))}."]

  var lines: List<Text> = [
    "Every door is served. The town works! The round is {round.size - 1} stretches long:",
  ]
  lines += describe_route(town, round)
  lines.push(
    if survey.is_trap_free() {
      "A perfect repair: the van can't be trapped anywhere. Type next for a new town."
    } else {
      "A careless driver could still be trapped. Close off the traps, or type next."
    }
  )

  lines
}

fn waiting_doors(survey: Survey) -> List<Int> {
  var numbers = List<Int>()
  for index, door in survey.town.doors {
    if not survey.serves(door) { numbers.push(index + 1) }
  }

  numbers
}

// What happens at each door from both of the headings that pass it.
pub fn door_table(survey: Survey) -> Text {
  var rows: List<List<Text>> = [
    ["Door", "Street", "With the door on the right", "With it on the left", "Served"],
  ]
  for index, door in survey.town.doors {
    rows.push([
      "{index + 1}",
      door.stretch().name(),
      passing(survey, door),
      passing(survey, door.opposite()),
      if survey.serves(door) { "yes" } else { "NO" },
    ])
  }

  unicode.format_table(rows, [])
}

fn passing(survey: Survey, lane: Lane) -> Text {
  "{lane.heading().name}: {outcome(survey.can_reach(lane), survey.can_return_from(lane))}"
}

table outcome(can_reach: Bool, can_return: Bool) -> Str {
  true  | true  => "there and home"
  true  | false => "no way home"
  false | true  => "no way there"
  false | false => "cut off both ways"
}
