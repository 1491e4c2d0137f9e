// Puts a route into words. Every route that the player sees is worded here.
import ./grid { Lane }
import ./legs { Leg, legs_of }
import ./town { Town }

// Whether the line tells the driver to start this leg, which way it runs, and where it ends. The
// depot may stand for the end of a leg only if the van then has the depot on its right.
spec fn gives_leg(line: Str, town: Town, index: Int, leg: Leg) -> Bool {
  (first, last) = (leg.first(), leg.last())
  start: [u8] = if index == 0 {
    "Leave the depot".bytes
  } else {
    "Turn right at {first.from.name()}".bytes
  }

  opening = label(index).bytes + " " + start + " and go {first.heading().name} to ".bytes
  line.bytes == opening + last.to.name().bytes + ending(leg.calls).bytes
    or (last == town.depot and line.bytes == opening + "the depot" + ending(leg.calls).bytes)
}

// One numbered line for each straight run of the route.
pub fn describe_route(town: Town, route: [Lane]) -> List<Text> {
  proved require town.streets.is_route(route) and route[0] == town.depot
  claim if legs_of(town, route) returns legs {
    result.size == legs.size
      and every index, leg in legs { gives_leg(result[index], town, index, leg) }
  }

  var lines = List<Text>()
  legs = legs_of(town, route)
  for index, leg in legs {
    invariant lines.size == index and every i in 0..index { gives_leg(lines[i], town, i, legs[i]) }

    (first, last) = (leg.first(), leg.last())
    start = if index == 0 { "Leave the depot" } else { "Turn right at {first.from.name()}" }
    is_home = 0 < index == legs.size - 1 and last == town.depot
    goal: Text = if is_home { "the depot" } else { last.to.name() }
    lines.push("{label(index)} {start} and go {first.heading().name} to {goal}{ending(leg.calls)}")
  }

  lines
}

fn label(index: Int) -> Text { "{index + 1}.".pad_start(5) }

fn ending(calls: [Int]) -> Text {
  if calls.is_empty() { "." } else { ", calling at {door_list(calls)}." }
}

// As in "door 2" or "doors 1, 2 and 4".
pub fn door_list(numbers: [Int]) -> Text {
  require numbers.size > 0

  last = numbers[numbers.size - 1]
  if numbers.size == 1 { return "door {last}" }
  others = numbers[..numbers.size - 1].map(number => "{number}").join(", ")
  "doors {others} and {last}"
}
