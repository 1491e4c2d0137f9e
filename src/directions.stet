// Puts a route into words. Every route that the player sees is worded here.
import ./grid { Lane }
import ./town { Town }

// One numbered line for each straight run of the route.
pub fn describe_route(town: Town, route: [Lane]) -> List<Text> {
  proved require town.streets.is_route(route) and route[0] == town.depot

  var lines = List<Text>(), passed = Set<Lane>()
  legs = route.chunks_by(lane => lane.heading())
  for index, leg in legs {
    var numbers = List<Int>()
    for lane in leg {
      if town.door_number(lane) is some(number) and passed.add(lane) { numbers.push(number) }
    }

    (first, last) = (leg[0], leg[leg.size - 1])
    start = if index == 0 { "Leave the depot" } else { "Turn right at {first.from.name()}" }
    is_home = 0 < index == legs.size - 1 and last == town.depot
    goal: Text = if is_home { "the depot" } else { last.to.name() }
    calls: Text = if numbers.is_empty() { "" } else { ", calling at {door_list(numbers)}" }
    label = "{index + 1}.".pad_start(5)
    lines.push("{label} {start} and go {first.heading().name} to {goal}{calls}.")
  }

  lines
}

// As in "door 2" or "doors 1, 2 and 4".
pub fn door_list(numbers: [Int]) -> Text {
  require numbers.size > 0

  last = numbers[numbers.size - 1]
  if numbers.size == 1 { return "door {last}" }
  others = numbers[..numbers.size - 1].map(number => "{number}").join(", ")
  "doors {others} and {last}"
}
