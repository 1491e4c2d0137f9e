import ./sketch { lane, route, stretch, toy_town }
import ./streets { Streets }

expect delivery_round(toy_town()) is none

test "of two shortest rounds, the one that goes straight is chosen, and it may pass the depot" {
  repaired = toy_town().changed([stretch("B2 C2")])
  town = Town { ..repaired, doors: [lane("C1 C2"), lane("B1 B2")] }
  expect delivery_round(town) == route("A1 B1 C1 C2 B2 A2 A1 B1 B2 A2 A1 B1")
}

// Tries every route of a town that works, shortest first, and straight before right.
fn slow_round(town: Town) -> List<Lane> {
  var routes: List<List<Lane>> = [[town.depot]]
  loop {
    var longer = List<List<Lane>>()
    for lanes in routes {
      van = lanes[lanes.size - 1]
      if van == town.depot and town.doors.all(door => lanes.has(door)) { return lanes }
      for move in [Move.straight, Move.right] {
        if town.streets.after(van, move) is some(next) { longer.push(lanes + [next]) }
      }
    }

    routes = longer
  }
}

test "the round is the one that trying every route finds" (gaps: [u8; 3], doors: [u8; 3]) {
  set_time_limit(120s)
  streets = Streets(4, 4)
  all = streets.stretches()
  closed = gaps.map(gap => all[gap % all.size])
  vacant = Town { streets, depot: lane("B2 C2"), doors: [] }.changed(all + closed)
  sites = Survey(vacant).served_lanes()
  town = Town { ..vacant, doors: doors.map(door => sites[door % sites.size]) }
  expect delivery_round(town) == slow_round(town)
}
