// Plans the delivery round of a town that works.
import ./grid { Lane }
import ./reach { Reach }
import ./streets { connections_join }
import ./survey { Survey }
import ./town { Town }

// Drives to the nearest door that's still waiting, again and again, and then home.
pub fn delivery_round(town: Town) -> List<Lane>? {
  claim terminates
  claim (result is not none) == town.works()
  claim if result is some(round) { town.streets.is_route_between(round, town.depot, town.depot) }
  claim if result is some(round) {
    every door in town.doors { round.has(door) }
  }

  if not Survey(town).serves_every_door() { return none }

  var round: List<Lane> = [town.depot], van = town.depot
  loop {
    // The round so far is a route to the van, which only ever stops where it can get home.
    invariant town.streets.is_route_between(round, town.depot, van)
    invariant van == town.depot or town.doors.has(van)
    decreases town.doors.count(door => not round.has(door))

    ahead = Reach(town.streets, van, :outbound)

    // No order of deliveries can strand the van, since it can always go by way of the depot.
    prove every door in town.doors {
      if van != town.depot { town.streets.connects(van, door) }
    } by {
      connections_join(town.streets, van, town.depot, door)
    }

    door = ahead.lanes().first_where(lane => town.doors.has(lane) and not round.has(lane)) else {
      drive_on(edit round, ahead, town.depot)
      return round
    }

    drive_on(edit round, ahead, door)
    van = door
  }
}

fn drive_on(edit round: List<Lane>, ahead: Reach, goal: Lane) {
  proved require ahead.direction is :outbound and ahead.has(goal)
  proved require ahead.streets.is_route(round) and round[round.size - 1] == ahead.origin
  claim ahead.streets.is_route_between(round, (old round)[0], goal)
  claim (old round).is_prefix_of(round)

  round.extend(ahead.route(goal)[1..])
}
