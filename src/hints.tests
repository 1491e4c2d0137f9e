import ./roadworks { Work }
import ./sketch { toy_puzzle }

test "whatever the player has done, the steps to the repair are all accepted" (picks: List<u8>) {
  var works = Roadworks(toy_puzzle())
  stretches = works.town.streets.stretches()
  for pick in picks {
    part = stretches[Int(pick) % stretches.size]
    work: Work = if works.town.streets.is_open(part) { :close } else { :open }
    works.apply(Change { work, stretch: part }) catch _ {}
  }

  // At most two changes to put back, and two to make.
  repairs = Repairs(works.puzzle)
  for _ in 0..4 {
    if step_to_perfect(works, repairs) is some(step) { works.apply(step.change) }
  }

  expect works.town == works.puzzle.repaired
}
