import ./sketch { stretch, toy_puzzle }

fn change(work: Work, names: Str) -> Change { Change { work, stretch: stretch(names) } }

test "each refusal has its reason" {
  var works = Roadworks(toy_puzzle())
  expect works.apply(change(:open, "C1 D1")) fails :outside_town
  expect works.apply(change(:open, "B1 C1")) fails :already_so
  expect works.apply(change(:close, "B2 B3")) fails :already_so
  expect works.apply(change(:close, "A1 B1")) fails :depot_street

  works.apply(change(:open, "B2 B3"))
  works.apply(change(:close, "A2 A3"))
  expect works.apply(change(:open, "B2 C2")) fails :over_allowance
  expect works.apply(change(:close, "C2 C3")) fails :over_allowance
}

test "putting a stretch back refunds the change" {
  var works = Roadworks(toy_puzzle())
  works.apply(change(:close, "A2 A3"))
  works.apply(change(:open, "B2 B3"))
  works.apply(change(:close, "B2 B3"))
  expect works.used() == Allowance { openings: 0, closures: 1 }
}

test "undo takes back one change at a time" {
  var works = Roadworks(toy_puzzle())
  works.apply(change(:open, "B2 B3"))
  works.apply(change(:close, "A2 A3"))
  expect works.undo()
  expect works.changed_stretches() == [stretch("B2 B3")]
  expect works.undo()
  expect works.changed_stretches().is_empty()
  expect not works.undo()
}
