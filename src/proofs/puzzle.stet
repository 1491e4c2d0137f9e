// How one change moves the number of changes that are in place.
part of puzzle

pub spec fn is_only_in(stretch: Stretch, these: Set<Stretch>, others: Set<Stretch>) -> Bool {
  these.has(stretch) and not others.has(stretch)
}

// The stretches that `only_in` counts.
pub spec fn list_only_in(these: Set<Stretch>, others: Set<Stretch>) -> [Stretch] {
  claim result.size == only_in(these, others)
  claim result.all_distinct(stretch => stretch)
  claim every stretch: Stretch { result.has(stretch) == is_only_in(stretch, these, others) }

  these.keys().filter(stretch => not others.has(stretch))
}

pub proof fn counts_no_more(a: Set<Stretch>, b: Set<Stretch>, c: Set<Stretch>, d: Set<Stretch>) {
  require every stretch: Stretch {
    if is_only_in(stretch, a, b) { is_only_in(stretch, c, d) }
  }

  claim only_in(a, b) <= only_in(c, d)

  pigeonhole(list_only_in(a, b), stretch => stretch, list_only_in(c, d))
}

proof fn counts_one_more(
  a: Set<Stretch>,
  b: Set<Stretch>,
  c: Set<Stretch>,
  d: Set<Stretch>,
  extra: Stretch,
) {
  require not is_only_in(extra, c, d)
  require every stretch: Stretch {
    is_only_in(stretch, a, b) == (is_only_in(stretch, c, d) or stretch == extra)
  }

  claim only_in(a, b) == only_in(c, d) + 1

  pigeonhole(list_only_in(a, b), stretch => stretch, list_only_in(c, d) + [extra])
  pigeonhole(list_only_in(c, d) + [extra], stretch => stretch, list_only_in(a, b))
}

// Opening a stretch either spends an opening or refunds a closure. Closing it is the reverse.
pub proof fn cost_of_opening(
  start: Set<Stretch>,
  closed: Set<Stretch>,
  opened: Set<Stretch>,
  stretch: Stretch,
) {
  require not closed.has(stretch)
  require every other: Stretch { opened.has(other) == (closed.has(other) or other == stretch) }
  claim only_in(opened, start) == only_in(closed, start) + Int(not start.has(stretch))
  claim only_in(start, opened) == only_in(start, closed) - Int(start.has(stretch))

  // One count moves by one, and the other is the same, since neither side of it is the larger.
  if start.has(stretch) {
    counts_no_more(opened, start, closed, start)
    counts_no_more(closed, start, opened, start)
    counts_one_more(start, closed, start, opened, stretch)
  } else {
    counts_one_more(opened, start, closed, start, stretch)
    counts_no_more(start, opened, start, closed)
    counts_no_more(start, closed, start, opened)
  }
}
