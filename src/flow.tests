import ./helpers { People, day, days, flow_of }

test "flows add across time and across sources, in any order" {
  total = Flow.sum([flow_of(5, 3, 6, "b"), flow_of(1, 0, 6, "a"), flow_of(2, 0, 3, "b")])
  expect total.amount() == Amount(8) and not total.is_estimated()
  expect total.span == days(0, 6) and total.sources == ["a", "b"]
}

test "a total can't be added to one of its parts" {
  part = flow_of(5, 3, 6, "b")
  total = Flow.sum([flow_of(1, 0, 6, "a"), flow_of(2, 0, 3, "b"), part])
  expect total.plus(part) fails :counted_twice("b", span) and span == days(3, 6)
  expect total.minus(part) fails :counted_twice("b", _)
}

test "an overlap of one microsecond is refused" {
  early = Flow<People>(Amount(0), Span { start: day(3) - 1us, end: day(4) }, "a")
  expect flow_of(1, 0, 3, "a").plus(early) fails :counted_twice("a", _)
}

test "one estimate marks a whole sum" {
  guess = Flow<People>(Amount(4), days(0, 3), "b", is_estimated: true)
  expect flow_of(1, 0, 3, "a").minus(guess).is_estimated()
}

expect flow_of(9, 0, 3, "hires").minus(flow_of(2, 0, 3, "departures")).amount() == Amount(7)
expect Flow<People>.sum([]) fails :nothing_to_combine

test "a sum with gaps names them, and only gives its known amount" {
  total = Flow.sum([flow_of(1, 0, 9, "a"), flow_of(2, 1, 3, "b"), flow_of(4, 5, 8, "b")])
  missing = [days(0, 1), days(3, 5), days(8, 9)].map(span => Gap { source: "b", span })
  expect total.gaps() == missing
  expect total.amount() fails :gaps(gaps) and gaps == missing
  expect total.known_amount() == Amount(7)
}

test "a late figure closes its gap" {
  total = flow_of(1, 0, 3, "a").plus(flow_of(4, 6, 9, "a"))
  expect total.plus(flow_of(2, 3, 6, "a")).amount() == Amount(7)
}

test "zeros fill only the gaps of the sources that are named" {
  total = flow_of(1, 0, 3, "old meter").plus(flow_of(4, 3, 9, "new meter"))
  expect total.with_zeros_for(["new meter"]).gaps()
    == [Gap { source: "old meter", span: days(3, 9) }]
  expect total.with_zeros_for(["old meter", "new meter"]).amount() == Amount(5)
}
