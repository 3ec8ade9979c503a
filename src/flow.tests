import ./helpers { People, day, days, flow_of }

test "flows add across time and across sources, in any order" {
  total = Flow.sum([flow_of(5, 3, 6, "b"), flow_of(1, 0, 6, "a"), flow_of(2, 0, 3, "b")])
  expect total.amount() == Amount(8) and not total.is_estimated()
  expect total.span == days(0, 6) and total.sources == ["a", "b"]
}

test "a total can't be added to one of its parts" {
  part = flow_of(5, 3, 6, "b")
  total = Flow.sum([flow_of(1, 0, 6, "a"), flow_of(2, 0, 3, "b"), part])
  expect total.plus(part) fails :counted_twice("b", span) and span == days(3, 6)
  expect total.minus(part) fails :counted_twice("b", _)
}

test "an overlap of one microsecond is refused" {
  early = Flow<People>(Amount(0), Span { start: day(3) - 1us, end: day(4) }, "a")
  expect flow_of(1, 0, 3, "a").plus(early) fails :counted_twice("a", _)
}

test "one estimate marks a whole sum" {
  guess = Flow<People>(Amount(4), days(0, 3), "b", is_estimated: true)
  expect flow_of(1, 0, 3, "a").minus(guess).is_estimated()
}

expect flow_of(9, 0, 3, "hires").minus(flow_of(2, 0, 3, "departures")).amount() == Amount(7)
expect Flow<People>.sum([]) fails :nothing_to_combine

test "a sum with gaps names them, and only gives its known amount" {
  total = Flow.sum([flow_of(1, 0, 9, "a"), flow_of(2, 1, 3, "b"), flow_of(4, 5, 8, "b")])
  missing = [days(0, 1), days(3, 5), days(8, 9)].map(span => Gap { source: "b", span })
  expect total.gaps() == missing
  expect total.amount() fails :gaps(gaps) and gaps == missing
  expect total.known_amount() == Amount(7)
}

test "a late figure closes its gap" {
  total = flow_of(1, 0, 3, "a").plus(flow_of(4, 6, 9, "a"))
  expect total.plus(flow_of(2, 3, 6, "a")).amount() == Amount(7)
}

test "zeros fill only the gaps of the sources that are named" {
  total = flow_of(1, 0, 3, "old meter").plus(flow_of(4, 3, 9, "new meter"))
  expect total.with_zeros_for(["new meter"]).gaps()
    == [Gap { source: "old meter", span: days(3, 9) }]
  expect total.with_zeros_for(["old meter", "new meter"]).amount() == Amount(5)
}

test "whole figures are taken out of a sum without estimating" {
  part = flow_of(1, 0, 3, "a").plus(flow_of(50, 3, 6, "a")).during(days(0, 3))
  expect part.amount() == Amount(1) and not part.is_estimated()
}

test "only the figure that's cut is divided" {
  part = flow_of(1, 0, 3, "a").plus(flow_of(60, 3, 6, "a")).during(days(0, 4))
  expect part.amount() == Amount(21) and part.is_estimated()
}

test "thirds add up to the whole, which stays an estimate" {
  thirds = flow_of(100, 0, 3, "a").split([days(0, 1), days(1, 2), days(2, 3)])
  expect "{thirds[1].amount()}" == "100/3"
  whole = Flow.sum(thirds)
  expect whole.amount() == Amount(100) and whole.is_estimated()
  expect whole.during(days(0, 1)).negated().is_estimated()
}

test "a piece can't be added to the flow that it came from" {
  whole = flow_of(100, 0, 3, "a")
  expect whole.plus(whole.during(days(1, 2))) fails :counted_twice("a", _)
}

test "a source that's missing from all of a piece is still a gap there" {
  total = flow_of(6, 0, 6, "a").plus(flow_of(2, 0, 3, "b"))
  expect total.during(days(3, 6)).gaps() == [Gap { source: "b", span: days(3, 6) }]
}

test "a flow is never stretched beyond its figures" {
  wider = flow_of(6, 0, 3, "a").during(days(0, 5))
  expect wider.gaps() == [Gap { source: "a", span: days(3, 5) }]
  expect wider.with_zeros_for(wider.sources).amount() == Amount(6)
}

test "part of a time in which nothing flowed isn't an estimate" {
  filled = flow_of(6, 0, 3, "a").during(days(0, 9)).with_zeros_for(["a"])
  expect not filled.during(days(0, 5)).is_estimated()
}
