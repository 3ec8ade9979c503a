import ./helpers { days, flow_of, level_of }

test "an average level is weighted by the time between readings" {
  average = AverageLevel.of([level_of(0, 0, "a"), level_of(100, 1, "a"), level_of(100, 10, "a")])
  expect average.amount() == Amount(95) and average.is_estimated()
  expect average.span == days(0, 10) and average.sources == ["a"]
}

test "an extra reading on the same line changes nothing" {
  at = each(1..10)
  levels = [level_of(0, 0, "a"), level_of(3 * at, at, "a"), level_of(30, 10, "a")]
  expect AverageLevel.of(levels).amount() == Amount(15)
}

test "an average level needs one set of stocks at several moments" {
  first = level_of(1, 0, "a")
  expect AverageLevel.of([first]) fails :nothing_to_combine
  expect AverageLevel.of([first, first]) fails :out_of_order(_, _)
  expect AverageLevel.of([first, level_of(1, 5, "b")]) fails :different_sources(["a", "b"])
}

test "an average level has the sources of all of its levels" {
  first = level_of(1, 0, "staff")
  levels = [first, first.after(flow_of(2, 0, 3, "hires")), level_of(4, 6, "staff")]
  expect AverageLevel.of(levels).sources == ["hires", "staff"]
}
