import ./helpers { day, days }

expect "{Span.month(2026, 12)}" == "2026-12-01..2027-01-01"
expect Span.month(2028, 2).length() == 24h * 29
expect Span.year(9999).length() == 24h * 365
expect Span.day(Date { year: 1970, month: 1, day: 2 }) == days(1, 2)
expect Span.days(time.date(day(1)), time.date(day(3))) == days(1, 4)
expect moment_text(day(0) + 90m) == "1970-01-01T01:30:00.000Z"

test "a span can't be empty or run backward" {
  expect Span.between(day(2), day(each(1, 2))) is none
  expect Span.days(time.date(day(2)), time.date(day(1))) is none
}

test "spans that only touch don't overlap" {
  expect days(0, 2).overlap(days(2, 4)) is none
  expect days(0, 3).overlap(days(2, 4)) == days(2, 3)
  expect days(0, 2).has(day(0)) and not days(0, 2).has(day(2))
}

test "what other spans leave uncovered is in time order, however they lie" {
  others = [days(6, 7), days(-2, 1), days(3, 5), days(4, 6), days(11, 12)]
  expect days(0, 9).uncovered_by(others) == [days(1, 3), days(7, 9)]
  expect days(3, 7).uncovered_by(others).is_empty()
  expect days(3, 7).uncovered_by([]) == [days(3, 7)]
}

expect days(5, 6).extended_to(days(0, 1)) == days(0, 6)
expect days(0, 2).contains(days(0, 2)) and not days(0, 2).contains(days(1, 3))
