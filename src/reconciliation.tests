import ./gap { Gap }
import ./helpers { People, day, days, flow_of, level_of, month, reading }

fn from_ten_to(closing: Int, flows: [Flow<People>]) -> Reconciliation<People> {
  Reconciliation.of(level_of(10, 0, "staff"), flows, level_of(closing, 6, "staff"))
}

test "it balances exactly, or gives the difference" (hires: i8, departures: i8, error: i8) {
  flows = [flow_of(hires, 0, 6, "hires"), flow_of(departures, 0, 6, "departures").negated()]
  verdict = from_ten_to(10 + Int(hires) - departures + error, flows).verdict()
  expect verdict == if error == 0 { :balanced } else { :unexplained(Amount(error)) }
}

test "no difference is too small to report" {
  speck = Amount(1).scaled(1, Int.max_value())
  flows = [Flow<People>(speck, days(0, 6), "hires")]
  expect from_ten_to(10, flows).verdict() == :unexplained(speck.negated())
}

expect from_ten_to(10, []).verdict() == :balanced
expect from_ten_to(7, []).verdict() == :unexplained(Amount(-3))

test "a reconciliation of no flows has a flow of zero, with no gap" {
  check = Reconciliation.of(level_of(100, 0, "staff"), [], level_of(100, 31, "staff"))
  expect check.verdict() == :balanced and check.flow.amount() == Amount(0)
}

test "the flow of a reconciliation with no sources passes for a zero at any time" {
  check = Reconciliation.of(reading(100, 2, "staff"), [], reading(120, 3, "staff"))
  expect check.verdict() == :unexplained(Amount(20))
  expect "{check.flow.during(month(7))}" == "0 during 2026-07-01..2026-08-01 from no source"
}

test "flows from other times are left out" {
  flows = [flow_of(50, -6, 0, "hires"), flow_of(2, 0, 6, "hires"), flow_of(70, 6, 9, "hires")]
  expect from_ten_to(12, flows).verdict() == :balanced
}

test "amounts that agree despite a gap aren't called balanced" {
  check = from_ten_to(12, [flow_of(2, 0, 4, "hires")])
  expect check.verdict() == :unconfirmed
  expect check.flow.gaps() == [Gap { source: "hires", span: days(4, 6) }]
}

test "amounts that agree by an estimate aren't called balanced" {
  check = from_ten_to(12, [flow_of(4, 0, 12, "hires")])
  expect check.verdict() == :unconfirmed and check.is_estimated()
}

test "a guessed level at either end isn't called balanced" {
  (is_opening_guessed, is_closing_guessed) = each((true, false), (false, true))
  opening = Level<People>(Amount(10), day(0), "staff", is_opening_guessed)
  closing = Level<People>(Amount(12), day(6), "staff", is_closing_guessed)
  check = Reconciliation.of(opening, [flow_of(2, 0, 6, "hires")], closing)
  expect check.verdict() == :unconfirmed and check.is_estimated()
}

test "levels of different stocks aren't called balanced" {
  check = Reconciliation.of(level_of(4, 0, "a").plus(level_of(6, 0, "b")), [], level_of(10, 6, "a"))
  expect check.verdict() == :unconfirmed and check.unmatched_stocks() == ["b"]
}

test "a flow can't explain a change twice" {
  hires = flow_of(2, 0, 6, "hires")
  expect from_ten_to(14, [hires, hires]) fails :counted_twice("hires", _)
}

test "a series shows differences that cancel over the whole time" {
  levels = [level_of(10, 0, "staff"), level_of(12, 3, "staff"), level_of(13, 6, "staff")]
  flows = [flow_of(2, 3, 6, "hires"), flow_of(1, 0, 3, "hires")]
  expect Reconciliation.of(levels[0], flows, levels[2]).verdict() == :balanced
  verdicts = Reconciliation.of_each(levels, flows).map(check => check.verdict())
  expect verdicts == [:unexplained(Amount(1)), :unexplained(Amount(-1))]

  expect Reconciliation.of_each(levels.reversed(), flows) fails :out_of_order(_, _)
  expect Reconciliation.of_each(levels[..1], flows) fails :nothing_to_combine
}
