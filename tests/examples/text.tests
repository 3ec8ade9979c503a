// A value that's printed has to show its time, its sources and any doubt about it.
import stockflow { Amount, AverageLevel, Rate, Reconciliation, Refusal }
import /src/helpers { day, days, flow_of, level_of, month, per_kwh, power }

test "a flow's text shows estimates and gaps" {
  flow = flow_of(9, 0, 3, "a").plus(flow_of(1, 0, 3, "b"))
  expect "{flow}" == "10 during 1970-01-01..1970-01-04 from a, b"
  expect "{flow.during(days(0, 1))}" == "10/3 during 1970-01-01..1970-01-02 from a, b (estimated)"
  expect "{flow.during(days(0, 4))}".ends_with("b (with gaps)")
  expect "{flow.during(days(1, 4))}".ends_with("b (estimated, with gaps)")
}

test "levels and rates are told apart from flows" {
  expect "{level_of(7, 0, "a")}" == "7 at 1970-01-01 from a"
  average = AverageLevel.of([level_of(7, 0, "a"), level_of(8, 3, "a")])
  expect "{average}" == "7.5 on average during 1970-01-01..1970-01-04 from a (estimated)"
  rate = Rate.from_flow(flow_of(9, 0, 3, "a"))
  expect "{rate}" == "3 a day during 1970-01-01..1970-01-04 from a (estimated)"
}

test "prices and tariffs show estimates and gaps" {
  levy = per_kwh("-0.05", month(2), "levy", is_guess: true)
  expect "{levy}" == "-0.05 each during 2026-02-01..2026-03-01 from levy (estimated)"
  expect "{power()}" == "prices during 2026-01-01..2026-03-01 from energy, network"
  expect "{power().plus(levy)}".ends_with("energy, levy, network (estimated, with gaps)")
}

test "a reconciliation's text gives each reason for doubt" {
  check = Reconciliation.of(level_of(1, 0, "a"), [flow_of(4, -1, 1, "in")], level_of(3, 2, "b"))
  expect "{check}".split(';').list() == [
    "1970-01-01..1970-01-03: expected 3, found 3, unconfirmed (estimated)",
    " missing in for 1970-01-02..1970-01-03",
    " only one level includes a",
    " only one level includes b",
  ]
}

expect "{Refusal.counted_twice("a", days(0, 1))}"
  == `"a" would be counted twice for 1970-01-01..1970-01-02`

expect "{Refusal.out_of_order(day(1), day(0))}"
  == "the level at 1970-01-01 isn't later than the one at 1970-01-02"

expect "{Refusal.no_price_at(["duty", "oil"], day(1))}"
  == `a level at 1970-01-02 has no price from "duty, oil"`

expect "{Refusal.step_not_positive(Amount(-1))}" == "a step has to be positive, and -1 isn't"
