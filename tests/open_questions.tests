// What happens today in the cases that NOTES.md asks the owner about. An answer may change these.
import stockflow { Amount, Flow, Gap, Level, Reconciliation }
import /src/helpers { People, day, days, flow_of, level_of }

fn opening() -> Level<People> { level_of(100, 0, "staff") }

// Paris has sent no figure for February.
fn hires_by_month() -> List<Flow<People>> {
  [flow_of(3, 0, 31, "Berlin").plus(flow_of(4, 0, 31, "Paris")), flow_of(5, 31, 59, "Berlin")]
}

test "a source that drops out is a gap if the flows are summed first, and then split" {
  months = Flow.sum(hires_by_month()).split([days(0, 31), days(31, 59)])
  expect opening().after(months[0]).after(months[1]) fails :gaps([gap])
    and gap == Gap { source: "Paris", span: days(31, 59) }
}

test "a revision isn't traced to its own time, so it can be added again" {
  (first, revised) = (flow_of(6, 0, 31, "hires"), flow_of(7, 0, 31, "hires"))
  closing = opening().after(revised).after(flow_of(9, 31, 59, "hires"))
  total = opening().after(first).change_to(closing).plus(revised)
  expect total.known_amount() == Amount(17) and not total.is_estimated()
}

test "an outflow that's recorded once with each sign is taken to cancel" {
  closing = opening().after(flow_of(2, 0, 31, "left").negated()).after(flow_of(0, 31, 59, "left"))
  change = level_of(100, 31, "staff").change_to(closing)
  expect change.plus(flow_of(-2, 0, 31, "left")).known_amount() == Amount(-4)
}

test "a piece of a total can be added to another figure for the rest of its time" {
  total = flow_of(30, 0, 90, "hires").during(days(0, 60)).plus(flow_of(30, 60, 90, "hires"))
  expect total.amount() == Amount(50) and total.is_estimated()
}

test "the two ends of a transfer can't be added" {
  moved = flow_of(5, 0, 31, "moved")
  (from, to) = (level_of(10, 0, "a").after(moved.negated()), level_of(10, 0, "b").after(moved))
  expect from.plus(to) fails :counted_twice_at("moved", at) and at == day(31)
}

test "a reconciliation of no flows has a flow of zero, with no gap" {
  check = Reconciliation.of(opening(), [], level_of(100, 31, "staff"))
  expect check.verdict() == :balanced and check.flow.amount() == Amount(0)
}
