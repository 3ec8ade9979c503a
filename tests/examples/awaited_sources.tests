// Once a source has carried a level, its missing figure mustn't be taken for a zero.
import stockflow { Amount, Flow, Gap, Level, Reconciliation, Span, Verdict }
import /src/helpers { People, checking, month, monthly, reading, savings, transfer }

fn the_107() -> Level<People> {
  reading(100, 1, "staff").after(monthly(3, 1, "Berlin").plus(monthly(4, 1, "Paris")))
}

fn gap(source: Str, number: Int) -> Gap { Gap { source, span: month(number) } }

expect reading(100, 1, "staff").awaited.is_empty()
expect the_107().awaited == ["Berlin", "Paris"]

test "a level isn't carried past a source that drops out" {
  berlin = monthly(5, 2, "Berlin")
  expect the_107().after(berlin) fails :gaps(gaps) and gaps == [gap("Paris", 2)]

  closing = the_107().after(berlin.plus(monthly(0, 2, "Paris")))
  expect closing.amount() == Amount(112) and not closing.is_estimated()
}

test "a source that drops out is a gap if the flows are summed first, and then split" {
  flows = [monthly(3, 1, "Berlin"), monthly(4, 1, "Paris"), monthly(5, 2, "Berlin")]
  months = Flow.sum(flows).split([month(1), month(2)])
  expect reading(100, 1, "staff").after(months[0]).after(months[1]) fails :gaps(gaps)
    and gaps == [gap("Paris", 2)]
}

test "a source that drops out is a gap in a reconciliation" {
  (found, verdict) = each((112, Verdict.unconfirmed), (114, Verdict.unexplained(Amount(2))))
  check = Reconciliation.of(the_107(), [monthly(5, 2, "Berlin")], reading(found, 3, "staff"))
  expect check.verdict() == verdict and check.flow.gaps() == [gap("Paris", 2)]
}

test "an awaited source's gap is listed among the flow's own" {
  late = monthly(1, 3, "Oslo").plus(monthly(1, 3, "Rome"))
  expect the_107()
      .after(late.during(Span { start: month(2).start, end: month(3).end })) fails :gaps(gaps)
    and gaps.map(gap => "{gap}") == [
      "Berlin for 2026-02-01..2026-04-01",
      "Oslo for 2026-02-01..2026-03-01",
      "Paris for 2026-02-01..2026-04-01",
      "Rome for 2026-02-01..2026-03-01",
    ]
}

test "a source that has ended isn't awaited until it carries the level again" {
  february = the_107().with_ended(["Paris", "Rome"])
  expect february.awaited == ["Berlin"] and february.sources == ["Berlin", "Paris", "staff"]

  march = february.after(monthly(5, 2, "Berlin"))
  expect march.amount() == Amount(112) and not march.is_estimated()

  april = march.after(monthly(1, 3, "Berlin").plus(monthly(2, 3, "Paris")))
  expect april.amount() == Amount(115)
  expect april.after(monthly(1, 4, "Berlin")) fails :gaps(gaps) and gaps == [gap("Paris", 4)]
}

expect the_107().with_ended(["Rome", "staff"]) == the_107()

test "a level still holds a source that has ended" {
  closing = the_107().with_ended(["Paris"]).after(monthly(5, 2, "Berlin"))
  catch_up = reading(100, 2, "staff").change_to(closing)
  expect catch_up.plus(monthly(4, 1, "Paris")) fails :counted_twice("Paris", _)
}

test "a source that first appears in a later flow is taken to be new" {
  february = reading(100, 1, "staff").after(monthly(3, 1, "Berlin"))
  march = february.after(monthly(5, 2, "Berlin").plus(monthly(4, 2, "Paris")))
  expect march.amount() == Amount(112) and not march.is_estimated()
}

test "a reconciliation doesn't miss a source that has ended" {
  opening = the_107().with_ended(["Paris"])
  check = Reconciliation.of(opening, [monthly(5, 2, "Berlin")], reading(112, 3, "staff"))
  expect check.verdict() == :balanced
}

test "a flow from another time shows as a gap in a reconciliation, even if its source has ended" {
  january = [monthly(5, 1, "Berlin"), monthly(3, 1, "Paris")].list()
  february = [monthly(4, 2, "Berlin")].list()
  opening = reading(100, 1, "staff").after(Flow.sum(january)).with_ended(["Paris"])
  closing = reading(112, 3, "staff")
  expect Reconciliation.of(opening, february, closing).verdict() == :balanced

  check = Reconciliation.of(opening, january + february, closing)
  expect check.verdict() == :unconfirmed and check.flow.gaps() == [gap("Paris", 2)]
}

test "a reconciliation of no flows misses every awaited source" {
  check = Reconciliation.of(the_107(), [], reading(107, 3, "staff"))
  expect check.verdict() == :unconfirmed
  expect check.flow.gaps() == [gap("Berlin", 2), gap("Paris", 2)]
}

test "each reconciliation in a series misses what its own opening level awaits" {
  levels = [reading(104, 1, "staff"), the_107(), reading(112, 3, "staff"), reading(113, 4, "staff")]
  berlin = [monthly(3, 1, "Berlin"), monthly(5, 2, "Berlin"), monthly(1, 3, "Berlin")]
  checks = Reconciliation.of_each(levels, berlin)
  expect checks.map(check => check.verdict()) == [:balanced, :unconfirmed, :balanced]
  expect checks[1].flow.gaps() == [gap("Paris", 2)]
}

test "a change is a figure for all of its levels' sources" {
  measured = the_107().change_to(reading(112, 3, "staff"))
  expect the_107().after(measured).awaited == ["Berlin", "Paris", "staff"]

  // A reading awaits nothing, so nobody misses Paris on the way to this closing level.
  closing = reading(107, 2, "staff").after(monthly(5, 2, "Berlin"))
  expect the_107().after(the_107().change_to(closing)).amount() == Amount(112)
}

test "a transfer that has cancelled is listed once, and isn't awaited" {
  from = checking().after(monthly(300, 1, "salary").minus(transfer()))
  to = savings().after(transfer())
  total = from.plus(to)
  expect to.plus(from) == total
  expect total.amount() == Amount(1800) and not total.is_estimated()
  expect total.sources == ["checking", "salary", "savings", "transfer"]
  expect total.awaited == ["salary"]
  expect total.after(monthly(300, 2, "salary")).amount() == Amount(2100)
  expect checking().plus(savings()).change_to(total).amount() == Amount(300)
}

test "a transfer that has only partly cancelled is still awaited" {
  from = checking().after(transfer().negated()).after(monthly(50, 2, "transfer").negated())
  to = savings().after(transfer()).with_ended(["transfer"]).after(monthly(1, 2, "interest"))
  expect from.amount() == Amount(750) and to.amount() == Amount(701)

  total = from.plus(to)
  expect total.amount() == Amount(1451) and not total.is_estimated()
  expect total.awaited == ["interest", "transfer"]
}

test "a source that's only had zeros filled in is awaited, unless two levels shared it" {
  zeros = monthly(1, 2, "fees").during(month(1)).with_zeros_for(["fees"])
  expect checking().after(zeros).plus(reading(500, 2, "savings")).awaited == ["fees"]
  expect checking().after(zeros).plus(savings().after(zeros)).awaited.is_empty()
}
