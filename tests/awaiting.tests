// Once a source has carried a level, its missing figure mustn't be taken for a zero.
import stockflow { Amount, Flow, Gap, Level, Reconciliation, Verdict }
import /src/helpers { People, month, monthly, reading }

fn the_107() -> Level<People> {
  reading(100, 1, "staff").after(monthly(3, 1, "Berlin").plus(monthly(4, 1, "Paris")))
}

fn gap(source: Str, number: Int) -> Gap { Gap { source, span: month(number) } }

test "a level isn't carried past a source that drops out" {
  berlin = monthly(5, 2, "Berlin")
  expect the_107().after(berlin) fails :gaps(gaps) and gaps == [gap("Paris", 2)]

  closing = the_107().after(berlin.plus(monthly(0, 2, "Paris")))
  expect closing.amount() == Amount(112) and not closing.is_estimated()
}

test "a source that drops out is a gap in a reconciliation" {
  (found, verdict) = each((112, Verdict.unconfirmed), (114, Verdict.unexplained(Amount(2))))
  check = Reconciliation.of(the_107(), [monthly(5, 2, "Berlin")], reading(found, 3, "staff"))
  expect check.verdict() == verdict and check.flow.gaps() == [gap("Paris", 2)]
}
