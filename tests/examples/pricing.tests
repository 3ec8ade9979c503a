// A priced value is an ordinary one in the new unit, and no price is guessed at without a mark.
import stockflow { Amount, Flow, Gap, Rate, Span, Tariff }
import /src/helpers { KWh, exactly, month, months, per_kwh, power, power_without_february_energy }

fn used(amount: Int, span: Span, source: Str = "meter") -> Flow<KWh> {
  Flow(Amount(amount), span, source)
}

fn meter() -> Flow<KWh> { used(310, month(1)).plus(used(280, month(2))) }

fn heater() -> Rate<KWh> { Rate(Amount(2), 1h, months(1, 2), "heater") }

test "each figure gets the price of its own time" {
  bill = meter().priced(power())
  expect "{bill}" == "193.8 during 2026-01-01..2026-03-01 from meter"
  expect "{bill.during(month(1))}" == "93 during 2026-01-01..2026-02-01 from meter"
}

test "a figure in which the price changes is an estimate, and its pieces keep their prices" {
  bill = used(590, months(1, 2)).priced(power())
  expect bill.amount() == exactly("193.8") and bill.is_estimated()
  january = bill.during(month(1))
  expect january.amount() == Amount(93) and january.is_estimated()
}

test "an equal price that follows is no change" {
  bill = used(590, months(1, 2)).priced(power(february_energy: "0.20"))
  expect bill.amount() == Amount(177) and not bill.is_estimated()
  expect bill.during(month(1)).is_estimated()
}

test "charges that change by opposite amounts are no change" {
  tariff = power().plus(per_kwh("0", month(1), "rebate")).plus(per_kwh("-0.06", month(2), "rebate"))
  bill = used(590, months(1, 2)).priced(tariff)
  expect bill.amount() == Amount(177) and not bill.is_estimated()
}

test "a steady rate is priced exactly" {
  cost = heater().priced(power())
  expect cost.to_flow().amount() == exactly("930.24") and not cost.is_estimated()
  february = cost.during(month(2))
  expect february.per(1h) == exactly("0.72") and not february.is_estimated()
}

test "an estimated price makes an estimate of just its own time" {
  (energy, expected) = each(("0.26", "483.84"), ("0.20", "403.2"))
  cost = heater().priced(power(energy, is_guess: true)).to_flow()
  (january, february) = (cost.during(month(1)), cost.during(month(2)))
  expect january.amount() == exactly("446.4") and not january.is_estimated()
  expect february.amount() == exactly(expected) and february.is_estimated()
}

test "an estimate stays one, even at a price of zero" {
  (price, expected) = each(("2", 62), ("0", 0), ("-1", -31))
  tariff = Tariff.of([per_kwh(price, month(1), "spot")])
  bill = used(59, months(1, 2)).during(month(1)).priced(tariff)
  expect bill.amount() == Amount(expected) and bill.is_estimated()
}

test "a flow or a rate that reaches beyond the tariff is refused" {
  flow = used(590, months(2, 3))
  missing = [Gap { source: "energy", span: month(3) }, Gap { source: "network", span: month(3) }]
  expect flow.priced(power()) fails :gaps(gaps) and gaps == missing
  expect Rate.from_flow(flow).priced(power()) fails :gaps(gaps) and gaps == missing
}

test "a tariff with a gap prices just the rest of its time" {
  tariff = power_without_february_energy()
  january = used(310, month(1))
  expect january.priced(tariff).amount() == Amount(93)

  // A price is needed even where the flow has no figure.
  expect each(meter(), january.during(months(1, 2))).priced(tariff) fails :gaps(gaps)
    and gaps == [Gap { source: "energy", span: month(2) }]
}

test "a flow keeps its gaps, whether it's added before or after pricing" {
  garage = used(100, month(1), "garage")
  bill =
    each(meter().plus(garage).priced(power()), meter().priced(power()).plus(garage.priced(power())))
  expect bill.known_amount() == exactly("223.8") and bill.sources == ["garage", "meter"]
  expect bill.gaps() == [Gap { source: "garage", span: month(2) }]
}

test "a figure can't be added to itself at another price" {
  january = used(310, month(1))
  other = Tariff.of([per_kwh("0.05", month(1), "tax")])
  expect january.priced(power()).plus(january.priced(other)) fails :counted_twice("meter", _)
}
