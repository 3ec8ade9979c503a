import time { Date }
import ./helpers { Euros, KWh, month, months, per_kwh, power, power_without_february_energy }

test "prices combine in any order" {
  var prices = [
    per_kwh("0.20", month(1), "energy"),
    per_kwh("0.10", months(1, 2), "network"),
    per_kwh("0.26", month(2), "energy"),
  ]

  prices.swap(0, each(0..3))
  prices.swap(1, each(1..3))
  tariff = Tariff.of(prices)
  expect tariff.span == months(1, 2) and tariff.sources == ["energy", "network"]
  expect not tariff.has_gaps() and not tariff.is_estimated()
}

test "a tariff has a gap wherever one of its sources has no price" {
  expect power_without_february_energy().gaps() == [Gap { source: "energy", span: month(2) }]
  expect power().plus(per_kwh("0", month(4), "levy")).gaps() == [
    Gap { source: "energy", span: months(3, 4) },
    Gap { source: "levy", span: months(1, 3) },
    Gap { source: "network", span: months(3, 4) },
  ]
}

test "two prices for one source and time are refused, even if they're equal" {
  fifteenth = Span.day(Date { year: 2026, month: 1, day: 15 })
  another = per_kwh(each("0.20", "0.25"), fifteenth, "energy")
  expect power().plus(another) fails :counted_twice("energy", span) and span == fifteenth
}

expect Tariff<Euros, KWh>.of([]) fails :nothing_to_combine
