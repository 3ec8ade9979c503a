// A level is valued at the price just before its moment, and a revaluation explains the rest.
import stockflow { Amount, Flow, Gap, Level, Reconciliation, Span }
import /src/helpers {
  Euros, liters, month, months, net_deliveries, oil, on, per_liter, tank, the_120,
}

test "a level takes the price that held just before its moment" {
  (at, worth) =
    each((on(1, 1), 200), (on(1, 2), 200), (on(1, 2) + 1us, 300), (on(15, 2), 300), (on(1, 4), 250))
  value = tank(100, at).priced(oil())
  expect value == Level<Euros>(Amount(worth), at, "tank")
}

test "a level outside the tariff is refused" {
  (earliest, latest) = (on(1, 1) - 24h * 9_000_000, on(1, 1) + 24h * 9_000_000)
  moment = each(on(2, 4), on(1, 4) + 1us, on(1, 1) - 1us, earliest, latest)
  expect tank(100, moment).priced(oil()) fails :no_price_at(["oil"], at) and at == moment
}

test "a level is refused for just the sources that lack its price" {
  tariff = oil().plus(per_liter("1", month(2), "duty")).plus(per_liter("1", month(1), "freight"))
  expect tank(1, on(1, each(1, 2))).priced(tariff) fails :no_price_at(["duty"], _)
  expect tank(1, on(1, 3)).priced(tariff) fails :no_price_at(["freight"], _)
  expect tank(1, on(1, 4)).priced(tariff) fails :no_price_at(["duty", "freight"], _)
}

test "a level's value is an estimate if it or its price is" {
  tariff = oil().plus(per_liter("1", month(4), "oil", is_guess: true))
  expect tank(1, on(1, 4), is_guess: true).priced(tariff).is_estimated()
  expect not tank(1, on(1, 4)).priced(tariff).is_estimated()
  expect tank(1, on(1, 5)).priced(tariff).is_estimated()
}

test "a priced level keeps its sources and stocks, and what it awaits" {
  value = the_120().priced(oil())
  expect "{value}" == "360 at 2026-03-01 from deliveries, tank, use"
  expect value.stocks == ["tank"] and value.awaited == ["deliveries", "use"]
}

test "a change that's divided by its prices still carries a priced level" {
  opening = tank(100, on(1, 1))
  change = opening.change_to(opening.after(liters(59, months(1, 2), "deliveries")))
  expect opening.priced(oil()).after(change.priced(oil())).amount() == Amount(346)
}

test "a revaluation explains what a price rise added" {
  opening = tank(100, on(1, 2))
  (moved, gain) = (net_deliveries().priced(oil()), opening.revaluation(net_deliveries(), oil()))
  expect moved.amount() == Amount(60)
  expect gain == Flow<Euros>(Amount(100), month(2), "tank")

  (found, verdict) = each((120, "balanced"), (118, "-6 unexplained"))
  closing = tank(found, on(1, 3)).priced(oil())
  expect "{Reconciliation.of(opening.priced(oil()), [moved, gain], closing).verdict()}" == verdict
  expect opening.priced(oil()).change_to(closing).plus(gain) fails :counted_twice("tank", _)
}

test "a revaluation is an estimate if the price changes inside a figure" {
  (opening, deliveries) = (tank(100, on(1, 1)), liters(59, months(1, 2), "deliveries"))
  (moved, gain) = (deliveries.priced(oil()), opening.revaluation(deliveries, oil()))
  expect moved.amount() == Amount(146) and moved.is_estimated()
  expect gain.amount() == Amount(131) and gain.is_estimated()

  closing = opening.after(deliveries).priced(oil())
  expect closing.amount() == Amount(477) and not closing.is_estimated()
}

test "there's no revaluation while the opening price holds" {
  gain = tank(100, on(1, 1)).revaluation(liters(31, month(1), "deliveries"), oil())
  expect gain.amount() == Amount(0) and not gain.is_estimated()
}

test "a revaluation is an estimate if just its opening price is" {
  tariff = oil().plus(per_liter("1", Span.month(2025, 12), "oil", is_guess: true))
  gain = tank(100, on(1, 1)).revaluation(liters(31, month(1), "deliveries"), tariff)
  expect gain.amount() == Amount(100) and gain.is_estimated()
}

test "revaluations follow one another, and need every awaited source" {
  deliveries = liters(10, month(3), "deliveries")
  expect the_120().revaluation(deliveries, oil()) fails :gaps(gaps)
    and gaps == [Gap { source: "use", span: month(3) }]

  march = deliveries.minus(liters(40, month(3), "use"))
  (moved, loss) = (march.priced(oil()), the_120().revaluation(march, oil()))
  expect loss == Flow<Euros>(Amount(-60), month(3), "tank") and moved.amount() == Amount(-75)

  closing = the_120().priced(oil()).after(moved.plus(loss))
  expect closing.amount() == Amount(225) and closing.awaited == ["deliveries", "tank", "use"]
  expect tank(100, on(1, 2)).revaluation(net_deliveries(), oil()).plus(loss).amount() == Amount(40)
}

test "a revaluation is refused whenever carrying or pricing is" {
  expect tank(1, on(1, 1)).revaluation(net_deliveries(), oil()) fails :different_moments(_, _)
  expect tank(1, on(1, 3)).revaluation(liters(1, months(3, 4), "use"), oil()) fails :gaps(gaps)
    and gaps == [Gap { source: "oil", span: month(4) }]

  // All of May has a price, but the level that opens it needs April's.
  tariff = oil().plus(per_liter("1", month(5), "oil"))
  expect tank(1, on(1, 5)).revaluation(liters(1, month(5), "use"), tariff) fails :no_price_at(_, at)
    and at == on(1, 5)
}

test "a total's revaluation is from all of its stocks" {
  both = tank(100, on(1, 2)).plus(Level(Amount(10), on(1, 2), "barrel"))
  gain = both.revaluation(net_deliveries(), oil())
  expect gain.amount() == Amount(110) and gain.sources == ["barrel", "tank"]
}
