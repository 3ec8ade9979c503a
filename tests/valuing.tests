// A level is worth what it was just before its moment, and stays the level that it was.
import stockflow { Amount, Flow, Level, Price, Span, Tariff }
import time { Date }
import /src/helpers { Euros, exactly, month, months }

data Liters {}

fn per_liter(price: Str, span: Span, source: Str, is_guess: Bool = false) -> Price<Euros, Liters> {
  Price(exactly(price), span, source, is_guess)
}

fn oil() -> Tariff<Euros, Liters> {
  Tariff.of([
    per_liter("2", month(1), "oil"),
    per_liter("3", month(2), "oil"),
    per_liter("2.5", month(3), "oil"),
  ])
}

fn on(day: Int, month: Int) -> Moment { Date { year: 2026, month, day }.start_of_day() }

fn tank(amount: Int, at: Moment, is_guess: Bool = false) -> Level<Liters> {
  Level(Amount(amount), at, "tank", is_guess)
}

fn liters(amount: Int, span: Span, source: Str) -> Flow<Liters> {
  Flow(Amount(amount), span, source)
}

fn february() -> Flow<Liters> {
  liters(50, month(2), "deliveries").minus(liters(30, month(2), "use"))
}

fn the_120() -> Level<Liters> { tank(100, on(1, 2)).after(february()) }

test "a level takes the price that held just before its moment" {
  (at, worth) =
    each((on(1, 1), 200), (on(1, 2), 200), (on(1, 2) + 1us, 300), (on(15, 2), 300), (on(1, 4), 250))
  value = tank(100, at).priced(oil())
  expect value == Level<Euros>(Amount(worth), at, "tank")
}

test "a level outside the tariff is refused" {
  (earliest, latest) = (on(1, 1) - 24h * 9_000_000, on(1, 1) + 24h * 9_000_000)
  moment = each(on(2, 4), on(1, 4) + 1us, on(1, 1) - 1us, earliest, latest)
  expect tank(100, moment).priced(oil()) fails :no_price_at(["oil"], at) and at == moment
}

test "a level is refused for just the sources that lack its price" {
  tariff = oil().plus(per_liter("1", month(2), "duty")).plus(per_liter("1", month(1), "freight"))
  expect tank(1, on(1, each(1, 2))).priced(tariff) fails :no_price_at(["duty"], _)
  expect tank(1, on(1, 3)).priced(tariff) fails :no_price_at(["freight"], _)
  expect tank(1, on(1, 4)).priced(tariff) fails :no_price_at(["duty", "freight"], _)
}

test "a level's value is an estimate if it or its price is" {
  tariff = oil().plus(per_liter("1", month(4), "oil", is_guess: true))
  expect tank(1, on(1, 4), is_guess: true).priced(tariff).is_estimated()
  expect not tank(1, on(1, 4)).priced(tariff).is_estimated()
  expect tank(1, on(1, 5)).priced(tariff).is_estimated()
}

test "a priced level keeps its sources and stocks, and what it awaits" {
  value = the_120().priced(oil())
  expect "{value}" == "360 at 2026-03-01 from deliveries, tank, use"
  expect value.stocks == ["tank"] and value.awaited == ["deliveries", "use"]
}

test "a priced level, or a priced change, still holds the flows that carried it" {
  closing = the_120().after(liters(0, month(3), "deliveries").plus(liters(0, month(3), "use")))
  opening = tank(120, on(1, 3))
  catch_up = each(
    opening.change_to(closing).priced(oil()),
    opening.priced(oil()).change_to(closing.priced(oil())),
  )
  expect catch_up.plus(february().priced(oil())) fails :counted_twice(_, span) and span == month(2)
}

test "a change that's divided by its prices still carries a priced level" {
  opening = tank(100, on(1, 1))
  change = opening.change_to(opening.after(liters(59, months(1, 2), "deliveries")))
  expect opening.priced(oil()).after(change.priced(oil())).amount() == Amount(346)
}
