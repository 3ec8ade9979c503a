// The rules that pricing must always keep, on drawn tariffs and flows. Time is in microseconds, so
// that a moment's difference shows.
import stockflow { Amount, Flow, Level, Price, Rate, Reconciliation, Span, Tariff }
import /src/helpers { Euros, KWh }

const length = 8

type Tick = Int where -1 <= it <= length + 1
type Small = Int where -2 <= it <= 3

// What a source has at each tick. Unless it starts anew there, its last price or figure goes on.
data Entry { starts_anew: Bool, amount: Small, is_guess: Bool }
type Timeline = [Entry; length]

fn tick(number: Int) -> Moment { Moment.epoch() + 1us * number }

fn ticks(start: Int, end: Int) -> Span { Span { start: tick(start), end: tick(end) } }

fn runs_of(timeline: Timeline) -> List<(Span, Entry)> {
  var runs = List<(Span, Entry)>(), start = 0
  for end in 1..=length {
    if end < length and not timeline[end].starts_anew { continue }
    runs.push((ticks(start, end), timeline[start]))
    start = end
  }

  runs
}

fn prices_of(timeline: Timeline, source: Str) -> List<Price<Euros, KWh>> {
  runs_of(timeline).map(((span, entry)) => {
    Price<Euros, KWh>(Amount(entry.amount).scaled(1, 3), span, source, entry.is_guess)
  })
}

fn flows_of(timeline: Timeline, source: Str) -> List<Flow<KWh>> {
  runs_of(timeline).map(((span, entry)) => {
    Flow<KWh>(Amount(entry.amount), span, source, entry.is_guess)
  })
}

fn all_prices(charges: [Timeline; 2]) -> List<Price<Euros, KWh>> {
  prices_of(charges[0], "energy") + prices_of(charges[1], "network")
}

test "pricing gives one amount, before or after adding and dividing" (
  charges: [Timeline; 2],
  meters: [Timeline; 2],
  cuts: Timeline,
) {
  tariff = Tariff.of(all_prices(charges))
  flows = flows_of(meters[0], "house") + flows_of(meters[1], "garage")
  bill = Flow.sum(flows).priced(tariff)
  expect Flow.sum(flows.map(flow => flow.priced(tariff))).amount() == bill.amount()

  spans = runs_of(cuts).map(run => run.0)
  amounts = bill.split(spans).map(piece => piece.amount())
  expect Flow.sum(flows).split(spans).map(piece => piece.priced(tariff).amount()) == amounts
  expect Amount.sum(amounts) == bill.amount()
}

test "a revaluation closes the books after every flow" (
  charges: [Timeline; 2],
  meter: Timeline,
  opening: i8,
) {
  tariff = Tariff.of(all_prices(charges))
  var level = Level<KWh>(Amount(opening), tick(0), "battery")
  var books = level.priced(tariff)
  for flow in flows_of(meter, "meter") {
    changes = [flow.priced(tariff), level.revaluation(flow, tariff)]
    level = level.after(flow)
    expect Reconciliation.of(books, changes, level.priced(tariff)).verdict() is not :unexplained(_)
    books = books.after(Flow.sum(changes))
    expect books.amount() == level.priced(tariff).amount()
  }
}

test "nothing is revalued while the total price holds" (
  charge: Timeline,
  meter: Timeline,
  opening: i8,
  total: i8,
) {
  prices = prices_of(charge, "energy")
  rebates = prices.map(price => {
    Price<Euros, KWh>(Amount(total).minus(price.amount()), price.span, "rebate")
  })

  level = Level<KWh>(Amount(opening), tick(0), "battery")
  gain = level.revaluation(Flow.sum(flows_of(meter, "meter")), Tariff.of(prices + rebates))
  expect gain.amount().is_zero()
}

// A guess is left out here, and its gaps are compared with those of flows for the same times.
test "a missing price is never taken for zero" (charges: [Timeline; 2], start: Tick, end: Tick) {
  prices = all_prices(charges).filter(price => not price.is_estimated())
  if prices.is_empty() { return }
  tariff = Tariff.of(prices)
  alike = Flow.sum(prices.map(price => Flow<KWh>(Amount(1), price.span, price.sources[0])))
  expect (tariff.span, tariff.sources, tariff.gaps()) == (alike.span, alike.sources, alike.gaps())

  level = Level<KWh>(Amount(1), tick(end), "battery")
  instant = if level.at == tariff.span.start { ticks(end, end + 1) } else { ticks(end - 1, end) }
  lacking = alike.during(instant).gaps().map(gap => gap.source)
  if lacking.is_empty() {
    current = prices.filter(price => price.span.contains(instant))
    expect level.priced(tariff).amount() == Amount.sum(current.map(price => price.amount()))
  } else {
    expect level.priced(tariff) fails :no_price_at(names, at)
      and names == lacking
      and at == level.at
  }

  span = Span.between(tick(min(start, end)), tick(max(start, end))) else return
  rate = Rate<KWh>(Amount(1), 1us, span, "heater")
  missing = alike.during(span).gaps()
  if missing.is_empty() {
    expect not rate.priced(tariff).is_estimated()
  } else {
    expect rate.priced(tariff) fails :gaps(gaps) and gaps == missing
  }
}
