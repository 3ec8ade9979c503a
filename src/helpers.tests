// Short ways to write the values that tests need. Time is in days since 1970.
import time { Date }
import ./amount { Amount }
import ./flow { Flow }
import ./level { Level }
import ./price { Price }
import ./span { Span }
import ./tariff { Tariff }

pub data People {}
pub data Euros {}
pub data KWh {}
pub data Liters {}

pub fn day(number: Int) -> Moment { Moment.epoch() + 24h * number }

pub fn days(start: Int, end: Int) -> Span { Span { start: day(start), end: day(end) } }

pub fn flow_of(amount: Int, start: Int, end: Int, source: Str) -> Flow<People> {
  Flow(Amount(amount), days(start, end), source)
}

pub fn level_of(amount: Int, at: Int, source: Str) -> Level<People> {
  Level(Amount(amount), day(at), source)
}

// These three go by the months of 2026, and a reading is on the first of its month.
pub fn month(number: Int) -> Span { Span.month(2026, number) }

pub fn monthly(amount: Int, number: Int, source: Str) -> Flow<People> {
  Flow(Amount(amount), month(number), source)
}

pub fn reading(amount: Int, number: Int, source: Str) -> Level<People> {
  Level(Amount(amount), month(number).start, source)
}

pub fn months(first: Int, last: Int) -> Span { month(first).extended_to(month(last)) }

pub fn on(day: Int, month: Int) -> Moment { Date { year: 2026, month, day }.start_of_day() }

pub fn transfer() -> Flow<People> { monthly(200, 1, "transfer") }

pub fn checking() -> Level<People> { reading(1000, 1, "checking") }

pub fn savings() -> Level<People> { reading(500, 1, "savings") }

// A level of 0 that the flow has carried.
pub fn carried<Unit>(stock: Str, flow: Flow<Unit>) -> Level<Unit> {
  Level<Unit>(Amount(0), flow.span.start, stock).after(flow)
}

// The total of two levels, each of which one of the flows has carried.
pub fn total_of_two(first: Flow<People>, second: Flow<People>) -> Level<People> {
  carried("A", first).plus(carried("B", second))
}

// The change of a level that the flow has carried.
pub fn change_by(flow: Flow<People>, stock: Str = "staff") -> Flow<People> {
  opening = Level<People>(Amount(100), flow.span.start, stock)
  opening.change_to(opening.after(flow))
}

pub fn exactly(number: Str) -> Amount { Amount.read(number) else panic("it's a number") }

pub fn per_kwh(price: Str, span: Span, source: Str, is_guess: Bool = false) -> Price<Euros, KWh> {
  Price(exactly(price), span, source, is_guess)
}

pub fn power_without_february_energy() -> Tariff<Euros, KWh> {
  Tariff.of([per_kwh("0.20", month(1), "energy"), per_kwh("0.10", months(1, 2), "network")])
}

pub fn power(february_energy: Str = "0.26", is_guess: Bool = false) -> Tariff<Euros, KWh> {
  power_without_february_energy().plus(per_kwh(february_energy, month(2), "energy", is_guess))
}

pub fn per_liter(
  price: Str,
  span: Span,
  source: Str,
  is_guess: Bool = false,
) -> Price<Euros, Liters> {
  Price(exactly(price), span, source, is_guess)
}

pub fn oil(march_price: Str = "2.5") -> Tariff<Euros, Liters> {
  Tariff.of([
    per_liter("2", month(1), "oil"),
    per_liter("3", month(2), "oil"),
    per_liter(march_price, month(3), "oil"),
  ])
}

pub fn tank(amount: Int, at: Moment, is_guess: Bool = false) -> Level<Liters> {
  Level(Amount(amount), at, "tank", is_guess)
}

pub fn liters(amount: Int, span: Span, source: Str) -> Flow<Liters> {
  Flow(Amount(amount), span, source)
}

// February's deliveries, less its use.
pub fn net_deliveries() -> Flow<Liters> {
  liters(50, month(2), "deliveries").minus(liters(30, month(2), "use"))
}

pub fn the_120() -> Level<Liters> { tank(100, on(1, 2)).after(net_deliveries()) }
