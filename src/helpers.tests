// Short ways to write the values that tests need. Time is in days since 1970.
import ./amount { Amount }
import ./flow { Flow }
import ./level { Level }
import ./price { Price }
import ./span { Span }
import ./tariff { Tariff }

pub data People {}
pub data Euros {}
pub data KWh {}

pub fn day(number: Int) -> Moment { Moment.epoch() + 24h * number }

pub fn days(start: Int, end: Int) -> Span { Span { start: day(start), end: day(end) } }

pub fn flow_of(amount: Int, start: Int, end: Int, source: Str) -> Flow<People> {
  Flow(Amount(amount), days(start, end), source)
}

pub fn level_of(amount: Int, at: Int, source: Str) -> Level<People> {
  Level(Amount(amount), day(at), source)
}

// These three go by the months of 2026, and a reading is on the first of its month.
pub fn month(number: Int) -> Span { Span.month(2026, number) }

pub fn monthly(amount: Int, number: Int, source: Str) -> Flow<People> {
  Flow(Amount(amount), month(number), source)
}

pub fn reading(amount: Int, number: Int, source: Str) -> Level<People> {
  Level(Amount(amount), month(number).start, source)
}

pub fn months(first: Int, last: Int) -> Span { month(first).extended_to(month(last)) }

pub fn exactly(number: Str) -> Amount { Amount.read(number) else panic("it's a number") }

pub fn per_kwh(price: Str, span: Span, source: Str, is_guess: Bool = false) -> Price<Euros, KWh> {
  Price(exactly(price), span, source, is_guess)
}

pub fn power_without_february_energy() -> Tariff<Euros, KWh> {
  Tariff.of([per_kwh("0.20", month(1), "energy"), per_kwh("0.10", months(1, 2), "network")])
}

pub fn power(february_energy: Str = "0.26", is_guess: Bool = false) -> Tariff<Euros, KWh> {
  power_without_february_energy().plus(per_kwh(february_energy, month(2), "energy", is_guess))
}
