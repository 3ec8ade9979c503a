// Short ways to write the values that tests need. Time is in days since 1970.
import ./amount { Amount }
import ./flow { Flow }
import ./level { Level }
import ./span { Span }

pub data People {}

pub fn day(number: Int) -> Moment { Moment.epoch() + 24h * number }

pub fn days(start: Int, end: Int) -> Span { Span { start: day(start), end: day(end) } }

pub fn flow_of(amount: Int, start: Int, end: Int, source: Str) -> Flow<People> {
  Flow(Amount(amount), days(start, end), source)
}

pub fn level_of(amount: Int, at: Int, source: Str) -> Level<People> {
  Level(Amount(amount), day(at), source)
}

// These three go by the months of 2026, and a reading is on the first of its month.
pub fn month(number: Int) -> Span { Span.month(2026, number) }

pub fn monthly(amount: Int, number: Int, source: Str) -> Flow<People> {
  Flow(Amount(amount), month(number), source)
}

pub fn reading(amount: Int, number: Int, source: Str) -> Level<People> {
  Level(Amount(amount), month(number).start, source)
}
