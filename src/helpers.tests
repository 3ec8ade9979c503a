// Short ways to write the values that tests need. Time is in days since 1970.
import ./amount { Amount }
import ./flow { Flow }
import ./level { Level }
import ./span { Span }

pub data People {}

pub fn day(number: Int) -> Moment { Moment.epoch() + 24h * number }

pub fn days(start: Int, end: Int) -> Span { Span { start: day(start), end: day(end) } }

pub fn flow_of(amount: Int, start: Int, end: Int, source: Str) -> Flow<People> {
  Flow(Amount(amount), days(start, end), source)
}

pub fn level_of(amount: Int, at: Int, source: Str) -> Level<People> {
  Level(Amount(amount), day(at), source)
}
