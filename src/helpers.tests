// Short ways to write the values that tests need. Time is in days since 1970.
import ./span { Span }

pub fn day(number: Int) -> Moment { Moment.epoch() + 24h * number }

pub fn days(start: Int, end: Int) -> Span { Span { start: day(start), end: day(end) } }
