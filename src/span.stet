// Stretches of time.
import time { Date }

// A span includes its start and not its end, so one month ends exactly where the next one starts.
pub data Span { start: Moment, end: Moment } where start < end

// Returns none unless the start is before the end.
pub fn Span.between(start: Moment, end: Moment) -> Span? {
  if start < end { Span { start, end } } else { none }
}

// A day in UTC. For another zone, work out the two moments and call `between`.
pub fn Span.day(date: Date) -> Span { Span { start: date.start_of_day(), end: end_of(date) } }

// The days from the first to the last, including both. Returns none if they're out of order.
pub fn Span.days(first: Date, last: Date) -> Span? {
  Span.between(first.start_of_day(), end_of(last))
}

pub fn Span.month(year: time.Year, month: time.Month) -> Span { months(year, month, month) }

pub fn Span.year(year: time.Year) -> Span { months(year, 1, 12) }

pub fn Span.length(self) -> Duration {
  claim result.micros() == @end.micros() - @start.micros() and result > 0s

  @end - @start
}

pub fn Span.has(self, moment: Moment) -> Bool { @start <= moment < @end }

pub fn Span.contains(self, other: Span) -> Bool { @start <= other.start and other.end <= @end }

// Returns the time that's in both spans, or none if they only touch or are apart.
pub fn Span.overlap(self, other: Span) -> Span? {
  claim every moment: Moment {
    (result is some(both) and both.has(moment)) == (@has(moment) and other.has(moment))
  }

  Span.between(max(@start, other.start), min(@end, other.end))
}

// Returns the shortest span that contains both.
pub fn Span.extended_to(self, other: Span) -> Span {
  Span { start: min(@start, other.start), end: max(@end, other.end) }
}

Span is Shown {
  fn text(self) -> Text { "{moment_text(@start)}..{moment_text(@end)}" }
}

// Returns the spans' positions, from the one that starts first to the one that starts last.
internal fn positions_by_start(spans: [Span]) -> List<Int> {
  claim every at in result { 0 <= at < spans.size }
  claim every at in 0..spans.size { result.has(at) }
  claim every next in 1..result.size { spans[result[next - 1]].start <= spans[result[next]].start }

  var positions = List.filled_by(spans.size, at => Int(at))
  positions.sort_by_int(at => spans[at].start.micros())
  positions
}

// Returns the items that overlap a span, by binary search. They have to be in time order, and
// apart.
internal fn overlapping<T>(items: [T], span: Span, span_of: pure fn(T) -> Span) -> [T] {
  later = items[items.partition_point(item => span_of(item).end <= span.start)..]
  later[..later.partition_point(item => span_of(item).start < span.end)]
}

// Returns the parts of this span that none of the others covers, in time order.
internal fn Span.uncovered_by(self, covered: [Span]) -> List<Span> {
  claim every moment: Moment {
    is_in_any(result, moment) == (@has(moment) and not is_in_any(covered, moment))
  }

  spans = covered.sorted_by(span => span.start)
  var uncovered = List<Span>(), reached = @start
  for at, span in spans {
    invariant @start <= reached and every done in spans[..at] { done.end <= reached }
    invariant every moment: Moment {
      is_in_any(uncovered, moment)
        == (@has(moment) and moment < reached and not is_in_any(spans, moment))
    }

    if Span.between(reached, min(span.start, @end)) is some(part) { uncovered.push(part) }
    reached = max(reached, span.end)
  }

  if Span.between(reached, @end) is some(part) { uncovered.push(part) }
  uncovered
}

internal spec fn is_in_any(spans: [Span], moment: Moment) -> Bool {
  any span in spans { span.has(moment) }
}

// Writes midnight in UTC as just its date.
internal fn moment_text(moment: Moment) -> Text { "{moment}".trim_suffix("T00:00:00.000Z") }

fn end_of(date: Date) -> Moment { date.start_of_day() + 24h }

fn months(year: time.Year, first: time.Month, last: time.Month) -> Span {
  Span.days(Date { year, month: first, day: 1 }, time.YearMonth { year, month: last }.last_day())
    else panic("the months are in order")
}
