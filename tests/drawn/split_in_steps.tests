// The rules that a split in steps must always keep, on drawn flows and spans, in any order and with
// any overlaps. The exact pieces come from `split`.
import stockflow { Amount, Flow, Span }
import /src/helpers { People, days }

const length = 6

type Day = Int where 0 <= it < length
type Sixths = Int where -9 <= it <= 20
type Step = Int where 1 <= it <= 4

// A day's figure. It's often zero, so that spans can skip it.
data Entry { sixths: Sixths, is_zero: Bool, is_guess: Bool }

// One way to cut all of the days into spans. It says which days start one.
type Cuts = [Bool; length]

// The last day makes the total a whole number of any step, unless it's to be uneven.
fn drawn_flow(entries: [Entry; length], is_uneven: Bool) -> Flow<People> {
  var sixths = entries.map(entry => if entry.is_zero { 0 } else { Int(entry.sixths) })
  if not is_uneven { sixths[length - 1] -= sixths.sum() % 36 }
  Flow.sum(List.filled_by(length, n => {
    Flow<People>(Amount(sixths[n]).scaled(1, 6), days(n, n + 1), "hires", entries[n].is_guess)
  }))
}

fn spans_of(cuts: Cuts) -> List<Span> {
  var spans = List<Span>(), start = 0
  for end in 1..=length {
    if end < length and not cuts[end] { continue }
    spans.push(days(start, end))
    start = end
  }

  spans
}

// In these tests a step is some halves, and an amount is a whole number of sixths.
fn sixths_in(flow: Flow<People>) -> Int {
  "{flow.amount().scaled(6, 1)}".to_int() else panic("it's in sixths")
}

fn nearest(sixths: Int, step: Int) -> Int {
  below = sixths.floor_div(step)
  twice_over = 2 * (sixths - below * step)
  step
    * if twice_over < step or (twice_over == step and below % 2 == 0) { below } else { below + 1 }
}

// Returns the total of each choice of spans that has every day just once, apart from days of zero.
fn totals_of(flow: Flow<People>, spans: [Span], amounts: [Int]) -> Set<Int> {
  busy = List.filled_by(length, n => days(n, n + 1)).filter(day => sixths_in(flow.during(day)) != 0)

  // These are the totals that have just the first so many of those days.
  var totals = List.filled(busy.size + 1, Set<Int>())
  totals[0].add(0)
  for done in 0..busy.size {
    for at, span in spans {
      if busy.find_where(day => span.contains(day)) != done { continue }
      reached = done + busy.count(day => span.contains(day))
      totals[reached].extend(totals[done].map(total => total + amounts[at]))
    }
  }

  totals[busy.size]
}

// Returns the pieces in sixths.
fn checked_split(flow: Flow<People>, spans: [Span], halves: Int) -> List<Int> {
  step = 3 * halves
  whole = nearest(sixths_in(flow), step)
  exact = flow.split(spans)
  pieces = flow.split_in_steps(spans, Amount(halves).scaled(1, 2))
  expect pieces.size == spans.size
  for at, piece in pieces {
    moved = sixths_in(piece) - sixths_in(exact[at])
    expect sixths_in(piece) % step == 0 and moved.abs() < step
    expect if moved == 0 { piece == exact[at] } else { piece.is_estimated() }
    expect piece.span == spans[at] and piece.sources == flow.sources
  }

  amounts = pieces.map(piece => sixths_in(piece))
  expect totals_of(flow, spans, amounts).all(total => total == whole)
  amounts
}

test "every way to make up the whole adds up to it, at its nearest step" (
  entries: [Entry; length],
  is_uneven: Bool,
  ways: [Cuts; 4],
  halves: Step,
) {
  (flow, spans) = (drawn_flow(entries, is_uneven), ways.flat_map(cuts => spans_of(cuts)))
  amounts = checked_split(flow, spans, halves)
  expect checked_split(flow.negated(), spans, halves) == amounts.map(amount => -amount)
  expect checked_split(flow, spans.reversed(), halves) == amounts.reversed()
}

test "as few pieces as possible miss their nearest step" (
  entries: [Entry; length],
  is_uneven: Bool,
  cuts: Cuts,
  halves: Step,
) {
  (flow, spans, step) = (drawn_flow(entries, is_uneven), spans_of(cuts), 3 * halves)
  amounts = checked_split(flow, spans, halves)
  plain = flow.split(spans).map(piece => nearest(sixths_in(piece), step))
  misses = List.filled_by(spans.size, at => amounts[at] != plain[at]).count(is_miss => is_miss)
  expect misses == (plain.sum() - nearest(sixths_in(flow), step)).abs() / step
}

test "each piece is at its nearest step, unless that would lose some of the whole" (
  entries: [Entry; length],
  is_uneven: Bool,
  bounds: List<(Day, Day)>,
  halves: Step,
) {
  flow = drawn_flow(entries, is_uneven)
  spans = bounds.map(((a, b)) => days(min(a, b), max(a, b) + 1))
  plain = flow.split(spans).map(piece => nearest(sixths_in(piece), 3 * halves))
  amounts = checked_split(flow, spans, halves)
  if totals_of(flow, spans, plain).all(total => total == nearest(sixths_in(flow), 3 * halves)) {
    expect amounts == plain
  }
}

type DayCount = Int where 1 <= it <= 40

test "no run of days gets a whole step more or less than its part of an even flow" (
  total: i8,
  count: DayCount,
) {
  flow = Flow<People>(Amount(total), days(0, count), "hires")
  pieces = flow.split_in_steps(List.filled_by(count, n => days(n, n + 1)), Amount(1))
  amounts = pieces.map(piece => sixths_in(piece) / 6)
  for start in 0..count {
    for end in start..=count {
      expect (amounts[start..end].sum() * count - total * (end - start)).abs() < count
    }
  }
}
