// Checks that `split` and `split_in_steps` take time in proportion to their figures and pieces, in
// any order of spans.
import random
import stockflow { Amount, Flow, Span }
import ./support/jobs { Failed, confirm, hours_from, in_time }

const hours = 200_000

// A split takes under a second. Going through the figures for each span would take minutes.
const limit = 15s

data Liters {}

// Hours and days, with a few long spans among them, all in a random order.
fn drawn_spans(edit rng: random.Rng) -> List<Span> {
  var spans = List.filled_by(hours / 2, n => {
    length = if n < 3 { hours / 2 } else if n < 1000 { 24 } else { 1 }
    start = rng.below(hours - length + 1)
    hours_from(start, start + length)
  })

  rng.shuffle(edit spans)
  spans
}

fn confirm_split(job: Str, flow: Flow<Liters>, spans: [Span]) {
  pieces = in_time(job, limit, () => flow.split(spans))
  for at, span in spans {
    is_right = pieces[at].span == span and pieces[at].known_amount() == Amount(span.length() / 1h)
    if not is_right { fail Failed { job, reason: "the piece for {span} is wrong" } }
  }
}

// The spans go through the whole flow this many times, so their pieces add up to as many wholes.
fn confirm_steps(order: Str, flow: Flow<Liters>, spans: [Span], times: Int) {
  job = "{order}, in steps"
  pieces = in_time(job, limit, () => flow.split_in_steps(spans, Amount(1)))
  total = Amount.sum(pieces.map(piece => piece.amount()))
  confirm(job, total == flow.amount().scaled(times, 1), "its pieces don't add up")
}

// Spans of this many hours, which make up all of them. The first is shorter if there's an offset.
fn periods(length: Int, offset: Int = 0) -> List<Span> {
  List.filled_by((hours + offset).ceil_div(length), n => {
    hours_from(max(0, n * length - offset), min(hours, (n + 1) * length - offset))
  })
}

fn confirm_splits_in_steps(edit rng: random.Rng) {
  var each_hour = periods(1)
  flow = Flow.sum(List.filled_by(hours, n => {
    Flow<Liters>(Amount(n * 7919 % 1000).scaled(1, 2000), each_hour[n], "meter")
  }))

  confirm_steps("hours", flow, each_hour, times: 1)
  confirm_steps("hours, days and weeks", flow, each_hour + periods(24) + periods(168), times: 3)
  confirm_steps("crossing", flow, each_hour + periods(3) + periods(3, 1) + periods(2), times: 4)
  rng.shuffle(edit each_hour)
  confirm_steps("one figure", Flow(Amount(70_001), flow.span, "plan"), each_hour, times: 1)
}

fn main() {
  each_hour = List.filled_by(hours, n => hours_from(n, n + 1))
  flow = Flow.sum(each_hour.map(hour => Flow<Liters>(Amount(1), hour, "meter")))
  confirm_split("a total, and then its hours", flow, [flow.span].list() + each_hour)

  var rng = random.new(1)
  spans = drawn_spans(edit rng)
  confirm_split("at random", flow, spans)
  confirm_split("newest first", flow, spans.sorted_by(span => -span.start.micros()))
  confirm_split("by start", flow, spans.sorted_by(span => span.start))
  confirm_split("by end", flow, spans.sorted_by(span => span.end))
  confirm_splits_in_steps(edit rng)
}
