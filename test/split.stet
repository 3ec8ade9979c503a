// Checks that `split` takes time in proportion to its figures and pieces, in any order of spans.
import stockflow { Amount, Flow, Span }
import tasks

const hours = 200_000

// A split takes under a second. Going through the figures for each span would take minutes.
const limits = tasks.Limits { cpu: :total(15s) }

data Liters {}
data Failed { order: Text, reason: Text }

fn hours_from(start: Int, end: Int) -> Span {
  Span { start: Moment.epoch() + 1h * start, end: Moment.epoch() + 1h * end }
}

fn confirm_split(order: Str, flow: Flow<Liters>, spans: [Span]) {
  pieces = tasks.isolated(limits: limits, () => flow.split(spans)) catch tasks.StopReport(_) {
    fail Failed { order, reason: "it took too long" }
  }

  for at, span in spans {
    if pieces[at].span != span or pieces[at].known_amount() != Amount(span.length() / 1h) {
      fail Failed { order, reason: "the piece for {span} is wrong" }
    }
  }
}

fn main() {
  each_hour = List.filled_by(hours, n => hours_from(n, n + 1))
  flow = Flow.sum(each_hour.map(hour => Flow<Liters>(Amount(1), hour, "meter")))
  confirm_split("a total, and then its hours", flow, [flow.span].list() + each_hour)
}
