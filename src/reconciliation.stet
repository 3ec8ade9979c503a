// Checks whether the flows between two levels account for the change.
import ./amount { Amount, add_up_to, are_equal }
import ./figure { counts_nothing_twice }
import ./flow { Flow }
import ./level { Level }
import ./refusal { Refusal }
import ./sources { unmatched }
import ./span { Span }

pub type Verdict =
  | balanced
  // The amounts agree, but only with estimates, gaps or levels of different stocks.
  | unconfirmed
  // The closing level is higher than the flows account for by this much, or lower if it's negative.
  | unexplained(Amount)

pub type Reconciliation<Unit> {
  pub readonly opening: Level<Unit>,
  // The net flow between the levels. Its gaps are the first place to look for a difference.
  pub readonly flow: Flow<Unit>,
  pub readonly closing: Level<Unit>,
  // The flow's known amount, and the opening level plus that.
  pub readonly explained: Amount,
  pub readonly expected: Amount,
}
  claim @flow.span.start == @opening.at and @flow.span.end == @closing.at
  claim add_up_to(@opening.amount(), @explained, @expected)

// Takes the flows' sum during the time between the levels, so outflows have to be negative. It's
// refused only if the levels are out of order, or the flows count something twice.
pub fn Reconciliation.of(
  opening: Level<Unit>,
  flows: [Flow<Unit>],
  closing: Level<Unit>,
) -> Reconciliation<Unit> fails Refusal {
  spec given = flows.flat_map(flow => flow.figures)
  claim succeeds == (opening.at < closing.at and counts_nothing_twice(given))
  claim if succeeds { result.opening == opening and result.closing == closing }

  span = opening.span_to(closing)
  compared(opening, net_flow(flows, span).during(span), closing)
}

// Reconciles each level with the next, which shows when a difference arose. The levels have to be
// in time order, and there have to be at least two.
pub fn Reconciliation.of_each(
  levels: [Level<Unit>],
  flows: [Flow<Unit>],
) -> List<Reconciliation<Unit>> fails Refusal {
  spans = Level.spans_between(levels)
  pieces = net_flow(flows, spans[0]).split(spans)
  List.filled_by(spans.size, at => compared(levels[at], pieces[at], levels[at + 1]))
}

pub fn Reconciliation.verdict(self) -> Verdict {
  spec agree = are_equal(@expected.value(), @closing.amount().value())
  claim (result is :unexplained(_)) == not agree
  claim if result is :unexplained(difference) {
    add_up_to(@expected, difference, @closing.amount())
  }

  claim (result is :balanced)
    == (agree
      and not @is_estimated()
      and @flow.is_complete()
      and @opening.stocks == @closing.stocks)

  actual = @closing.amount()
  if @expected.compare(actual) != 0 { return :unexplained(actual.minus(@expected)) }
  is_in_doubt = @is_estimated() or @flow.has_gaps() or @opening.stocks != @closing.stocks
  if is_in_doubt { :unconfirmed } else { :balanced }
}

pub fn Reconciliation.is_estimated(self) -> Bool {
  @opening.is_estimated() or @flow.is_estimated() or @closing.is_estimated()
}

// The stocks that are in only one of the two levels.
pub fn Reconciliation.unmatched_stocks(self) -> List<Text> {
  unmatched(@opening.stocks, @closing.stocks)
}

Verdict is Shown {
  fn text(self) -> Text {
    match self {
      :balanced => "balanced"
      :unconfirmed => "unconfirmed"
      :unexplained(difference) => "{difference} unexplained"
    }
  }
}

pub Reconciliation<Unit> is Shown {
  fn text(self) -> Text {
    var text = "{@flow.span}: expected {@expected}, found {@closing.amount()}, {@verdict()}"
    if @is_estimated() { text.add(" (estimated)") }
    for gap in @flow.gaps() { text.add("; missing {gap}") }
    for stock in @unmatched_stocks() { text.add("; only one level includes {stock}") }
    text
  }
}

// With no flows, any change is unexplained.
fn net_flow<Unit>(flows: [Flow<Unit>], span: Span) -> Flow<Unit> fails Refusal {
  if flows.is_empty() { Flow.empty(span) } else { Flow.sum(flows) }
}

fn compared<Unit>(
  take opening: Level<Unit>,
  take flow: Flow<Unit>,
  take closing: Level<Unit>,
) -> Reconciliation<Unit> {
  proved require flow.span.start == opening.at and flow.span.end == closing.at
  claim result.explained == result.flow.known_amount()

  explained = flow.known_amount()
  expected = opening.amount().plus(explained)
  Reconciliation { opening, flow, closing, explained, expected }
}
