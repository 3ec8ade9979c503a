// Checks whether the flows between two levels account for the change.
import ./amount { Amount, add_up_to }
import ./figure { are_parts_of, counts_nothing_twice, parts_are_of_all }
import ./flow { Flow }
import ./level { Level, are_a_series }
import ./refusal { Refusal }
import ./sources { have_same_names, unmatched }
import ./span { Span }

pub type Verdict =
  | balanced
  // The amounts agree, but only with estimates, gaps or levels of different stocks.
  | unconfirmed
  // The closing level is higher than the flows account for by this much, or lower if it's negative.
  | unexplained(Amount)

pub type Reconciliation<Unit> {
  pub readonly opening: Level<Unit>,
  // The net flow between the levels. Its gaps are the first place to look for a difference.
  pub readonly flow: Flow<Unit>,
  pub readonly closing: Level<Unit>,
  // The flow's known amount, and the opening level plus that.
  pub readonly explained: Amount,
  pub readonly expected: Amount,
}
  claim @flow.span.start == @opening.at and @flow.span.end == @closing.at
  claim @opening.can_take(@flow)
  claim every name in @opening.awaited { @flow.sources.has(name) }
  claim @explained == @flow.known_amount()
  claim add_up_to(@opening.amount(), @explained, @expected)

// Takes the flows' sum during the time between the levels, so outflows have to be negative. It's
// refused only if the levels are out of order, or the flows count something twice, whether among
// themselves or with the opening level. A source that the opening level awaits, and that they lack,
// is a gap in its flow.
pub fn Reconciliation.of(
  opening: Level<Unit>,
  flows: [Flow<Unit>],
  closing: Level<Unit>,
) -> Reconciliation<Unit> fails Refusal {
  spec given = flows.flat_map(flow => flow.figures)
  spec is_valid = opening.at < closing.at and counts_nothing_twice(given)
  spec is_ordinary =
    not flows.any(flow => flow.has_level_changes()) and opening.holds_only_its_past()
  claim is_valid or fails
  claim if is_valid and is_ordinary { succeeds }
  claim if succeeds { result.opening == opening and result.closing == closing }
  claim if succeeds { result.is_drawn_from(flows) }

  span = opening.span_to(closing)
  total = net_flow(flows, span)
  flow = total.during(span)
  proof parts_are_of_all(flow.figures, total.figures, given, span)
  compared(opening, flow.awaiting(opening.awaited), closing)
}

// Reconciles each level with the next, which shows when a difference arose. The levels have to be
// in time order, and there have to be at least two.
pub fn Reconciliation.of_each(
  levels: [Level<Unit>],
  flows: [Flow<Unit>],
) -> List<Reconciliation<Unit>> fails Refusal {
  spec given = flows.flat_map(flow => flow.figures)
  spec is_valid = are_a_series(levels) and counts_nothing_twice(given)
  spec is_ordinary = not flows.any(flow => flow.has_level_changes())
    and every level in levels { level.holds_only_its_past() }
  claim is_valid or fails
  claim if is_valid and is_ordinary { succeeds }
  claim if succeeds {
    result.size == levels.size - 1 and every at, check in result {
      check.opening == levels[at] and check.closing == levels[at + 1] and check.is_drawn_from(flows)
    }
  }

  spans = Level.spans_between(levels)
  total = net_flow(flows, spans[0])
  pieces = total.split(spans)
  prove every piece in pieces { are_parts_of(piece.figures, given, piece.span) } by {
    parts_are_of_all(piece.figures, total.figures, given, piece.span)
  }

  var checks = List<Reconciliation<Unit>>()
  for at, piece in pieces {
    invariant checks.size == at and every done, check in checks {
      identical(check.opening, levels[done])
        and check.is_drawn_from(flows)
        and identical(check.closing, levels[done + 1])
    }

    latest = compared(levels[at], piece.awaiting(levels[at].awaited), levels[at + 1])
    prove latest.is_drawn_from(flows)
    checks.push(latest)
  }

  checks
}

pub fn Reconciliation.verdict(self) -> Verdict {
  spec agree = add_up_to(@opening.amount(), @flow.known_amount(), @closing.amount())
  claim (result is :unexplained(_)) == not agree
  claim if result is :unexplained(difference) {
    add_up_to(@expected, difference, @closing.amount())
  }

  claim (result is :balanced)
    == (agree
      and not (@opening.is_estimated() or @flow.is_estimated() or @closing.is_estimated())
      and @flow.is_complete()
      and @opening.stocks == @closing.stocks)

  // No awaited source's missing figure is taken for a zero.
  claim if result is :balanced { @flow.has_figures_for(@opening.awaited) }

  actual = @closing.amount()
  if @expected.compare(actual) != 0 { return :unexplained(actual.minus(@expected)) }
  is_in_doubt = @is_estimated() or @flow.has_gaps() or @opening.stocks != @closing.stocks
  if is_in_doubt { :unconfirmed } else { :balanced }
}

pub fn Reconciliation.is_estimated(self) -> Bool {
  claim result == (@opening.is_estimated() or @flow.is_estimated() or @closing.is_estimated())

  @opening.is_estimated() or @flow.is_estimated() or @closing.is_estimated()
}

// The stocks that are in only one of the two levels.
pub fn Reconciliation.unmatched_stocks(self) -> List<Text> {
  claim every name: Text {
    result.has(name) == (@opening.stocks.has(name) != @closing.stocks.has(name))
  }

  unmatched(@opening.stocks, @closing.stocks)
}

Verdict is Shown {
  fn text(self) -> Text {
    match self {
      :balanced => "balanced"
      :unconfirmed => "unconfirmed"
      :unexplained(difference) => "{difference} unexplained"
    }
  }
}

pub Reconciliation<Unit> is Shown {
  fn text(self) -> Text {
    var text = "{@flow.span}: expected {@expected}, found {@closing.amount()}, {@verdict()}"
    if @is_estimated() { text.add(" (estimated)") }
    for gap in @flow.gaps() { text.add("; missing {gap}") }
    for stock in @unmatched_stocks() { text.add("; only one level includes {stock}") }
    text
  }
}

// Whether its flow is just the part of these flows that's between the levels, and is an estimate
// just when that part is one. It has just their sources and those that the opening level awaits, so
// none can go missing without a gap, and no gap is made up.
internal spec fn Reconciliation.is_drawn_from(self, flows: [Flow<Unit>]) -> Bool {
  given = flows.flat_map(flow => flow.figures)
  are_parts_of(@flow.figures, given, @flow.span)
    and @flow.is_estimated() == given.any(figure => figure.is_guessed_in(@flow.span))
    and have_same_names(@flow.sources, flows.flat_map(flow => flow.sources) + @opening.awaited)
}

// With no flows, any change is unexplained.
fn net_flow<Unit>(flows: [Flow<Unit>], span: Span) -> Flow<Unit> fails Refusal {
  spec given = flows.flat_map(flow => flow.figures)
  claim if succeeds {
    every part: Span {
      result.figures.any(figure => figure.is_guessed_in(part))
        == given.any(figure => figure.is_guessed_in(part))
    }
  }

  claim if succeeds { is_permutation(result.figures, given) }
  claim if succeeds {
    have_same_names(result.sources, flows.flat_map(flow => flow.sources))
  }

  claim if succeeds {
    result.has_level_changes() == flows.any(flow => flow.has_level_changes())
  }

  if flows.is_empty() { Flow.empty(span) } else { Flow.sum(flows) }
}

fn compared<Unit>(
  take opening: Level<Unit>,
  take flow: Flow<Unit>,
  take closing: Level<Unit>,
) -> Reconciliation<Unit> fails Refusal {
  proved require flow.span.start == opening.at and flow.span.end == closing.at
  proved require every name in opening.awaited { flow.sources.has(name) }
  claim if succeeds {
    identical(result.opening, old opening)
      and identical(result.flow, old flow)
      and identical(result.closing, old closing)
  }

  claim if (old opening).holds_only_its_past() and not (old flow).has_level_changes() { succeeds }

  opening.refuse_flow_already_held(flow)
  explained = flow.known_amount()
  expected = opening.amount().plus(explained)
  Reconciliation { opening, flow, closing, explained, expected }
}
