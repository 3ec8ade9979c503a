// Amounts that accumulate over a span, such as hires, sales or rainfall.
import ./amount { Amount, exact_sum }
import ./figure {
  Basis, Figure, amount_of, are_parts_of, are_plainly_apart, arranged, count_alike, counts_no_more,
  counts_nothing_twice, figures_during, is_among, is_in_time_order, parts_are_of_all, share_in,
}
import ./fraction { Fraction, added, are_equal, is_within_one, is_worth, opposite, sums_regroup }
import ./gap { Gap, gaps_in, is_counted, is_reported }
import ./holding { Spot }
import ./idle { are_same_figures, hold_idle_time }
import ./refusal { Refusal }
import ./runs { refuse_held_twice }
import ./sources { are_in_order, distinct_sources, have_same_names }
import ./span { Span, positions_by_start }
import ./split_in_steps/balance_chains { balance_chains }
import ./split_in_steps/find_chains { find_chains }
import ./split_in_steps/step_count { StepCount, is_in_steps, rounds }
import ./tally { Tally }
import ./tariff { Tariff }
import ./wording { sources_and_caveats }

part split_in_steps/pieces

// Unit is any type of the caller's. It only keeps people from being added to dollars.
pub type Flow<Unit> {
  pub readonly span: Span,
  pub readonly sources: List<Text>,  // These are sorted, with no repeats.
  internal readonly figures: List<Figure>,
}
  claim counts_nothing_twice(@figures)
  claim is_in_time_order(@figures)
  claim all_belong(@figures, @span, @sources)

// A source names one stream of figures, such as "Berlin hires". Set `is_estimated` if the amount is
// your own guess.
pub fn Flow.new(
  take amount: Amount,
  span: Span,
  source: Str,
  is_estimated: Bool = false,
) -> Flow<Unit> {
  claim result.is_estimated() == is_estimated
  claim result.span == span and result.sources == [source] and result.is_complete()
  claim result.figures is [figure] and figure.amount == old amount
  claim result.figures is [figure] and figure.origin == :reported and not figure.is_negated

  // Nothing is known of its pace, so no piece of it can pass for a fact.
  claim not result.has_steady_figures()

  Flow.of_figure(Figure {
    amount,
    span,
    sources: [source],
    basis: if is_estimated { :estimated } else { :total },
    origin: :reported,
  })
}

internal fn Flow.of_figure(take figure: Figure) -> Flow<Unit> {
  Flow { span: figure.span, sources: figure.sources, figures: [figure] }
}

internal fn Flow.empty(span: Span) -> Flow<Unit> { Flow { span, sources: [], figures: [] } }

// The total for the whole span and all of the sources. It's refused if there are gaps, since it
// would count them as zeros.
pub fn Flow.amount(self) -> Amount fails Refusal {
  claim succeeds == @is_complete()
  claim if succeeds { result == @known_amount() }

  @refuse_gaps()
  @known_amount()
}

// The total of the figures that there are, whether or not any are missing.
pub fn Flow.known_amount(self) -> Amount {
  claim are_equal(result.value(), exact_sum(@figures.map(figure => figure.amount)))

  Amount.sum(@figures.map(figure => figure.amount))
}

// Lists the stretches of the span for which one of the sources has no figure, by source and then by
// time.
pub fn Flow.gaps(self) -> List<Gap> {
  claim every source: Text, moment: Moment {
    is_reported(result, source, moment) == @lacks(source, moment)
  }

  // Most pieces of a split are one figure, which is quick to see.
  if @figures is [figure] and figure.span == @span and figure.sources == @sources { return [] }
  gaps_in(@figures, @span, @sources)
}

pub fn Flow.has_gaps(self) -> Bool {
  claim result == not @is_complete()

  gaps = @gaps()
  prove if gaps.first() is some(gap) { is_reported(gaps, gap.source, gap.span.start) }
  not gaps.is_empty()
}

// States that nothing flowed in these sources' gaps, as when an office hadn't opened yet. It's
// taken as a fact, like any other figure.
pub fn Flow.with_zeros_for(self, sources: [Str]) -> Flow<Unit> {
  claim result.is_estimated() == @is_estimated()
  claim result.span == @span and result.sources == @sources

  // It closes all of these sources' gaps, and no others.
  claim every source: Text, moment: Moment {
    result.lacks(source, moment) == (@lacks(source, moment) and not sources.has(source))
  }

  claim every figure in @figures { result.figures.has(figure) }
  claim every figure in result.figures {
    @figures.has(figure)
      or (figure.amount.is_zero() and every name in figure.sources { sources.has(name) })
  }

  named = Set.of(sources)
  gaps = @gaps()
  prove every gap in gaps { @sources.has(gap.source) and @span.contains(gap.span) } by {
    prove is_reported(gaps, gap.source, gap.span.start)
  }

  zeros = gaps.filter(gap => named.has(gap.source)).map(gap => {
    Figure {
      amount: Amount(0),
      span: gap.span,
      sources: [gap.source],
      basis: :steady,
      origin: :filled_gap,
    }
  })

  figures = arranged(@figures + zeros) catch _ {
    panic("a gap overlaps none of its source's figures")
  }

  Flow { span: @span, sources: @sources, figures }
}

pub fn Flow.is_estimated(self) -> Bool { @figures.any(figure => figure.basis == :estimated) }

// Adds flows across time, across sources or both, in any order. It's refused if two of them count
// the same source at the same time, even by way of a level, or if there are none.
pub fn Flow.sum(flows: [Flow<Unit>]) -> Flow<Unit> fails Refusal {
  spec given = flows.flat_map(flow => flow.figures)
  claim if succeeds { flows.size > 0 and counts_nothing_twice(given) }
  claim if succeeds { result.holds_nothing_twice() }
  claim if flows.size > 0 and are_plainly_apart(given) { succeeds }
  claim if succeeds { is_permutation(result.figures, given) }
  claim if succeeds {
    result.is_estimated() == flows.any(flow => flow.is_estimated())
  }

  // No source or time is dropped, since that would hide its gaps.
  claim if succeeds {
    every flow in flows {
      result.span.contains(flow.span) and every name in flow.sources { result.sources.has(name) }
    }
  }

  // None is added either, since that would make up a gap.
  claim if succeeds {
    (any flow in flows { flow.span.start == result.span.start })
      and (any flow in flows { flow.span.end == result.span.end })
      and have_same_names(result.sources, flows.flat_map(flow => flow.sources))
  }

  var span = flows.first()?.span else fail :nothing_to_combine
  for at, flow in flows {
    invariant every done in flows[..at] { span.contains(done.span) }

    span = span.extended_to(flow.span)
  }

  sources = distinct_sources(flows.flat_map(flow => flow.sources))
  prove every flow in flows { all_belong(flow.figures, span, sources) }
  prove all_belong(given, span, sources)
  figures = arranged(flows.flat_map(flow => flow.figures))
  refuse_held_twice(figures)
  Flow { span, sources, figures }
}

// This copies both flows, so use `sum` for many.
pub fn Flow.plus(self, other: Flow<Unit>) -> Flow<Unit> fails Refusal { Flow.sum([self, other]) }

// The net flow, such as hires less departures. It's refused whenever their sum would be.
pub fn Flow.minus(self, other: Flow<Unit>) -> Flow<Unit> fails Refusal { @plus(other.negated()) }

// Turns an inflow into an outflow.
pub fn Flow.negated(self) -> Flow<Unit> {
  claim result.is_estimated() == @is_estimated() and @has_same_coverage(result)
  claim @has_same_bases(result)
  claim every at, figure in result.figures {
    figure.amount.value() == opposite(@figures[at].amount.value())
      and every source: Text, spot: Spot {
        figure.share(source, spot) == opposite(@figures[at].share(source, spot))
      }
  }

  figures = @figures.map(figure => figure.negated())
  Flow { ..self, figures }
}

// The flow during another span. A figure that crosses either end is divided by assuming an even
// pace, which makes the result an estimate. Any time that the flow doesn't cover becomes a gap.
pub fn Flow.during(self, span: Span) -> Flow<Unit> {
  claim result.span == span and result.sources == @sources
  claim are_parts_of(result.figures, @figures, span)
  claim result.is_estimated() == @figures.any(figure => figure.is_guessed_in(span))

  Flow { span, sources: @sources, figures: figures_during(@figures, span) }
}

// Returns what `during` would for each span, such as the weeks of a year. The spans may overlap and
// be in any order, and it doesn't go through all of the figures for each.
pub fn Flow.split(self, spans: [Span]) -> List<Flow<Unit>> {
  claim result.size == spans.size
  claim every at, span in spans { @has_piece(result[at], span) }
  tested claim result == spans.map(span => @during(span))

  // The spans are visited by start. `open` holds the figures that began earlier and haven't ended,
  // and `next` is the first that hasn't begun.
  var pieces = spans.map(span => Flow<Unit>.empty(span)), open = List<Figure>(), next = 0
  order = positions_by_start(spans)
  for visited, at in order {
    invariant 0 <= next <= @figures.size and are_chosen_from(open, @figures[..next])
    invariant if visited < order.size {
      has_all_open(open, @figures[..next], spans[order[visited]].start)
    }

    invariant pieces.size == spans.size
      and every done in order[..visited] { @has_piece(pieces[done], spans[done]) }

    span = spans[at]
    open = open.filter(figure => figure.span.end > span.start)
    while next < @figures.size and @figures[next].span.start < span.start {
      invariant 0 <= next <= @figures.size and are_chosen_from(open, @figures[..next])
      invariant has_all_open(open, @figures[..next], span.start)

      if @figures[next].span.end > span.start { open.push(@figures[next]) }
      next += 1
    }

    pieces[at] = @piece_from(open, next, span)
  }

  pieces
}

// The piece for a span, from the figures that are open at its start and those that begin in it.
fn Flow.piece_from(self, open: [Figure], first: Size, span: Span) -> Flow<Unit> {
  proved require first <= @figures.size and are_chosen_from(open, @figures[..first])
  proved require has_all_open(open, @figures[..first], span.start)
  claim @has_piece(result, span)

  later = @figures[first..]
  count = later.find_where(figure => figure.span.start >= span.end) else later.size
  reaching = open + later[..count]
  figures = figures_during(reaching, span)
  proof parts_are_of_all(figures, reaching, @figures, span)
  Flow { span, sources: @sources, figures }
}

// Whether a piece has all of the sources and just the figures' parts for this span, and is an
// estimate just when it should be.
internal spec fn Flow.has_piece(self, piece: Flow<Unit>, span: Span) -> Bool {
  piece.span == span
    and piece.sources == @sources
    and are_parts_of(piece.figures, @figures, span)
    and (@has_level_changes() or not piece.has_level_changes())
    and piece.is_estimated() == @figures.any(figure => figure.is_guessed_in(span))
}

spec fn all_belong(figures: [Figure], span: Span, sources: [Text]) -> Bool {
  every figure in figures {
    span.contains(figure.span) and every name in figure.sources { sources.has(name) }
  }
}

spec fn has_all_open(open: [Figure], figures: [Figure], now: Moment) -> Bool {
  every figure in figures { figure.span.end <= now or is_among(figure, open) }
}

spec fn are_chosen_from(chosen: [Figure], figures: [Figure]) -> Bool {
  is_in_time_order(chosen)
    and counts_no_more(chosen, figures)
    and every figure in chosen { is_among(figure, figures) }
}

// The same flow in the tariff's unit, with each part at the price of its own time. A figure in
// which the total price changes is divided at an even pace, as by `during`. It's refused if any of
// the tariff's sources lacks a price anywhere in the span.
pub fn Flow.priced<Unit, Money>(self, tariff: Tariff<Money, Unit>) -> Flow<Money> fails Refusal {
  // A missing price is never taken for zero.
  claim succeeds == tariff.has_prices_for(@span)
  claim if succeeds { result.span == @span and result.sources == @sources }
  claim if succeeds { count_alike(result.figures, @figures) }
  claim if succeeds {
    every source: Text, moment: Moment { result.lacks(source, moment) == @lacks(source, moment) }
  }

  claim if succeeds {
    every part in result.figures {
      any figure in @figures { tariff.gives(part, figure) }
    }
  }

  claim if succeeds { tariff.keeps_flat_totals(result.figures, @figures) }
  claim if succeeds and @is_estimated() { result.is_estimated() }

  tariff.refuse_gaps_during(@span)
  Flow { span: @span, sources: @sources, figures: tariff.priced_figures(@figures) }
}

pub Flow<Unit> is Shown {
  fn text(self) -> Text {
    "{@known_amount()} during {@span} {sources_and_caveats(@sources, @is_estimated(), @has_gaps())}"
  }
}

// Assumes an even pace within each figure, and marks those for which it isn't known.
internal fn Flow.at_even_pace(self) -> Flow<Unit> {
  claim result.is_estimated() == @figures.any(figure => figure.basis != :steady)
  claim @has_same_coverage(result) and result.is_evened_out_from(self)

  figures = @figures.map(figure => Figure { ..figure, basis: figure.basis.at_even_pace() })
  Flow { ..self, figures }
}

// The same flow, in which any of these sources that it doesn't have is a gap for the whole span.
internal fn Flow.awaiting(take self, sources: [Text]) -> Flow<Unit> {
  claim result.span == (old self).span and identical(result.figures, (old self).figures)
  claim have_same_names(result.sources, (old self).sources + sources)
    and are_in_order(result.sources)

  Flow { ..self, sources: distinct_sources(@sources + sources) }
}

internal fn Flow.reaches_outside(self) -> Bool { @figures.any(figure => figure.reaches_outside()) }

// The tally of an amount, once this flow has been added to it.
internal fn Flow.added_to(self, take tally: Tally) -> Tally {
  claim every source: Text, spot: Spot {
    is_worth(
      added((old tally).share(source, spot), @share(source, spot)),
      result.share(source, spot),
    )
  }

  for at, figure in @figures {
    invariant every source: Text, spot: Spot {
      is_worth(
        added((old tally).share(source, spot), share_in(@figures[..at], source, spot)),
        tally.share(source, spot),
      )
    }

    spec before = tally
    figure.add_to(edit tally)
    prove every source: Text, spot: Spot {
      is_worth(
        added(
          (old tally).share(source, spot),
          added(share_in(@figures[..at], source, spot), figure.share(source, spot)),
        ),
        tally.share(source, spot),
      )
    } by {
      sums_regroup(
        (old tally).share(source, spot),
        share_in(@figures[..at], source, spot),
        figure.share(source, spot),
        before.share(source, spot),
        tally.share(source, spot),
      )
    }
  }

  tally
}

internal fn Flow.refuse_gaps(self) fails Refusal {
  claim succeeds == @is_complete()

  if @has_gaps() { fail :gaps(@gaps()) }
}

internal spec fn Flow.lacks(self, source: Text, moment: Moment) -> Bool {
  @sources.has(source) and @span.has(moment) and not is_counted(@figures, source, moment)
}

internal spec fn Flow.is_complete(self) -> Bool {
  every source: Text, moment: Moment { not @lacks(source, moment) }
}

// Whether each of these sources has a figure at every moment of the span.
internal spec fn Flow.has_figures_for(self, sources: [Text]) -> Bool {
  every source: Text, moment: Moment {
    if sources.has(source) and @span.has(moment) { is_counted(@figures, source, moment) }
  }
}

internal spec fn Flow.has_level_changes(self) -> Bool {
  @figures.any(figure => figure.is_level_change())
}

internal spec fn Flow.has_steady_figures(self) -> Bool {
  @figures.any(figure => figure.basis == :steady)
}

// Whether just as much is known of each figure in the other as of the one here.
internal spec fn Flow.has_same_bases(self, other: Flow<Unit>) -> Bool {
  other.figures.size == @figures.size
    and every at, figure in other.figures { figure.basis == @figures[at].basis }
}

// Whether it has the other's amounts, and each that wasn't known to be steady is now an estimate.
internal spec fn Flow.is_evened_out_from(self, other: Flow<Unit>) -> Bool {
  other.figures.size == @figures.size and every at, figure in other.figures {
    @figures[at].amount == figure.amount
      and @figures[at].is_negated == figure.is_negated
      and @figures[at].basis == if figure.basis == :steady { Basis.steady } else { :estimated }
  }
}

internal spec fn Flow.share(self, source: Text, spot: Spot) -> Fraction {
  share_in(@figures, source, spot)
}

internal spec fn Flow.holds_nothing_twice(self) -> Bool {
  every source: Text, spot: Spot { is_within_one(@share(source, spot)) }
}

// Whether the two have figures for the same sources and times, from the same origins.
internal spec fn Flow.has_same_coverage(self, other: Flow<Unit>) -> Bool {
  other.span == @span
    and other.sources == @sources
    and other.is_complete() == @is_complete()
    and other.figures.size == @figures.size
    and every at, figure in other.figures {
      figure.span == @figures[at].span
        and figure.sources == @figures[at].sources
        and identical(figure.origin, @figures[at].origin)
    }
}
