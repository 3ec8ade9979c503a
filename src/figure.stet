// The figures that flows are made of. A sum keeps its figures apart, so that it still knows which
// source reported what, and when.
import ./amount { Amount, exact_sum }
import ./fraction {
  Fraction, added, are_equal, is_within_one, is_worth, opposite, times, whole_number,
}
import ./holding { Holding, Spot, piece_share, plain_share }
import ./idle { tally_with_idle_time }
import ./refusal { Refusal }
import ./shares { Shares }
import ./sources { are_in_order }
import ./span { Span }
import ./tally { Tally }

// What's known about a figure's amount.
internal type Basis =
  | total      // It's right for the whole span, and nothing is known of the pace.
  | steady     // It's known to have built up at an even pace, so any part of it is known too.
  | estimated  // It rests on an assumption.

// What's known once an even pace has been assumed.
internal fn Basis.at_even_pace(self) -> Basis {
  if self == :steady { :steady } else { :estimated }
}

// Where a figure came from, before it was cut or negated.
internal type Origin =
  | reported    // It's a flow, a rate, or the change between two readings.
  | filled_gap  // It's a zero, so there's nothing in it to count twice.
  | idle        // It was such a zero, until rounding spread an amount over it (see idle.stet).
  | rounding    // It's what rounding added to a piece, and has no sources.
  | change(Frozen<LevelChange>)

// The difference between two levels that aren't both readings. It reaches outside its span if only
// one of the two holds a flow from another time.
internal type LevelChange {
  internal readonly span: Span,
  internal readonly tally: Tally,
  reaches_outside: Bool,
  with_idle_time: Tally?,  // The same tally plus its idle time, if it has any (see idle.stet).
}
  claim @tally.holds_nothing_twice()
  claim @reaches_outside or every source: Text, spot: Spot {
    @span.has(spot.moment) or @tally.share(source, spot).top == 0
  }

internal fn LevelChange.new(span: Span, take tally: Tally) -> LevelChange {
  proved require tally.holds_nothing_twice()

  reaches_outside = not tally.is_within(span)
  with_idle_time = tally_with_idle_time(tally, span)
  LevelChange { span, tally, reaches_outside, with_idle_time }
}

// Only a piece holds idle time, so that the whole change still cancels with the flows that it came
// from.
fn LevelChange.tally_for(self, piece: Span) -> read Tally {
  if piece != @span and @with_idle_time is some(tally) { tally } else { @tally }
}

internal data Figure {
  amount: Amount,
  span: Span,
  sources: List<Text>,
  basis: Basis,
  origin: Origin,
  is_negated: Bool = false,
} where are_in_order(sources)

internal fn Figure.negated(self) -> Figure {
  Figure { ..self, amount: @amount.negated(), is_negated: not @is_negated }
}

// Whether it's from a change to or from a level that was carried forward.
internal spec fn Figure.is_level_change(self) -> Bool { @origin is :change(_) }

// Whether it holds anything from outside its span. A piece of a change holds a little of all of it.
internal fn Figure.reaches_outside(self) -> Bool {
  @origin is :change(whole) and (whole.reaches_outside or @span != whole.span)
}

// How much the figure holds of what a source added at a moment.
internal spec fn Figure.share(self, source: Text, spot: Spot) -> Fraction {
  claim result.bottom > 0

  if not @sources.has(source) { return whole_number(0) }
  sign = if @is_negated { -1 } else { 1 }
  match @origin {
    :reported => plain_share(spot, if @span.has(spot.moment) { sign } else { 0 })
    :idle => whole_number(if spot.view == :idle and @span.has(spot.moment) { sign } else { 0 })
    :filled_gap | :rounding => whole_number(0)
    :change(whole) => {
      held = piece_share(whole.tally_for(@span).share(source, spot), spot, @span, whole.span)
      if @is_negated { opposite(held) } else { held }
    }
  }
}

internal spec fn share_in(figures: [Figure], source: Text, spot: Spot) -> Fraction {
  claim result.bottom > 0
  claim result.top == 0 or any figure in figures { figure.sources.has(source) }

  last = figures.last() else return whole_number(0)
  added(share_in(figures[..figures.size - 1], source, spot), last.share(source, spot))
}

internal fn Figure.holding_of(self, source: Text) -> Holding {
  proved require @sources.has(source)
  claim every spot: Spot { is_worth(@share(source, spot), result.at(spot)) }

  sign = if @is_negated { -1 } else { 1 }
  match @origin {
    :reported => Holding.plain(Shares.during(@span, Amount(sign)))
    :idle => Holding.of_idle_time(Shares.during(@span, Amount(sign)))
    :filled_gap | :rounding => Holding.nothing()
    :change(whole) => {
      held = whole.tally_for(@span).holding_of(source).piece(@span, whole.span)
      if @is_negated { held.negated() } else { held }
    }
  }
}

// Zeros from `with_zeros_for` hold nothing, and nor does a change that's made of them alone.
internal fn Figure.holds_nothing(self) -> Bool {
  claim if result {
    every source: Text, spot: Spot { @share(source, spot).top == 0 }
  }

  match @origin {
    :reported | :idle => false
    :filled_gap | :rounding => true
    :change(whole) => whole.tally_for(@span).is_nothing()
  }
}

internal fn Figure.add_to(self, edit tally: Tally) {
  claim every source: Text, spot: Spot {
    is_worth(
      added((old tally).share(source, spot), @share(source, spot)),
      tally.share(source, spot),
    )
  }

  for at, name in @sources {
    invariant every source: Text, spot: Spot {
      if @sources[..at].has(source) {
        is_worth(
          added((old tally).share(source, spot), @share(source, spot)),
          tally.share(source, spot),
        )
      } else {
        tally.share(source, spot) == (old tally).share(source, spot)
      }
    }

    prove not @sources[..at].has(name)
    @add_source_to(edit tally, name)
  }
}

fn Figure.add_source_to(self, edit tally: Tally, source: Text) {
  proved require @sources.has(source)
  claim every name: Text, spot: Spot {
    name == source or tally.share(name, spot) == (old tally).share(name, spot)
  }

  claim every spot: Spot {
    is_worth(
      added((old tally).share(source, spot), @share(source, spot)),
      tally.share(source, spot),
    )
  }

  tally.add(source, @holding_of(source))
}

// Returns the part of a figure that falls in a span, at an even pace, or none if no part does.
internal fn Figure.during(self, span: Span) -> Figure? {
  claim result?.span == @span.overlap(span)
  claim if span.contains(@span) { result == self }
  claim if result is some(part) {
    part.is_cut_from(self) and (part.basis == :estimated) == @is_guessed_in(span)
  }

  claim if result is some(part) { part.is_part_of(self, span) }

  part = try @span.overlap(span)
  if part == @span { return self }
  Figure {
    ..self,
    amount: @amount.scaled(part.length().micros(), @span.length().micros()),
    span: part,
    basis: @basis.at_even_pace(),
  }
}

// Whether it's just what falls in a span of the whole figure, at an even pace. It's that figure
// itself if nothing had to be cut off.
internal spec fn Figure.is_part_of(self, whole: Figure, span: Span) -> Bool {
  opaque

  if span.start <= whole.span.start and whole.span.end <= span.end { return identical(self, whole) }
  @span.start == max(whole.span.start, span.start)
    and @span.end == min(whole.span.end, span.end)
    and @is_cut_from(whole)
    and @basis == (if whole.basis == :steady { Basis.steady } else { :estimated })
    and are_equal(
      @amount.value(),
      times(whole.amount.value(), @span.length().micros(), whole.span.length().micros()),
    )
}

// Whether each figure that reaches into the span has its part here, and there's nothing else.
internal spec fn are_parts_of(parts: [Figure], figures: [Figure], span: Span) -> Bool {
  opaque

  (every part in parts {
    any figure in figures { part.is_part_of(figure, span) }
  })
    and every figure in figures {
      not figure.reaches_into(span) or any part in parts { part.is_part_of(figure, span) }
    }
}

internal spec fn is_among(figure: Figure, figures: [Figure]) -> Bool {
  any other in figures { identical(other, figure) }
}

// Figures that don't reach into a span make no difference to the parts, and nor does their order.
internal proof fn parts_are_of_all(parts: [Figure], chosen: [Figure], all: [Figure], span: Span) {
  require are_parts_of(parts, chosen, span)
  require every figure in chosen { is_among(figure, all) }
  require every figure in all { not figure.reaches_into(span) or is_among(figure, chosen) }
  claim are_parts_of(parts, all, span)
}

spec fn Figure.reaches_into(self, span: Span) -> Bool {
  @span.start < span.end and span.start < @span.end
}

// Whether the figure has a share in a span that can't be known without an assumption.
internal spec fn Figure.is_guessed_in(self, span: Span) -> Bool {
  reaches_out = @span.start < span.start or span.end < @span.end
  @reaches_into(span) and (@basis == :estimated or (@basis == :total and reaches_out))
}

// How much of the figure falls in part of its span, at an even pace.
internal spec fn Figure.amount_in(self, part: Span) -> Fraction {
  times(@amount.value(), part.length().micros(), @span.length().micros())
}

// What's known of that amount.
internal spec fn Figure.basis_in(self, part: Span) -> Basis {
  if part == @span or @basis == :steady { @basis } else { :estimated }
}

internal spec fn Figure.is_cut_from(self, whole: Figure) -> Bool {
  @sources == whole.sources and identical(@origin, whole.origin) and @is_negated == whole.is_negated
}

internal spec fn Figure.counts(self, source: Text, moment: Moment) -> Bool {
  @sources.has(source) and @span.start <= moment < @span.end
}

internal spec fn times_counted(figures: [Figure], source: Text, moment: Moment) -> Int {
  figures.count(figure => figure.counts(source, moment))
}

internal spec fn counts_nothing_twice(figures: [Figure]) -> Bool {
  every source: Text, moment: Moment { times_counted(figures, source, moment) <= 1 }
}

// Whether no two count the same source and time, and none holds anything outside its own span.
internal spec fn are_plainly_apart(figures: [Figure]) -> Bool {
  counts_nothing_twice(figures) and not figures.any(figure => figure.reaches_outside())
}

internal spec fn is_in_time_order(figures: [Figure]) -> Bool {
  every later in 0..figures.size {
    every earlier in 0..later { figures[earlier].span.start <= figures[later].span.start }
  }
}

// Returns the parts of the figures that fall in a span.
internal fn figures_during(figures: [Figure], span: Span) -> List<Figure> {
  proved require is_in_time_order(figures) and counts_nothing_twice(figures)
  claim is_in_time_order(result) and counts_nothing_twice(result)
  claim are_parts_of(result, figures, span)
  claim every part in result {
    span.contains(part.span) and any figure in figures { part.is_cut_from(figure) }
  }

  claim result.any(part => part.basis == :estimated)
    == figures.any(figure => figure.is_guessed_in(span))

  var parts = List<Figure>()
  for at, figure in figures {
    invariant is_in_time_order(parts) and counts_no_more(parts, figures[..at])
    invariant if at < figures.size {
      every part in parts { part.span.start <= max(figures[at].span.start, span.start) }
    }

    if figure.during(span) is some(part) { parts.push(part) }
  }

  parts
}

internal spec fn counts_no_more(fewer: [Figure], more: [Figure]) -> Bool {
  every source: Text, moment: Moment {
    times_counted(fewer, source, moment) <= times_counted(more, source, moment)
  }
}

internal spec fn amount_of(figures: [Figure]) -> Fraction {
  exact_sum(figures.map(figure => figure.amount))
}

internal spec fn length_of(figures: [Figure]) -> Int {
  figures.sum(figure => figure.span.length().micros())
}

internal spec fn count_alike(a: [Figure], b: [Figure]) -> Bool {
  every source: Text, moment: Moment {
    times_counted(a, source, moment) == times_counted(b, source, moment)
  }
}

// Puts figures in time order, and refuses them if any two count the same source at the same time.
internal fn arranged(take figures: List<Figure>) -> List<Figure> fails Refusal {
  claim succeeds == counts_nothing_twice(old figures)
  claim if succeeds { is_permutation(result, old figures) }
  claim if succeeds { is_in_time_order(result) and counts_nothing_twice(result) }

  figures.sort_by_int(figure => figure.span.start.micros())
  if first_counted_twice(figures) is some((source, span)) { fail :counted_twice(source, span) }
  figures
}

fn first_counted_twice(figures: [Figure]) -> (Text, Span)? {
  proved require is_in_time_order(figures)
  claim if result is some((source, span)) { times_counted(figures, source, span.start) >= 2 }
  claim if result is none { counts_nothing_twice(figures) }

  var ends = Map<Text, Moment>()
  for at, figure in figures {
    invariant counts_nothing_twice(figures[..at])
    invariant if at < figures.size { are_ends_of(ends, figures[..at], figures[at].span.start) }

    for source in figure.sources {
      if ends.get(source) is some(end) and figure.span.start < end {
        return (source, Span { start: figure.span.start, end: min(end, figure.span.end) })
      }
    }

    record_end(edit ends, figure)
  }

  none
}

// Whether `ends` says where each source's figures stop, given that none starts after `now`.
spec fn are_ends_of(ends: Map<Text, Moment>, figures: [Figure], now: Moment) -> Bool {
  every source: Text, moment: Moment {
    if ends.get(source) is some(end) and moment < end {
      if now <= moment { times_counted(figures, source, moment) >= 1 }
    } else {
      times_counted(figures, source, moment) == 0
    }
  }
}

fn record_end(edit ends: Map<Text, Moment>, figure: Figure) {
  claim every source: Text {
    ends.get(source)
      == if figure.sources.has(source) { some(figure.span.end) } else { (old ends).get(source) }
  }

  for source in figure.sources { ends[source] = figure.span.end }
}

// A figure that keeps to its own span holds a source only where it's seen to count it.
internal proof fn ordinary_figures_hold_what_they_count(
  figures: [Figure],
  source: Text,
  spot: Spot,
) {
  require not figures.any(figure => figure.reaches_outside())
  claim if times_counted(figures, source, spot.moment) == 0 {
    share_in(figures, source, spot).top == 0
  }

  claim if times_counted(figures, source, spot.moment) <= 1 {
    is_within_one(share_in(figures, source, spot))
  }

  if figures.last() is some(last) {
    ordinary_figures_hold_what_they_count(figures[..figures.size - 1], source, spot)
    prove is_within_one(last.share(source, spot))
  }
}
