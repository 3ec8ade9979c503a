// Idle time, which is why a zero can clash.
//
// A double count is found by adding up what values hold, and the zeros from `with_zeros_for` hold
// nothing. But an amount can come to lie over them. Say that 90 hires in March, with zeros filled
// in for January and February, carry a level through the quarter. January's piece of that level's
// change is 31 hires, with no figure in January to stand for. If it held nothing for January, two
// levels could each be carried by it and then added, and the total would have the 31 twice.
//
// So a value holds such a time as idle time. It's kept in a view of its own (see holding.stet), and
// so clashes with other idle time, and never with a real figure. It arises in two ways:
// - A change between levels is divided, as above. See `tally_with_idle_time`.
// - A piece is rounded, since what that adds is spread over all of its span. See `hold_idle_time`.
import ./amount { Amount }
import ./figure { Figure, count_alike }
import ./holding { Holding, Spot }
import ./shares { Shares }
import ./span { Span }
import ./tally { Tally }

// Idle time has no source of its own, so it's held under this name and sign. They come from what
// the value does hold, so that the two ends of a transfer cancel there too.
data Anchor { source: Text, is_negated: Bool }

// Returns the tally of a change, plus idle time wherever in its span it holds nothing. Returns none
// if there's no such time, or if it holds nothing at all and so has no amount to spread.
internal fn tally_with_idle_time(change: Tally, span: Span) -> Tally? {
  if change.is_nothing() { return none }
  var held = List<Span>()
  for _, holding in change.by_source {
    held.append(holding.in_view(:own_time).times_held(span.start))
    held.append(holding.in_view(:idle).times_held(span.start))
  }

  idle_times = span.uncovered_by(held)
  if idle_times.is_empty() { return none }

  anchor = Anchor.of_tally(change)
  var tally = change
  for time in idle_times {
    shares = Shares.during(time, Amount(if anchor.is_negated { -1 } else { 1 }))
    tally.add(anchor.source, Holding.of_idle_time(shares))
  }

  tally
}

// Readies a piece's figures for rounding. What that adds holds nothing, so it relies on the figures
// beside it to stop a part from being counted twice. If there's a time in the span for which they
// hold nothing, one source's zeros become idle time.
internal fn hold_idle_time(edit figures: List<Figure>, span: Span) {
  claim are_same_figures(figures, old figures) and count_alike(figures, old figures)

  anchor = anchor_for_zeros(figures, span) else return
  anchored = figures.map(figure => anchor.applied_to(figure))
  proof same_figures_count_alike(anchored, figures)
  figures = anchored
}

// Returns none if the figures hold something throughout the span, or hold nothing at all.
fn anchor_for_zeros(figures: [Figure], span: Span) -> Anchor? {
  if not figures.any(figure => figure.holds_nothing()) { return none }
  holders = figures.filter(figure => not figure.holds_nothing())
  if span.uncovered_by(holders.map(figure => figure.span)).is_empty() { return none }
  holders.map(figure => Anchor.of_figure(figure)).min_by(anchor => anchor.source[..])
}

// Makes idle time of a figure that's from the anchor's source and holds nothing.
fn Anchor.applied_to(self, figure: Figure) -> Figure {
  claim has_figure_of(result, figure)

  if not figure.sources.has(@source) or not figure.holds_nothing() { return figure }
  Figure { ..figure, origin: :idle, is_negated: @is_negated }
}

// The figure has to hold something.
fn Anchor.of_figure(figure: Figure) -> Anchor {
  :change(whole) = figure.origin
    else return Anchor { source: figure.sources[0], is_negated: figure.is_negated }
  anchor = Anchor.of_tally(whole.tally)
  Anchor { ..anchor, is_negated: anchor.is_negated != figure.is_negated }
}

// It's the first source by name of which anything is held, with the sign of the latest of that.
fn Anchor.of_tally(tally: Tally) -> Anchor {
  held = tally.by_source.filter_map((source, holding) => {
    is_negated = try (holding.in_view(:own_time).is_last_subtracted()
      else holding.in_view(:idle).is_last_subtracted()
      else holding.in_view(:even).is_last_subtracted())
    Anchor { source, is_negated }
  })

  held.min_by(anchor => anchor.source[..]) else panic("the tally holds something")
}

internal spec fn are_same_figures(a: [Figure], b: [Figure]) -> Bool {
  opaque

  a.size == b.size and every at, figure in a { has_figure_of(figure, b[at]) }
}

// Whether it's the same figure, except that one which held nothing may now be idle time.
spec fn has_figure_of(figure: Figure, other: Figure) -> Bool {
  identical(figure, other)
    or (other.origin is not :reported
      and (every source: Text, spot: Spot { other.share(source, spot).top == 0 })
      and identical(figure, Figure { ..other, origin: :idle, is_negated: figure.is_negated }))
}

proof fn same_figures_count_alike(a: [Figure], b: [Figure]) {
  require a.size == b.size and every at, figure in a {
    figure.span == b[at].span and figure.sources == b[at].sources
  }

  claim count_alike(a, b)

  if a.size > 0 { same_figures_count_alike(a[..a.size - 1], b[..b.size - 1]) }
}
