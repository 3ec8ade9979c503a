// Prices that have been combined across time and across sources.
import ./figure { Figure, arranged }
import ./gap { Gap, SpansBySource, gaps_in, gaps_of, spans_by_source }
import ./price { Price }
import ./refusal { Refusal }
import ./sources { distinct_sources }
import ./span { Span, overlapping }
import ./stretch { Stretch, cover, stretches_during, stretches_of }
import ./wording { origin_text }

// It gives so much of Unit for each Per, at any time for which all of its sources have a price.
pub type Tariff<Unit, Per> {
  pub readonly span: Span,
  pub readonly sources: List<Text>,  // These are sorted, with no repeats.
  prices: List<Figure>,
  // These two are kept so that pricing one hour, or refusing to, doesn't go through all the prices.
  stretches: List<Stretch>,
  covered: SpansBySource,
}

// Combines prices in any order, and adds up those of different sources. It's refused if two are for
// the same source and time, or if there are none.
pub fn Tariff.of(prices: [Price<Unit, Per>]) -> Tariff<Unit, Per> fails Refusal {
  Tariff.of_figures(prices.map(price => price.figure))
}

// This makes the whole tariff again, so use `of` for many.
pub fn Tariff.plus(self, price: Price<Unit, Per>) -> Tariff<Unit, Per> fails Refusal {
  Tariff.of_figures(@prices + [price.figure])
}

// Lists the stretches of the span for which one of the sources has no price, by source and then by
// time.
pub fn Tariff.gaps(self) -> List<Gap> { gaps_in(@prices, @span, @sources) }

pub fn Tariff.has_gaps(self) -> Bool { not @gaps().is_empty() }

// Whether any of its prices is an estimate.
pub fn Tariff.is_estimated(self) -> Bool { @prices.any(price => price.basis == :estimated) }

pub Tariff<Unit, Per> is Shown {
  fn text(self) -> Text {
    "prices during {@span} {origin_text(@sources, @is_estimated(), @has_gaps())}"
  }
}

// Divides each figure wherever the total price or its mark changes, and prices the parts.
internal fn Tariff.priced_parts(self, figures: [Figure]) -> List<Figure> {
  var parts = figures.flat_map(figure => {
    stretches_during(@stretches, figure.span).map(stretch => stretch.priced_part(figure))
  })

  parts.sort_by_int(part => part.span.start.micros())
  parts
}

// The price that held just before a moment, so that one month closes and the next opens at one
// value. Nothing held before the tariff's first moment, which takes the first price.
internal fn Tariff.stretch_for_level(self, at: Moment) -> Stretch fails Refusal {
  start = if at == @span.start { at } else { at - 1us }
  instant = Span { start, end: start + 1us }
  stretches_during(@stretches, instant).first()
    else fail :no_price_at(@gaps_during(instant).map(gap => gap.source), at)
}

internal fn Tariff.refuse_gaps_during(self, span: Span) fails Refusal {
  if not cover(@stretches, span) { fail :gaps(@gaps_during(span)) }
}

fn Tariff.gaps_during(self, span: Span) -> List<Gap> {
  @sources.flat_map(source => {
    covered = @covered.get(source) else panic("each source has a price")
    gaps_of(source, overlapping(covered, span, priced => priced), span)
  })
}

fn Tariff.of_figures(take figures: List<Figure>) -> Tariff<Unit, Per> fails Refusal {
  prices = arranged(figures)
  var span = prices.first()?.span else fail :nothing_to_combine
  for price in prices { span = span.extended_to(price.span) }
  sources = distinct_sources(prices.flat_map(price => price.sources))
  stretches = stretches_of(prices, sources)
  Tariff { span, sources, prices, stretches, covered: spans_by_source(prices) }
}
