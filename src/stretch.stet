// A tariff's total price through time. It's worked out once, so that pricing only has to search it.
import ./amount { Amount }
import ./figure { Figure }
import ./span { Span, overlapping }

// A time for which every source has a price, and neither their total nor its mark changes.
internal data Stretch { span: Span, price: Amount, is_estimated: Bool }

// Where a price starts or stops, and what that adds to the total and to the counts of prices.
data Edge { at: Moment, amount: Amount, prices: Int, estimates: Int }

// Returns the stretches in time order. There's none where any of the sources lacks a price.
internal fn stretches_of(prices: [Figure], sources: [Text]) -> List<Stretch> {
  var edges = prices.flat_map(price => edges_of(price))
  edges.sort_by_int(edge => edge.at.micros())

  var stretches = List<Stretch>(), total = Amount(0), holding = 0, estimates = 0
  for at, edge in edges {
    total = total.plus(edge.amount)
    holding += edge.prices
    estimates += edge.estimates

    // No source has two prices at once, so counting them tells whether each has one.
    if holding == sources.size
        and edges.get(at + 1) is some(next)
        and Span.between(edge.at, next.at) is some(span) {
      add_stretch(edit stretches, Stretch { span, price: total, is_estimated: estimates > 0 })
    }
  }

  stretches
}

fn edges_of(price: Figure) -> List<Edge> {
  estimates = if price.basis == :estimated { 1 } else { 0 }
  [
    Edge { at: price.span.start, amount: price.amount, prices: 1, estimates },
    Edge { at: price.span.end, amount: price.amount.negated(), prices: -1, estimates: -estimates },
  ]
}

// An equal price that follows is no change, so it only makes the last stretch longer.
fn add_stretch(edit stretches: List<Stretch>, take next: Stretch) {
  if stretches.last() is some(last) and last.runs_into(next) {
    stretches[stretches.size - 1].span = last.span.extended_to(next.span)
  } else {
    stretches.push(next)
  }
}

fn Stretch.runs_into(self, next: Stretch) -> Bool {
  @span.end == next.span.start and @price == next.price and @is_estimated == next.is_estimated
}

internal fn stretches_during(stretches: [Stretch], span: Span) -> [Stretch] {
  overlapping(stretches, span, stretch => stretch.span)
}

// Whether each moment of the span is in one of the stretches.
internal fn cover(stretches: [Stretch], span: Span) -> Bool {
  var reached = span.start
  for stretch in stretches_during(stretches, span) {
    if reached < stretch.span.start { return false }
    reached = stretch.span.end
  }

  span.end <= reached
}

// Returns the part of a figure that falls in this stretch, at its price.
internal fn Stretch.priced_part(self, figure: Figure) -> Figure {
  part = figure.during(@span) else panic("a figure is only priced by a stretch that it reaches")
  Figure {
    ..part,
    amount: part.amount.times(@price),
    basis: if @is_estimated { :estimated } else { part.basis },
  }
}
