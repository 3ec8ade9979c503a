// A tariff's total price through time. It's worked out once, so that pricing only has to search it.
import ./amount { Amount }
import ./edge { edges_in_order, later_edges_are_left_out, running_at, running_total, totals_grow }
import ./figure { Basis, Figure, counts_nothing_twice }
import ./fraction {
  equals_add_alike, equals_multiply_alike, is_worth, multiplied, worth_is_transitive,
}
import ./price {
  are_all_priced, count_at, counting_finds_a_missing_price, each_has_one_of, estimates_at, total_at,
}
import ./sources { are_in_order }
import ./span { Span, overlapping }

// A time for which every source has a price, and neither their total nor its mark changes.
internal data Stretch { span: Span, price: Amount, is_estimated: Bool }

internal spec fn Stretch.is_right_at(
  self,
  prices: [Figure],
  sources: [Text],
  moment: Moment,
) -> Bool {
  opaque

  are_all_priced(prices, sources, moment)
    and is_worth(total_at(prices, moment), @price.value())
    and @is_estimated == (estimates_at(prices, moment) > 0)
}

internal spec fn are_right(stretches: [Stretch], prices: [Figure], sources: [Text]) -> Bool {
  every stretch in stretches {
    every moment: Moment {
      not stretch.span.has(moment) or stretch.is_right_at(prices, sources, moment)
    }
  }
}

internal spec fn are_apart(stretches: [Stretch]) -> Bool {
  every later in 0..stretches.size {
    every earlier in 0..later { stretches[earlier].span.end <= stretches[later].span.start }
  }
}

internal spec fn is_in_a_stretch(stretches: [Stretch], moment: Moment) -> Bool {
  any stretch in stretches { stretch.span.has(moment) }
}

// Returns the stretches in time order. There's none where any of the sources lacks a price.
internal fn stretches_of(prices: [Figure], sources: [Text]) -> List<Stretch> {
  proved require counts_nothing_twice(prices) and each_has_one_of(prices, sources)
  proved require sources.size > 0 and are_in_order(sources)
  claim are_apart(result) and are_right(result, prices, sources)
  claim every moment: Moment {
    not are_all_priced(prices, sources, moment) or is_in_a_stretch(result, moment)
  }

  edges = edges_in_order(prices)
  prove every moment: Moment {
    (count_at(prices, moment) == sources.size) == are_all_priced(prices, sources, moment)
  } by {
    counting_finds_a_missing_price(prices, sources, moment)
  }

  var stretches = List<Stretch>(), total = Amount(0), price_count = 0, estimate_count = 0
  for at, edge in edges {
    // The running total and counts are those of the edges so far.
    invariant is_worth(running_total(edges[..at]).total, total.value())
    invariant price_count == running_total(edges[..at]).prices
      and estimate_count == running_total(edges[..at]).estimates
    invariant are_apart(stretches) and are_right(stretches, prices, sources)
    invariant if at < edges.size {
      every done in stretches { done.span.end <= edges[at].at }
    }

    invariant every moment: Moment {
      (at < edges.size and edges[at].at <= moment)
        or count_at(prices, moment) != sources.size
        or is_in_a_stretch(stretches, moment)
    }

    proof totals_grow(edges[..at], edge)
    prove edges[..at + 1] == edges[..at] + [edge]
    spec before = total
    total = total.plus(edge.amount)
    price_count += edge.prices
    estimate_count += edge.estimates
    proof equals_add_alike(
      running_total(edges[..at]).total,
      before.value(),
      edge.amount.value(),
      total.value(),
    )

    next = edges.get(at + 1) else continue
    span = Span.between(edge.at, next.at) else continue
    prove every moment: Moment {
      if span.has(moment) { running_at(edges, moment) == running_total(edges[..at + 1]) }
    } by {
      later_edges_are_left_out(edges, at + 1, moment)
    }

    // No source has two prices at once, so counting them tells whether each has one.
    if price_count == sources.size {
      stretch = Stretch { span, price: total, is_estimated: estimate_count > 0 }
      prove every moment: Moment {
        if span.has(moment) { stretch.is_right_at(prices, sources, moment) }
      } by {
        worth_is_transitive(
          total_at(prices, moment),
          running_at(edges, moment).total,
          total.value(),
        )
      }

      add_stretch(edit stretches, stretch)
    }
  }

  stretches
}

// An equal price that follows is no change, so it only makes the last stretch longer.
fn add_stretch(edit stretches: List<Stretch>, take next: Stretch) {
  if stretches.last() is some(last) and last.runs_into(next) {
    stretches[stretches.size - 1].span = last.span.extended_to(next.span)
  } else {
    stretches.push(next)
  }
}

fn Stretch.runs_into(self, next: Stretch) -> Bool {
  @span.end == next.span.start and @price == next.price and @is_estimated == next.is_estimated
}

internal fn stretches_during(stretches: [Stretch], span: Span) -> [Stretch] {
  proved require are_apart(stretches)
  claim are_apart(result)
  claim every stretch in result {
    stretches.has(stretch) and stretch.span.start < span.end and span.start < stretch.span.end
  }

  claim every moment: Moment {
    if span.has(moment) {
      is_in_a_stretch(result, moment) == is_in_a_stretch(stretches, moment)
    }
  }

  overlapping(stretches, span, stretch => stretch.span)
}

// Whether each moment of the span is in one of the stretches.
internal fn cover(stretches: [Stretch], span: Span) -> Bool {
  proved require are_apart(stretches)
  claim result
    == every moment: Moment { not span.has(moment) or is_in_a_stretch(stretches, moment) }

  during = stretches_during(stretches, span)
  var reached = span.start
  for at, stretch in during {
    invariant reached == if at == 0 { span.start } else { during[at - 1].span.end }
    invariant every moment: Moment {
      if span.start <= moment < reached { is_in_a_stretch(during, moment) }
    }

    if reached < stretch.span.start { return false }
    reached = stretch.span.end
  }

  span.end <= reached
}

// Returns the part of a figure that falls in this stretch, at its price.
internal fn Stretch.priced_part(self, figure: Figure) -> Figure {
  claim result.span == figure.span.overlap(@span) and result.is_cut_from(figure)
  claim result.basis == if @is_estimated { Basis.estimated } else { figure.basis_in(result.span) }
  claim is_worth(multiplied(figure.amount_in(result.span), @price.value()), result.amount.value())

  part = figure.during(@span) else panic("a figure is only priced by a stretch that it reaches")
  amount = part.amount.times(@price)
  proof equals_multiply_alike(
    figure.amount_in(part.span),
    part.amount.value(),
    @price.value(),
    @price.value(),
    amount.value(),
  )
  Figure { ..part, amount, basis: if @is_estimated { :estimated } else { part.basis } }
}
