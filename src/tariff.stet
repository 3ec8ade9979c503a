// Prices that have been combined across time and across sources.
import ./amount { sums_ignore_order, sums_join }
import ./figure {
  Basis, Figure, amount_of, arranged, count_alike, counts_nothing_twice, is_in_time_order,
  length_of, times_counted,
}
import ./fraction {
  Fraction, added, equals_multiply_alike, is_worth, multiplied, products_add_up, times,
}
import ./gap { Gap, SpansBySource, gaps_in, gaps_of, is_counted, is_reported, spans_by_source }
import ./price { Price, are_all_priced, each_has_one_of, estimates_at, total_at }
import ./refusal { Refusal }
import ./sources { distinct_sources }
import ./span { Span, overlapping }
import ./stretch {
  Stretch, are_apart, are_right, cover, is_in_a_stretch, stretches_during, stretches_of,
}
import ./wording { sources_and_caveats }

// It gives so much of Unit for each Per, at any time for which all of its sources have a price.
pub type Tariff<Unit, Per> {
  pub readonly span: Span,
  pub readonly sources: List<Text>,  // These are sorted, with no repeats.
  prices: List<Figure>,
  // These two are kept so that pricing one hour, or refusing to, doesn't go through all the prices.
  stretches: List<Stretch>,
  covered: SpansBySource,
}
  claim counts_nothing_twice(@prices) and each_has_one_of(@prices, @sources)
  claim @sources.size > 0 and every price in @prices { @span.contains(price.span) }
  claim are_apart(@stretches) and are_right(@stretches, @prices, @sources)
  claim every moment: Moment {
    not @has_price_at(moment) or is_in_a_stretch(@stretches, moment)
  }

// Combines prices in any order, and adds up those of different sources. It's refused if two are for
// the same source and time, or if there are none.
pub fn Tariff.of(prices: [Price<Unit, Per>]) -> Tariff<Unit, Per> fails Refusal {
  spec given = prices.map(price => price.figure)
  claim succeeds == (prices.size > 0 and counts_nothing_twice(given))
  claim if succeeds { result.is_made_of(given) }

  Tariff.of_figures(prices.map(price => price.figure))
}

// This makes the whole tariff again, so use `of` for many.
pub fn Tariff.plus(self, price: Price<Unit, Per>) -> Tariff<Unit, Per> fails Refusal {
  spec given = @prices + [price.figure]
  claim succeeds == counts_nothing_twice(given)
  claim if succeeds { result.is_made_of(given) }

  Tariff.of_figures(@prices + [price.figure])
}

// Lists the stretches of the span for which one of the sources has no price, by source and then by
// time.
pub fn Tariff.gaps(self) -> List<Gap> {
  claim every source: Text, moment: Moment {
    is_reported(result, source, moment)
      == (@sources.has(source) and @span.has(moment) and not is_counted(@prices, source, moment))
  }

  gaps_in(@prices, @span, @sources)
}

pub fn Tariff.has_gaps(self) -> Bool { not @gaps().is_empty() }

// Whether any of its prices is an estimate.
pub fn Tariff.is_estimated(self) -> Bool { @prices.any(price => price.basis == :estimated) }

pub Tariff<Unit, Per> is Shown {
  fn text(self) -> Text {
    "prices during {@span} {sources_and_caveats(@sources, @is_estimated(), @has_gaps())}"
  }
}

// Returns the figures' priced parts, in time order.
internal fn Tariff.priced_figures(self, figures: [Figure]) -> List<Figure> {
  proved require every figure in figures { @has_prices_for(figure.span) }
  claim is_in_time_order(result) and count_alike(result, figures)
  claim @keeps_flat_totals(result, figures)
  claim every figure in figures {
    any part in result {
      @gives(part, figure) and part.span.start == figure.span.start
    }
  }

  claim every part in result {
    any figure in figures { @gives(part, figure) }
  }

  var parts = List<Figure>()
  for at, figure in figures {
    invariant count_alike(parts, figures[..at]) and @keeps_flat_totals(parts, figures[..at])

    more = @priced_parts(figure)
    proof flat_totals_grow(self, parts, more, figures[..at], figure)
    parts.append(more)
  }

  spec unsorted = parts
  parts.sort_by_int(part => part.span.start.micros())
  proof sums_ignore_order(parts.map(part => part.amount), unsorted.map(part => part.amount))
  parts
}

// Divides a figure wherever the total price or its mark changes, and prices the parts.
fn Tariff.priced_parts(self, figure: Figure) -> List<Figure> {
  proved require @has_prices_for(figure.span)
  claim every source: Text, moment: Moment {
    times_counted(result, source, moment) == if figure.counts(source, moment) { 1 } else { 0 }
  }

  claim every part in result { @gives(part, figure) }
  claim result.size > 0 and result[0].span.start == figure.span.start
  claim length_of(result) == figure.span.length().micros()

  stretches = stretches_during(@stretches, figure.span)
  prove is_in_a_stretch(stretches, figure.span.start)
    and is_in_a_stretch(stretches, figure.span.end - 1us)

  // So the stretches reach from one end of the figure to the other.
  prove stretches.size > 0
    and stretches[0].span.start <= figure.span.start
    and figure.span.end <= stretches[stretches.size - 1].span.end
  prove every next in 1..stretches.size {
    stretches[next - 1].span.end == stretches[next].span.start
  }

  var parts = List<Figure>()
  for at, stretch in stretches {
    invariant length_of(parts)
      == if at == 0 {
        0
      } else {
        min(stretches[at - 1].span.end, figure.span.end).micros() - figure.span.start.micros()
      }

    invariant every source: Text, moment: Moment {
      times_counted(parts, source, moment)
        == if figure.counts(source, moment) and is_in_a_stretch(stretches[..at], moment) {
          1
        } else {
          0
        }
    }

    part = stretch.priced_part(figure)
    prove every moment: Moment {
      if part.span.has(moment) { @gives_at(part, figure, moment) }
    } by {
      prove stretch.is_right_at(@prices, @sources, moment)
      equals_multiply_alike(
        figure.amount_in(part.span),
        figure.amount_in(part.span),
        @total_at(moment),
        stretch.price.value(),
        part.amount.value(),
      )
    }

    parts.push(part)
  }

  parts
}

// The price that held just before a moment, so that one month closes and the next opens at one
// value. Nothing held before the tariff's first moment, which takes the first price.
internal fn Tariff.stretch_for_level(self, at: Moment) -> Stretch fails Refusal {
  spec moment = @moment_for_level(at)
  claim succeeds == @has_price_at(moment)
  claim if succeeds {
    is_worth(@total_at(moment), result.price.value())
      and result.is_estimated == @is_estimated_at(moment)
  }

  start = if at == @span.start { at } else { at - 1us }
  instant = Span { start, end: start + 1us }
  stretches_during(@stretches, instant).first()
    else fail :no_price_at(@gaps_during(instant).map(gap => gap.source), at)
}

internal fn Tariff.refuse_gaps_during(self, span: Span) fails Refusal {
  claim succeeds == @has_prices_for(span)

  if not cover(@stretches, span) { fail :gaps(@gaps_during(span)) }
}

fn Tariff.gaps_during(self, span: Span) -> List<Gap> {
  @sources.flat_map(source => {
    covered = @covered.get(source) else panic("each source has a price")
    gaps_of(source, overlapping(covered, span, priced => priced), span)
  })
}

fn Tariff.of_figures(take figures: List<Figure>) -> Tariff<Unit, Per> fails Refusal {
  proved require every figure in figures { figure.sources.size == 1 }
  claim succeeds == ((old figures).size > 0 and counts_nothing_twice(old figures))
  claim if succeeds { result.is_made_of(old figures) }

  prices = arranged(figures)
  var span = prices.first()?.span else fail :nothing_to_combine
  for at, price in prices {
    invariant every done in prices[..at] { span.contains(done.span) }

    span = span.extended_to(price.span)
  }

  sources = distinct_sources(prices.flat_map(price => price.sources))
  prove every name: Text {
    sources.has(name) == any price in prices { price.sources.has(name) }
  }

  prove every name: Text {
    sources.has(name) == any price in old figures { price.sources.has(name) }
  }

  stretches = stretches_of(prices, sources)
  Tariff { span, sources, prices, stretches, covered: spans_by_source(prices) }
}

// Whether it has just these prices and their sources, from the first start to the last end.
spec fn Tariff.is_made_of(self, prices: [Figure]) -> Bool {
  is_permutation(@prices, prices)
    and (every name: Text {
      @sources.has(name) == any price in prices { price.sources.has(name) }
    })
    and (every price in prices { @span.contains(price.span) })
    and (any price in prices { price.span.start == @span.start })
    and any price in prices { price.span.end == @span.end }
}

// Whether every source has a price at a moment.
internal spec fn Tariff.has_price_at(self, moment: Moment) -> Bool {
  are_all_priced(@prices, @sources, moment)
}

internal spec fn Tariff.has_prices_for(self, span: Span) -> Bool {
  every moment: Moment { not span.has(moment) or @has_price_at(moment) }
}

internal spec fn Tariff.total_at(self, moment: Moment) -> Fraction { total_at(@prices, moment) }

internal spec fn Tariff.is_estimated_at(self, moment: Moment) -> Bool {
  estimates_at(@prices, moment) > 0
}

// The moment whose price a level takes.
internal spec fn Tariff.moment_for_level(self, at: Moment) -> Moment {
  if at == @span.start { at } else { at - 1us }
}

// Whether it's a part of the figure, at an even pace, and at the total price of each of its
// moments.
internal spec fn Tariff.gives(self, part: Figure, figure: Figure) -> Bool {
  figure.span.contains(part.span)
    and part.is_cut_from(figure)
    and every moment: Moment { not part.span.has(moment) or @gives_at(part, figure, moment) }
}

spec fn Tariff.gives_at(self, part: Figure, figure: Figure, moment: Moment) -> Bool {
  opaque

  is_worth(multiplied(figure.amount_in(part.span), @total_at(moment)), part.amount.value())
    and part.basis
      == if @is_estimated_at(moment) { Basis.estimated } else { figure.basis_in(part.span) }
}

// Whether the total price is this one throughout a span.
internal spec fn Tariff.stays_at(self, price: Fraction, span: Span) -> Bool {
  every moment: Moment { not span.has(moment) or is_worth(@total_at(moment), price) }
}

// Whether the parts add up to the figures at any one price that holds for all of them.
internal spec fn Tariff.keeps_flat_totals(self, parts: [Figure], figures: [Figure]) -> Bool {
  every price: Fraction {
    if price.bottom > 0 and every figure in figures { @stays_at(price, figure.span) } {
      is_worth(multiplied(amount_of(figures), price), amount_of(parts))
    }
  }
}

proof fn flat_parts_add_up<Unit, Per>(
  tariff: Tariff<Unit, Per>,
  parts: [Figure],
  figure: Figure,
  price: Fraction,
) {
  require price.bottom > 0
    and tariff.stays_at(price, figure.span)
    and every part in parts { tariff.gives(part, figure) }

  spec whole = figure.span.length().micros()
  claim is_worth(
    multiplied(times(figure.amount.value(), length_of(parts), whole), price),
    amount_of(parts),
  )

  if parts.last() is some(last) {
    spec earlier = parts[..parts.size - 1]
    spec before = times(figure.amount.value(), length_of(earlier), whole)
    spec share = figure.amount_in(last.span)
    flat_parts_add_up(tariff, earlier, figure, price)
    prove tariff.gives_at(last, figure, last.span.start)
    equals_multiply_alike(
      share,
      share,
      price,
      tariff.total_at(last.span.start),
      last.amount.value(),
    )
    products_add_up(before, share, price, amount_of(earlier), last.amount.value())
    prove parts.map(part => part.amount)[..earlier.size] == earlier.map(part => part.amount)
    shares_add_up(figure.amount.value(), length_of(earlier), last.span.length().micros(), whole)
    equals_multiply_alike(
      times(figure.amount.value(), length_of(parts), whole),
      added(before, share),
      price,
      price,
      amount_of(parts),
    )
  }
}

proof fn shares_add_up(amount: Fraction, first: Int, second: Int, whole: Int) {
  require amount.bottom > 0 and whole > 0
  claim is_worth(
    times(amount, first + second, whole),
    added(times(amount, first, whole), times(amount, second, whole)),
  )
}

proof fn flat_totals_grow<Unit, Per>(
  tariff: Tariff<Unit, Per>,
  parts: [Figure],
  more: [Figure],
  figures: [Figure],
  figure: Figure,
) {
  require tariff.keeps_flat_totals(parts, figures)
  require length_of(more) == figure.span.length().micros()
    and every part in more { tariff.gives(part, figure) }
  claim tariff.keeps_flat_totals(parts + more, figures + [figure])

  sums_join(parts.map(part => part.amount), more.map(part => part.amount))
  prove (parts + more).map(part => part.amount)
    == parts.map(part => part.amount) + more.map(part => part.amount)
  prove (figures + [figure]).map(part => part.amount)
    == figures.map(part => part.amount) + [figure.amount]
  prove every price: Fraction {
    if price.bottom > 0
        and tariff.stays_at(price, figure.span)
        and is_worth(multiplied(amount_of(figures), price), amount_of(parts)) {
      is_worth(multiplied(amount_of(figures + [figure]), price), amount_of(parts + more))
    }
  } by {
    flat_parts_add_up(tariff, more, figure, price)
    equals_multiply_alike(
      figure.amount.value(),
      figure.amount_in(figure.span),
      price,
      price,
      amount_of(more),
    )
    products_add_up(
      amount_of(figures),
      figure.amount.value(),
      price,
      amount_of(parts),
      amount_of(more),
    )
  }
}

internal proof fn a_span_closes_at_its_own_price<Unit, Per>(tariff: Tariff<Unit, Per>, span: Span) {
  require tariff.has_prices_for(span)
  claim span.has(tariff.moment_for_level(span.end))
}
