// Amounts per length of time that hold during a span, such as a pump's output or a day's rent.
import ./amount { Amount }
import ./figure { Figure }
import ./flow { Flow }
import ./refusal { Refusal }
import ./sources { refuse_different_sources }
import ./span { Span }
import ./tariff { Tariff }
import ./wording { sources_and_caveats }

// A rate is kept as the flow that it adds up to, so that both go by one set of rules for double
// counting and estimates, and an average is weighted by time.
pub type Rate<Unit> { pub readonly span: Span, pub readonly sources: List<Text>, total: Flow<Unit> }
  claim @span == @total.span and @sources == @total.sources and @total.is_complete()

// A rate that's known to be steady throughout the span, so that any part of it is exact. If you
// only know its average, set `is_estimated`, or record the total as a Flow.
pub fn Rate.new(
  amount: Amount,
  per: Duration,
  span: Span,
  source: Str,
  is_estimated: Bool = false,
) -> Rate<Unit> {
  require per > 0s
  claim result.is_estimated() == is_estimated
  claim result.total.has_steady_figures() == not is_estimated
  claim result.span == span and result.sources == [source]
  claim result.total.figures is [figure] and figure.origin == :reported and not figure.is_negated

  Rate.adding_up_to(Flow.of_figure(Figure {
    amount: amount.scaled(span.length().micros(), per.micros()),
    span,
    sources: [source],
    basis: if is_estimated { :estimated } else { :steady },
    origin: :reported,
  }))
}

// The rate at which a flow built up. That assumes an even pace, so it's an estimate unless the flow
// was made from steady rates. It's refused if the flow has gaps.
pub fn Rate.from_flow(flow: Flow<Unit>) -> Rate<Unit> fails Refusal {
  claim succeeds == flow.is_complete()
  claim if succeeds { flow.has_same_coverage(result.total) }
  claim if succeeds { result.total.is_evened_out_from(flow) }
  claim if succeeds {
    result.is_estimated() == flow.figures.any(figure => figure.basis != :steady)
  }

  flow.refuse_gaps()
  Rate.adding_up_to(flow.at_even_pace())
}

// The flow that builds up during the span.
pub fn Rate.to_flow(self) -> Flow<Unit> {
  claim result.is_estimated() == @is_estimated()
  claim result.span == @span and result.sources == @sources and result.is_complete()
  claim identical(result, @total)

  @total
}

// The amount for a length of time, as in `per(1h)`, on average over the span.
pub fn Rate.per(self, length: Duration) -> Amount {
  @total.known_amount().scaled(length.micros(), @span.length().micros())
}

pub fn Rate.is_estimated(self) -> Bool { @total.is_estimated() }

// Returns -1, 0 or 1, as this rate is lower than, equal to or higher than the other.
pub fn Rate.compare(self, other: Rate<Unit>) -> Int { @per(1s).compare(other.per(1s)) }

// Adds rates across sources. It's refused unless they all have one span and share no source.
pub fn Rate.sum(rates: [Rate<Unit>]) -> Rate<Unit> fails Refusal {
  claim if succeeds {
    every rate in rates { rate.span == rates[0].span }
  }

  claim if succeeds { result.is_made_of(rates) }

  if rates.first_where(rate => rate.span != rates[0].span) is some(other) {
    fail :different_spans(rates[0].span, other.span)
  }

  Rate.combined(rates)
}

pub fn Rate.plus(self, other: Rate<Unit>) -> Rate<Unit> fails Refusal { Rate.sum([self, other]) }

// Averages rates across time, each weighted by how long it held. It's refused unless they all have
// the same sources, and their spans fit together with no overlap or gap.
pub fn Rate.average(rates: [Rate<Unit>]) -> Rate<Unit> fails Refusal {
  claim if succeeds { result.is_made_of(rates) }
  claim if succeeds {
    every rate in rates { rate.sources == rates[0].sources }
  }

  for rate in rates { refuse_different_sources(rates[0].sources, rate.sources) }
  Rate.combined(rates)
}

// Turns a rate of inflow into one of outflow.
pub fn Rate.negated(self) -> Rate<Unit> {
  claim result.is_estimated() == @is_estimated()
  claim @total.has_same_coverage(result.total) and @total.has_same_bases(result.total)

  Rate.adding_up_to(@total.negated())
}

// The rate during part of its span. Any time outside that span is refused as a gap.
pub fn Rate.during(self, span: Span) -> Rate<Unit> fails Refusal {
  claim if succeeds { @total.has_piece(result.total, span) }

  part = @total.during(span)
  part.refuse_gaps()
  Rate.adding_up_to(part)
}

// The same rate in the tariff's unit, with each part at the price of its own time. It's refused if
// any of the tariff's sources lacks a price anywhere in the span.
pub fn Rate.priced<Unit, Money>(self, tariff: Tariff<Money, Unit>) -> Rate<Money> fails Refusal {
  claim succeeds == tariff.has_prices_for(@span)
  claim if succeeds { identical(result.total, @total.priced(tariff)) }

  Rate.adding_up_to(@total.priced(tariff))
}

pub Rate<Unit> is Shown {
  fn text(self) -> Text {
    "{@per(24h)} a day during {@span} {sources_and_caveats(@sources, @is_estimated())}"
  }
}

fn Rate.combined(rates: [Rate<Unit>]) -> Rate<Unit> fails Refusal {
  total = Flow.sum(rates.map(rate => rate.total))
  total.refuse_gaps()
  Rate.adding_up_to(total)
}

fn Rate.adding_up_to(take total: Flow<Unit>) -> Rate<Unit> {
  proved require total.is_complete()

  Rate { span: total.span, sources: total.sources, total }
}

// Whether this rate has just the others' figures, with no gap, and is marked if any of them is.
spec fn Rate.is_made_of(self, rates: [Rate<Unit>]) -> Bool {
  given = rates.map(rate => rate.total).flat_map(flow => flow.figures)
  is_permutation(@total.figures, given)
    and @total.is_complete()
    and @is_estimated() == rates.any(rate => rate.is_estimated())
}
