// Amounts that accumulate over a span, such as hires, sales or rainfall.
import ./amount { Amount }
import ./figure { Figure, arranged, counts_nothing_twice, is_in_time_order }
import ./refusal { Refusal }
import ./sources { distinct_sources }
import ./span { Span }

// Unit is any type of the caller's. It only keeps people from being added to dollars.
pub type Flow<Unit> {
  pub readonly span: Span,
  pub readonly sources: List<Text>,  // These are sorted, with no repeats.
  figures: List<Figure>,
}
  claim counts_nothing_twice(@figures)
  claim is_in_time_order(@figures)

// A source names one stream of figures, such as "Berlin hires". Set `is_estimated` if the amount is
// your own guess.
pub fn Flow.new(
  take amount: Amount,
  span: Span,
  source: Str,
  is_estimated: Bool = false,
) -> Flow<Unit> {
  claim result.is_estimated() == is_estimated

  figure = Figure {
    amount,
    span,
    sources: [source],
    basis: if is_estimated { :estimated } else { :total },
  }

  Flow { span, sources: [source], figures: [figure] }
}

pub fn Flow.amount(self) -> Amount { Amount.sum(@figures.map(figure => figure.amount)) }

pub fn Flow.is_estimated(self) -> Bool { @figures.any(figure => figure.basis == :estimated) }

// Adds flows across time, across sources or both, in any order. It's refused if two of them count
// the same source at the same time, or if there are none.
pub fn Flow.sum(flows: [Flow<Unit>]) -> Flow<Unit> fails Refusal {
  spec given = flows.flat_map(flow => flow.figures)
  claim succeeds == (flows.size > 0 and counts_nothing_twice(given))
  claim if succeeds { is_permutation(result.figures, given) }
  claim if succeeds {
    result.is_estimated() == flows.any(flow => flow.is_estimated())
  }

  var span = flows.first()?.span else fail :nothing_to_combine
  for flow in flows { span = span.extended_to(flow.span) }
  Flow {
    span,
    sources: distinct_sources(flows.flat_map(flow => flow.sources)),
    figures: arranged(flows.flat_map(flow => flow.figures)),
  }
}

// This copies both flows, so use `sum` for many.
pub fn Flow.plus(self, other: Flow<Unit>) -> Flow<Unit> fails Refusal { Flow.sum([self, other]) }

// The net flow, such as hires less departures. It's refused whenever their sum would be.
pub fn Flow.minus(self, other: Flow<Unit>) -> Flow<Unit> fails Refusal { @plus(other.negated()) }

// Turns an inflow into an outflow.
pub fn Flow.negated(self) -> Flow<Unit> {
  claim result.is_estimated() == @is_estimated()

  figures = @figures.map(figure => Figure { ..figure, amount: figure.amount.negated() })
  Flow { ..self, figures }
}
