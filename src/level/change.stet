// The change from one level to a later one, and the spans between levels.
part of level

// The net flow from this level to a later one of the same stocks. It counts every source of both
// levels for the time between them, and also holds whatever earlier flows only one of them has.
// It's refused if that would be twice a flow, which one level added and the other subtracted.
pub fn Level.change_to(self, closing: Level<Unit>) -> Flow<Unit> fails Refusal {
  claim succeeds == (@at < closing.at and @stocks == closing.stocks and @can_reach(closing))
  claim if succeeds {
    every source: Text, spot: Spot {
      is_worth(@share_gained(closing, source, spot), result.share(source, spot))
    }
  }

  claim if succeeds {
    result.span.start == @at and result.span.end == closing.at and result.is_complete()
  }

  claim if succeeds { have_same_names(result.sources, @sources + closing.sources) }
  claim if succeeds {
    result.figures is [figure] and add_up_to(@amount(), figure.amount, closing.amount())
  }

  claim if succeeds {
    result.is_estimated() == (@is_estimated() or closing.is_estimated())
  }

  // Two levels say nothing of the pace between them.
  claim if succeeds { not result.has_steady_figures() }

  span = @span_to(closing)
  refuse_different_sources(@stocks, closing.stocks)
  Flow.of_figure(Figure {
    amount: closing.quantity.minus(@quantity),
    span,
    sources: distinct_sources(@sources + closing.sources),
    basis: if @is_estimate or closing.is_estimate { :estimated } else { :total },
    origin: @origin_of_change(closing, span),
  })
}

fn Level.origin_of_change(self, closing: Level<Unit>, span: Span) -> Origin fails Refusal {
  claim succeeds == @can_reach(closing)
  claim if succeeds {
    if result is :change(whole) {
      whole.span == span and every source: Text, spot: Spot {
        is_worth(@share_gained(closing, source, spot), whole.tally.share(source, spot))
      }
    } else {
      result is :reported and @is_reading() and closing.is_reading()
    }
  }

  if @is_reading() and closing.is_reading() { return :reported }
  tally = closing.tally().change_since(@tally(), @at)
  tally.refuse_excess()
  :change(Frozen.of(LevelChange(span, tally)))
}

internal spec fn Level.share_gained(
  self,
  closing: Level<Unit>,
  source: Text,
  spot: Spot,
) -> Fraction {
  added(closing.share(source, spot), opposite(@share(source, spot)))
}

internal spec fn Level.can_reach(self, closing: Level<Unit>) -> Bool {
  every source: Text, spot: Spot { is_within_one(@share_gained(closing, source, spot)) }
}

internal fn Level.span_to(self, closing: Level<Unit>) -> Span fails Refusal {
  Span.between(@at, closing.at) else fail :out_of_order(@at, closing.at)
}

internal fn Level.spans_between(levels: [Level<Unit>]) -> List<Span> fails Refusal {
  claim succeeds == are_a_series(levels)
  claim if succeeds {
    result.size > 0 and result.size == levels.size - 1 and every at, span in result {
      span.start == levels[at].at and span.end == levels[at + 1].at
    }
  }

  if levels.size < 2 { fail :nothing_to_combine }
  var spans = List<Span>()
  for next in 1..levels.size { spans.push(levels[next - 1].span_to(levels[next])) }
  spans
}

internal spec fn are_a_series<Unit>(levels: [Level<Unit>]) -> Bool {
  levels.size >= 2 and every next in 1..levels.size { levels[next - 1].at < levels[next].at }
}
