// The times for which a source has no figure.
import ./figure { Figure }
import ./span { Span, is_in_any }

pub data Gap { source: Text, span: Span }

Gap is Shown {
  fn text(self) -> Text { "{@source} for {@span}" }
}

internal spec fn is_reported(gaps: [Gap], source: Text, moment: Moment) -> Bool {
  any gap in gaps { gap.source == source and gap.span.has(moment) }
}

// Returns the gaps that the figures leave in a span, by source and then by time.
internal fn gaps_in(figures: [Figure], span: Span, sources: [Text]) -> List<Gap> {
  claim every source: Text, moment: Moment {
    is_reported(result, source, moment)
      == (sources.has(source) and span.has(moment) and not is_counted(figures, source, moment))
  }

  covered = spans_by_source(figures)
  var gaps = List<Gap>()
  for name in sources { gaps.append(gaps_of(name, covered.get(name) else [], span)) }

  gaps
}

internal spec fn is_counted(figures: [Figure], source: Text, moment: Moment) -> Bool {
  any figure in figures { figure.counts(source, moment) }
}

internal type SpansBySource = Map<Text, List<Span>>

spec fn spans_of(spans: SpansBySource, source: Text) -> [Span] { spans.get(source) else [] }

spec fn is_covered(spans: SpansBySource, source: Text, moment: Moment) -> Bool {
  is_in_any(spans_of(spans, source), moment)
}

internal fn spans_by_source(figures: [Figure]) -> SpansBySource {
  claim every source: Text, moment: Moment {
    is_covered(result, source, moment) == is_counted(figures, source, moment)
  }

  var spans = SpansBySource()
  for at, figure in figures {
    invariant every source: Text, moment: Moment {
      is_covered(spans, source, moment) == is_counted(figures[..at], source, moment)
    }

    record_span(edit spans, figure)
  }

  spans
}

fn record_span(edit spans: SpansBySource, figure: Figure) {
  claim is_recorded(old spans, spans, figure.sources, figure.span)

  for at, source in figure.sources {
    invariant is_recorded(old spans, spans, figure.sources[..at], figure.span)

    spans.get_or_insert(source, []).push(figure.span)
  }
}

// Whether the only change is that each of these sources has gained this span.
spec fn is_recorded(
  before: SpansBySource,
  after: SpansBySource,
  sources: [Text],
  added: Span,
) -> Bool {
  every source: Text, span: Span {
    spans_of(after, source).has(span)
      == (spans_of(before, source).has(span) or (sources.has(source) and span == added))
  }
}

internal fn gaps_of(source: Text, covered: [Span], whole: Span) -> List<Gap> {
  claim every name: Text, moment: Moment {
    is_reported(result, name, moment)
      == (name == source and whole.has(moment) and not is_in_any(covered, moment))
  }

  whole.uncovered_by(covered).map(span => Gap { source, span })
}
