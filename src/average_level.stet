// The average of a level over time, such as a year's average headcount.
import ./amount { Amount }
import ./level { Level, are_a_series }
import ./refusal { Refusal }
import ./sources { distinct_sources, have_same_names, refuse_different_sources }
import ./span { Span }
import ./wording { sources_and_caveats }

// It isn't a Level, since it belongs to no moment, and so it can't open or close a span.
pub type AverageLevel<Unit> {
  pub readonly span: Span,
  pub readonly sources: List<Text>,
  mean: Amount,
}

// Averages levels of the same stocks over the time from the first to the last, by assuming an even
// pace from each to the next. They have to be in time order, and there have to be at least two.
pub fn AverageLevel.of(levels: [Level<Unit>]) -> AverageLevel<Unit> fails Refusal {
  spec names = levels.flat_map(level => level.sources)
  claim succeeds
    == (are_a_series(levels) and every level in levels { level.stocks == levels[0].stocks })
  claim if succeeds { have_same_names(result.sources, names) }
  claim if succeeds {
    result.span.start == levels[0].at and result.span.end == levels[levels.size - 1].at
  }

  intervals = Level.spans_between(levels)
  for level in levels { refuse_different_sources(levels[0].stocks, level.stocks) }

  span = intervals[0].extended_to(intervals[intervals.size - 1])
  weighted = List.filled_by(intervals.size, at => {
    midpoint = levels[at].amount().plus(levels[at + 1].amount()).scaled(1, 2)
    midpoint.scaled(intervals[at].length().micros(), span.length().micros())
  })

  sources = distinct_sources(levels.flat_map(level => level.sources))
  AverageLevel { span, sources, mean: Amount.sum(weighted) }
}

pub fn AverageLevel.amount(self) -> Amount { @mean }

// It always is, since nobody measured the level between the readings.
pub fn AverageLevel.is_estimated(self) -> Bool { true }

pub AverageLevel<Unit> is Shown {
  fn text(self) -> Text {
    "{@mean} on average during {@span} {sources_and_caveats(@sources, @is_estimated())}"
  }
}
