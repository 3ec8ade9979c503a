// The reasons for refusing a calculation.
import ./amount { Amount }
import ./gap { Gap }
import ./span { Span, moment_text }

pub type Refusal =
  | nothing_to_combine
  | counted_twice(Text, Span)       // A source, and a time for which two values both count it.
  | counted_twice_at(Text, Moment)  // The same, for levels.
  | gaps(List<Gap>)
  | no_price_at(List<Text>, Moment)  // The sources that lack a price for a level, and its moment.
  | different_moments(Moment, Moment)
  | different_spans(Span, Span)
  | different_sources(List<Text>)  // These are in one value and not in another.
  | out_of_order(Moment, Moment)   // The opening moment, and a closing one that isn't after it.
  | step_not_positive(Amount)

Refusal is Shown {
  fn text(self) -> LogLine {
    match self {
      :nothing_to_combine => "there are too few values to combine"
      :counted_twice(source, span) => "{source} would be counted twice for {span}"
      :counted_twice_at(source, at) => "{source} would be counted twice at {moment_text(at)}"
      :gaps(gaps) => "figures are missing: {gaps.map(gap => "{gap}").join(", ")}"
      :no_price_at(sources, at) => {
        "a level at {moment_text(at)} has no price from {sources.join(", ")}"
      }
      :different_moments(level, other) => {
        "a level at {moment_text(level)} can't be added to a value from {moment_text(other)}"
      }
      :different_spans(first, other) => "a rate for {first} can't be added to one for {other}"
      :different_sources(sources) => "only some of the values include {sources.join(", ")}"
      :out_of_order(opening, closing) => {
        "the level at {moment_text(closing)} isn't later than the one at {moment_text(opening)}"
      }
      :step_not_positive(step) => "a step has to be positive, and {step} isn't"
    }
  }
}
