// The reasons for refusing a calculation.
import ./gap { Gap }
import ./span { Span }

pub type Refusal = nothing_to_combine | counted_twice(Text, Span) | gaps(List<Gap>)

Refusal is Shown {
  fn text(self) -> LogLine {
    match self {
      :nothing_to_combine => "there are too few values to combine"
      :counted_twice(source, span) => "{source} would be counted twice for {span}"
      :gaps(gaps) => "figures are missing: {gaps.map(gap => "{gap}").join(", ")}"
    }
  }
}
