// The reasons for refusing a calculation.
import ./span { Span }

pub type Refusal = nothing_to_combine | counted_twice(Text, Span)

Refusal is Shown {
  fn text(self) -> LogLine {
    match self {
      :nothing_to_combine => "there are too few values to combine"
      :counted_twice(source, span) => "{source} would be counted twice for {span}"
    }
  }
}
