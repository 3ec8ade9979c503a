// What one unit costs in another, such as euros for each kWh.
import ./amount { Amount }
import ./figure { Basis, Figure }
import ./span { Span }
import ./wording { origin_text }

// It's so much of Unit for each Per. It's kept as a figure, so that prices and flows go by one set
// of rules for double counting and gaps. That figure's amount holds at every moment of its span, so
// it must never be divided.
pub type Price<Unit, Per> {
  pub readonly span: Span,
  pub readonly sources: List<Text>,
  internal readonly figure: Figure,
}

// A source names one charge, such as "energy" or "network". Set `is_estimated` if the price is your
// own guess.
pub fn Price.new(
  take amount: Amount,
  span: Span,
  source: Str,
  is_estimated: Bool = false,
) -> Price<Unit, Per> {
  basis = if is_estimated { Basis.estimated } else { :steady }
  figure = Figure { amount, span, sources: [source], basis, origin: :reported }
  Price { span, sources: [source], figure }
}

pub fn Price.amount(self) -> Amount { @figure.amount }

pub fn Price.is_estimated(self) -> Bool { @figure.basis == :estimated }

pub Price<Unit, Per> is Shown {
  fn text(self) -> Text {
    "{@amount()} each during {@span} {origin_text(@sources, @is_estimated())}"
  }
}
