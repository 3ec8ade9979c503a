// Prices that have been combined across time and across sources.
import ./figure { Figure, arranged }
import ./gap { Gap, gaps_in }
import ./price { Price }
import ./refusal { Refusal }
import ./sources { distinct_sources }
import ./span { Span }
import ./wording { origin_text }

// It gives so much of Unit for each Per, at any time for which all of its sources have a price.
pub type Tariff<Unit, Per> {
  pub readonly span: Span,
  pub readonly sources: List<Text>,  // These are sorted, with no repeats.
  prices: List<Figure>,
}

// Combines prices in any order, and adds up those of different sources. It's refused if two are for
// the same source and time, or if there are none.
pub fn Tariff.of(prices: [Price<Unit, Per>]) -> Tariff<Unit, Per> fails Refusal {
  Tariff.of_figures(prices.map(price => price.figure))
}

// This makes the whole tariff again, so use `of` for many.
pub fn Tariff.plus(self, price: Price<Unit, Per>) -> Tariff<Unit, Per> fails Refusal {
  Tariff.of_figures(@prices + [price.figure])
}

// Lists the stretches of the span for which one of the sources has no price, by source and then by
// time.
pub fn Tariff.gaps(self) -> List<Gap> { gaps_in(@prices, @span, @sources) }

pub fn Tariff.has_gaps(self) -> Bool { not @gaps().is_empty() }

// Whether any of its prices is an estimate.
pub fn Tariff.is_estimated(self) -> Bool { @prices.any(price => price.basis == :estimated) }

pub Tariff<Unit, Per> is Shown {
  fn text(self) -> Text {
    "prices during {@span} {origin_text(@sources, @is_estimated(), @has_gaps())}"
  }
}

fn Tariff.of_figures(take figures: List<Figure>) -> Tariff<Unit, Per> fails Refusal {
  prices = arranged(figures)
  var span = prices.first()?.span else fail :nothing_to_combine
  for price in prices { span = span.extended_to(price.span) }
  sources = distinct_sources(prices.flat_map(price => price.sources))
  Tariff { span, sources, prices }
}
