// What one unit costs in another, such as euros for each kWh.
import ./amount { Amount }
import ./figure { Basis, Figure, counts_nothing_twice, times_counted }
import ./fraction { Fraction, added, whole_number }
import ./gap { is_counted }
import ./sources { are_in_order, names_in_order_are_distinct }
import ./span { Span }
import ./wording { sources_and_caveats }

// It's so much of Unit for each Per. It's kept as a figure, so that prices and flows go by one set
// of rules for double counting and gaps. That figure's amount holds at every moment of its span, so
// it must never be divided.
pub type Price<Unit, Per> {
  pub readonly span: Span,
  pub readonly sources: List<Text>,
  internal readonly figure: Figure,
}
  claim @figure.span == @span and @figure.sources == @sources and @sources.size == 1

// A source names one charge, such as "energy" or "network". Set `is_estimated` if the price is your
// own guess.
pub fn Price.new(
  take amount: Amount,
  span: Span,
  source: Str,
  is_estimated: Bool = false,
) -> Price<Unit, Per> {
  claim result.amount() == old amount and result.is_estimated() == is_estimated
  claim result.span == span and result.sources == [source]

  basis = if is_estimated { Basis.estimated } else { :steady }
  figure = Figure { amount, span, sources: [source], basis, origin: :reported }
  Price { span, sources: [source], figure }
}

pub fn Price.amount(self) -> Amount { @figure.amount }

pub fn Price.is_estimated(self) -> Bool { @figure.basis == :estimated }

pub Price<Unit, Per> is Shown {
  fn text(self) -> Text {
    "{@amount()} each during {@span} {sources_and_caveats(@sources, @is_estimated())}"
  }
}

// The sum of the prices that hold at a moment.
internal spec fn total_at(prices: [Figure], moment: Moment) -> Fraction {
  claim result.bottom > 0

  last = prices.last() else return whole_number(0)
  earlier = total_at(prices[..prices.size - 1], moment)
  if last.span.has(moment) { added(earlier, last.amount.value()) } else { earlier }
}

internal spec fn count_at(prices: [Figure], moment: Moment) -> Int {
  prices.count(price => price.span.has(moment))
}

internal spec fn estimates_at(prices: [Figure], moment: Moment) -> Int {
  prices.count(price => price.span.has(moment) and price.basis == :estimated)
}

internal spec fn are_all_priced(prices: [Figure], sources: [Text], moment: Moment) -> Bool {
  every source in sources { is_counted(prices, source, moment) }
}

internal spec fn each_has_one_of(prices: [Figure], sources: [Text]) -> Bool {
  every price in prices { price.sources.size == 1 and sources.has(price.sources[0]) }
}

// No source has two prices at once, so counting them tells whether each has one.
internal proof fn counting_finds_a_missing_price(
  prices: [Figure],
  sources: [Text],
  moment: Moment,
) {
  require counts_nothing_twice(prices)
    and each_has_one_of(prices, sources)
    and are_in_order(sources)
  claim (count_at(prices, moment) == sources.size) == are_all_priced(prices, sources, moment)

  prices_count_by_source(prices, sources, moment)
}

spec fn count_by_source(prices: [Figure], sources: [Text], moment: Moment) -> Int {
  sources.sum(source => times_counted(prices, source, moment))
}

proof fn prices_count_by_source(prices: [Figure], sources: [Text], moment: Moment) {
  require each_has_one_of(prices, sources) and every name: Text { sources.count_of(name) <= 1 }
  claim count_by_source(prices, sources, moment) == count_at(prices, moment)

  if prices.size > 0 {
    prices_count_by_source(prices[..prices.size - 1], sources, moment)
    the_last_price_counts_for_its_source(prices, sources, moment)
  }
}

proof fn the_last_price_counts_for_its_source(prices: [Figure], sources: [Text], moment: Moment) {
  require prices.size > 0 and prices[prices.size - 1].sources.size == 1

  spec last = prices[prices.size - 1]
  claim count_by_source(prices, sources, moment)
    == count_by_source(prices[..prices.size - 1], sources, moment)
      + if last.span.has(moment) { sources.count_of(last.sources[0]) } else { 0 }

  if sources.size > 0 {
    the_last_price_counts_for_its_source(prices, sources[..sources.size - 1], moment)
  }
}
