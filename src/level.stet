// Amounts that are measured at a moment, such as a headcount, a balance or the water in a tank.
// This file has the type, its readings and what it holds. Each calculation has a part in level/.
import ./amount { Amount, add_up_to, exact_sum }
import ./figure { Figure, LevelChange, Origin, amount_of, ordinary_figures_hold_what_they_count }
import ./flow { Flow }
import ./fraction {
  Fraction, a_sum_may_replace_its_parts, added, are_equal, equals_add_alike, equals_multiply_alike,
  is_within_one, is_worth, multiplied, opposite, whole_number, only_zero_adds_nothing,
  products_add_up, worth_is_transitive,
}
import ./holding { Holding, Spot, is_revalued, plain_share }
import ./refusal { Refusal }
import ./sources {
  are_in_order, distinct_sources, have_same_names, names_in_order_are_distinct,
  refuse_different_sources, repeated,
}
import ./span { Span, moment_text }
import ./tally { Tally }
import ./tariff { Tariff, a_span_closes_at_its_own_price }
import ./wording { sources_and_caveats }

part level/carry, level/change, level/sum, level/value

pub type Level<Unit> {
  pub readonly at: Moment,
  pub readonly sources: List<Text>,  // These include the sources of any flows that led to it.
  pub readonly stocks: List<Text>,   // These are the sources that it's the level of.
  pub readonly awaited: List<Text>,  // The next flow that carries it needs a figure for each.
  quantity: Amount,
  is_estimate: Bool,
  carried: Frozen<Tally>?,  // Its tally, unless it's just its stocks' readings at its own moment.
}
  claim every source: Text, spot: Spot { is_within_one(@share(source, spot)) }
  claim every source: Text, spot: Spot { @sources.has(source) or @share(source, spot).top == 0 }
  claim @carried is not none or have_same_names(@sources, @stocks)
  // Lists of stocks are compared with ==, so the order in which levels were added mustn't show.
  claim are_in_order(@stocks)
  claim are_in_order(@sources) and are_in_order(@awaited)
  claim every stock in @stocks { @sources.has(stock) }

// A source names the stock that was measured, such as "Berlin staff". Set `is_estimated` if the
// amount is your own guess.
pub fn Level.new(
  take amount: Amount,
  at: Moment,
  source: Str,
  is_estimated: Bool = false,
) -> Level<Unit> {
  claim result.amount() == old amount and result.is_estimated() == is_estimated
  claim result.at == at and result.sources == [source] and result.stocks == [source]
  claim result.is_reading() and result.awaited.is_empty()

  Level {
    at,
    sources: [source],
    stocks: [source],
    awaited: [],
    quantity: amount,
    is_estimate: is_estimated,
    carried: none,
  }
}

pub fn Level.amount(self) -> Amount { @quantity }

pub fn Level.is_estimated(self) -> Bool { @is_estimate }

// Returns -1, 0 or 1, as this level is lower than, equal to or higher than the other.
pub fn Level.compare(self, other: Level<Unit>) -> Int { @quantity.compare(other.quantity) }

pub Level<Unit> is Shown {
  fn text(self) -> Text {
    "{@quantity} at {moment_text(@at)} {sources_and_caveats(@sources, @is_estimate)}"
  }
}

internal fn Level.is_reading(self) -> Bool { @carried is none }

fn Level.tally(self) -> Tally {
  claim every source: Text, spot: Spot { result.share(source, spot) == @share(source, spot) }

  @carried?.value else Tally.of_readings(@stocks, @at)
}

// Returns none if it's just what the stocks' readings would hold, which makes the level a reading.
fn tally_to_keep(take tally: Tally, sources: [Text], stocks: [Text], at: Moment) -> Frozen<Tally>? {
  claim if result is some(kept) { identical(kept.value, old tally) }
  claim if result is none {
    sources == stocks and every source: Text, spot: Spot {
      (old tally).share(source, spot)
        == plain_share(spot, if stocks.has(source) and spot.moment < at { 1 } else { 0 })
    }
  }

  if sources == stocks and tally == Tally.of_readings(stocks, at) { none } else { Frozen.of(tally) }
}

// How much the level holds of what a source added at a moment.
internal spec fn Level.share(self, source: Text, spot: Spot) -> Fraction {
  if @carried is some(tally) { return tally.share(source, spot) }
  plain_share(spot, if @stocks.has(source) and spot.moment < @at { 1 } else { 0 })
}
