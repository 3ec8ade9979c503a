// Amounts that are measured at a moment, such as a headcount, a balance or the water in a tank.
import ./amount { Amount, add_up_to, exact_sum }
import ./figure { Figure, LevelChange, Origin, amount_of, ordinary_figures_hold_what_they_count }
import ./flow { Flow }
import ./fraction {
  Fraction, a_sum_may_replace_its_parts, added, are_equal, equals_add_alike, equals_multiply_alike,
  is_within_one, is_worth, multiplied, opposite, whole_number, only_zero_adds_nothing,
  products_add_up, worth_is_transitive,
}
import ./holding { Spot, is_revalued, plain_share }
import ./refusal { Refusal }
import ./sources {
  are_in_order, distinct_sources, have_same_names, names_in_order_are_distinct,
  refuse_different_sources, repeated,
}
import ./span { Span, moment_text }
import ./tally { Tally }
import ./tariff { Tariff, a_span_closes_at_its_own_price }
import ./wording { origin_text }

pub type Level<Unit> {
  pub readonly at: Moment,
  pub readonly sources: List<Text>,  // These include the sources of any flows that led to it.
  pub readonly stocks: List<Text>,   // These are the sources that it's the level of.
  pub readonly awaited: List<Text>,  // The next flow that carries it needs a figure for each.
  quantity: Amount,
  is_estimate: Bool,
  carried: Frozen<Tally>?,  // Its tally, unless it's just its stocks' readings at its own moment.
}
  claim every source: Text, spot: Spot { is_within_one(@share(source, spot)) }
  claim every source: Text, spot: Spot { @sources.has(source) or @share(source, spot).top == 0 }
  claim @carried is not none or have_same_names(@sources, @stocks)
  // Lists of stocks are compared with ==, so the order in which levels were added mustn't show.
  claim are_in_order(@stocks)
  claim are_in_order(@sources) and are_in_order(@awaited)
  claim every stock in @stocks { @sources.has(stock) }

// A source names the stock that was measured, such as "Berlin staff". Set `is_estimated` if the
// amount is your own guess.
pub fn Level.new(
  take amount: Amount,
  at: Moment,
  source: Str,
  is_estimated: Bool = false,
) -> Level<Unit> {
  claim result.amount() == old amount and result.is_estimated() == is_estimated
  claim result.at == at and result.sources == [source] and result.stocks == [source]
  claim result.is_reading() and result.awaited.is_empty()

  Level {
    at,
    sources: [source],
    stocks: [source],
    awaited: [],
    quantity: amount,
    is_estimate: is_estimated,
    carried: none,
  }
}

pub fn Level.amount(self) -> Amount { @quantity }

pub fn Level.is_estimated(self) -> Bool { @is_estimate }

// Returns -1, 0 or 1, as this level is lower than, equal to or higher than the other.
pub fn Level.compare(self, other: Level<Unit>) -> Int { @quantity.compare(other.quantity) }

// Adds levels across sources. It's refused unless they're all at one moment, share no stock, and
// together hold nothing twice. What one added and another subtracted cancels, as a transfer does,
// and a source that has cancelled altogether is no longer awaited.
pub fn Level.sum(levels: [Level<Unit>]) -> Level<Unit> fails Refusal {
  spec are_simultaneous = levels.size > 0 and every level in levels { level.at == levels[0].at }
  claim succeeds == (are_simultaneous and can_be_joined(levels))
  claim if succeeds {
    result.at == levels[0].at
      and have_same_names(result.sources, levels.flat_map(level => level.sources))
  }

  claim if succeeds {
    is_permutation(result.stocks, levels.flat_map(level => level.stocks))
  }

  claim if succeeds {
    are_equal(result.amount().value(), exact_sum(levels.map(level => level.quantity)))
  }

  claim if succeeds {
    result.is_estimated() == levels.any(level => level.is_estimated())
  }

  claim if succeeds {
    every source: Text, spot: Spot {
      is_worth(joint_share(levels, source, spot), result.share(source, spot))
    }
  }

  claim if succeeds {
    every source: Text {
      result.awaited.has(source)
        == (levels.any(level => level.awaited.has(source)) and not cancels(levels, source))
    }
  }

  at = levels.first()?.at else fail :nothing_to_combine
  if levels.first_where(level => level.at != at) is some(other) {
    fail :different_moments(at, other.at)
  }

  joint = joint_tally(levels)
  cancelled = cancelled_sources(levels, joint, at)
  sources = distinct_sources(levels.flat_map(level => level.sources))
  stocks = joint_stocks(levels)
  proof readings_add_up_to_a_reading(levels, at, sources, stocks)
  Level {
    at,
    sources,
    stocks,
    awaited: joint_awaited(levels, cancelled),
    quantity: Amount.sum(levels.map(level => level.quantity)),
    is_estimate: levels.any(level => level.is_estimate),
    carried: if joint is some(tally) { unless_readings(tally, sources, stocks, at) } else { none },
  }
}

pub fn Level.plus(self, other: Level<Unit>) -> Level<Unit> fails Refusal {
  Level.sum([self, other])
}

// The closing level that a net flow leads to. It's refused unless the flow starts at this level's
// moment, has every awaited source and no gaps, and counts nothing that this level already holds.
pub fn Level.after(self, flow: Flow<Unit>) -> Level<Unit> fails Refusal {
  spec has_every_figure = flow.is_complete() and every name in @awaited { flow.sources.has(name) }
  claim succeeds == (flow.span.start == @at and has_every_figure and @can_take(flow))
  claim if succeeds { have_same_names(result.awaited, @awaited + flow.sources) }

  // No awaited source's missing figure is taken for a zero.
  claim if succeeds { flow.has_figures_for(@awaited) }
  claim if succeeds {
    every source: Text, spot: Spot {
      is_worth(@share_after(flow, source, spot), result.share(source, spot))
    }
  }

  claim if succeeds { result.at == flow.span.end and result.stocks == @stocks }
  claim if succeeds { have_same_names(result.sources, @sources + flow.sources) }
  claim if succeeds { add_up_to(@amount(), flow.known_amount(), result.amount()) }
  claim if succeeds {
    result.is_estimated() == (@is_estimated() or flow.is_estimated())
  }

  if flow.span.start != @at { fail :different_moments(@at, flow.span.start) }
  awaiting = flow.awaiting(@awaited)
  quantity = @quantity.plus(awaiting.amount())
  sources = distinct_sources(@sources + flow.sources)
  tally = @tally_after(flow)
  prove every source: Text, spot: Spot {
    flow.sources.has(source) or flow.share(source, spot).top == 0
  }

  Level {
    at: flow.span.end,
    sources,
    stocks: @stocks,
    awaited: awaiting.sources,
    quantity,
    is_estimate: @is_estimate or flow.is_estimated(),
    carried: unless_readings(tally, sources, @stocks, flow.span.end),
  }
}

// The same level, but no longer awaiting these sources, as when an office has closed. It still
// holds their figures, and awaits one again if that carries it again.
pub fn Level.with_ended(self, sources: [Str]) -> Level<Unit> {
  claim every name: Text {
    result.awaited.has(name) == (@awaited.has(name) and not sources.has(name))
  }

  claim identical(result, Level { ..self, awaited: result.awaited })

  ended = Set.of(sources)
  Level { ..self, awaited: @awaited.filter(name => not ended.has(name)) }
}

// The net flow from this level to a later one of the same stocks. It counts every source of both
// levels for the time between them, and also holds whatever earlier flows only one of them has.
// It's refused if that would be twice a flow, which one level added and the other subtracted.
pub fn Level.change_to(self, closing: Level<Unit>) -> Flow<Unit> fails Refusal {
  claim succeeds == (@at < closing.at and @stocks == closing.stocks and @can_reach(closing))
  claim if succeeds {
    every source: Text, spot: Spot {
      is_worth(@share_gained(closing, source, spot), result.share(source, spot))
    }
  }

  claim if succeeds {
    result.span.start == @at and result.span.end == closing.at and result.is_complete()
  }

  claim if succeeds { have_same_names(result.sources, @sources + closing.sources) }
  claim if succeeds {
    result.figures is [figure] and add_up_to(@amount(), figure.amount, closing.amount())
  }

  claim if succeeds {
    result.is_estimated() == (@is_estimated() or closing.is_estimated())
  }

  // Two levels say nothing of the pace between them.
  claim if succeeds { not result.has_steady_figures() }

  span = @span_to(closing)
  refuse_different_sources(@stocks, closing.stocks)
  Flow.of_figure(Figure {
    amount: closing.quantity.minus(@quantity),
    span,
    sources: distinct_sources(@sources + closing.sources),
    basis: if @is_estimate or closing.is_estimate { :estimated } else { :total },
    origin: @origin_of_change(closing, span),
  })
}

// The same level in the tariff's unit, at the price that held just before its moment, or the first
// price if that's the tariff's first moment. It's refused if any of the tariff's sources lacks it.
// Every revaluation until then is part of its amount, so it can't be added to one.
pub fn Level.priced<Unit, Money>(self, tariff: Tariff<Money, Unit>) -> Level<Money> fails Refusal {
  spec moment = tariff.moment_for_level(@at)
  claim succeeds == tariff.has_price_at(moment)
  claim if succeeds { result.is_value_of(self, tariff) }

  claim if succeeds {
    result.is_estimated() == (@is_estimated() or tariff.is_estimated_at(moment))
  }

  claim if succeeds {
    result.at == @at
      and result.sources == @sources
      and result.stocks == @stocks
      and result.awaited == @awaited
  }

  // However it was carried, it holds what any revaluation until then does, and all else stays.
  claim if succeeds {
    every source: Text, spot: Spot {
      if @stocks.has(source) {
        is_revalued(@share(source, spot), result.share(source, spot), spot, @at)
      } else {
        result.share(source, spot) == @share(source, spot)
      }
    }
  }

  stretch = tariff.stretch_for_level(@at)
  quantity = @quantity.times(stretch.price)
  proof equals_multiply_alike(
    @quantity.value(),
    @quantity.value(),
    tariff.total_at(moment),
    stretch.price.value(),
    quantity.value(),
  )
  Level {
    at: @at,
    sources: @sources,
    stocks: @stocks,
    awaited: @awaited,
    quantity,
    is_estimate: @is_estimate or stretch.is_estimated,
    carried: if @carried is some(tally) {
      unless_readings(tally.with_readings(@stocks, @at), @sources, @stocks, @at)
    } else {
      none
    },
  }
}

// What price changes alone gained or lost while a flow carried this level: the priced closing
// level, less this one priced, less the priced flow. Like the change between two readings, it's one
// figure from the level's stocks. It's refused whenever carrying or pricing those is.
pub fn Level.revaluation<Unit, Money>(
  self,
  flow: Flow<Unit>,
  tariff: Tariff<Money, Unit>,
) -> Flow<Money> fails Refusal {
  spec can_carry = flow.span.start == @at
    and flow.is_complete()
    and (every name in @awaited { flow.sources.has(name) })
    and @can_take(flow)
  claim succeeds
    == (can_carry
      and tariff.has_price_at(tariff.moment_for_level(@at))
      and tariff.has_prices_for(flow.span))
  claim if succeeds {
    result.span == flow.span and result.sources == @stocks and result.is_complete()
  }

  claim if succeeds {
    result.figures is [figure]
      and figure.origin == :reported
      and not figure.is_negated
      and not result.has_steady_figures()
  }

  // The priced opening level, plus the priced flow, plus this, is the priced closing level.
  claim if succeeds {
    result.figures is [figure]
      and are_equal(
        added(
          @priced(tariff).amount().value(),
          added(flow.priced(tariff).known_amount().value(), figure.amount.value()),
        ),
        @after(flow).priced(tariff).amount().value(),
      )
  }

  claim if succeeds {
    result.is_estimated()
      == (@priced(tariff).is_estimated()
        or flow.priced(tariff).is_estimated()
        or @after(flow).priced(tariff).is_estimated())
  }

  spec first_price = tariff.total_at(tariff.moment_for_level(@at))
  claim if succeeds and tariff.stays_at(first_price, flow.span) {
    result.figures is [figure] and figure.amount.is_zero()
  }

  carried = @after(flow)
  proof equals_add_alike(
    amount_of(flow.figures),
    flow.known_amount().value(),
    @quantity.value(),
    carried.quantity.value(),
  )
  opening = @priced(tariff)
  moved = flow.priced(tariff)
  closing = carried.priced(tariff)
  is_estimate = opening.is_estimate or moved.is_estimated() or closing.is_estimate
  amount = opening.unexplained_by(moved, closing)
  proof a_flat_price_closes_the_books(self, flow, carried, tariff, opening, moved, closing)
  Flow.of_figure(Figure {
    amount,
    span: flow.span,
    sources: @stocks,
    basis: if is_estimate { :estimated } else { :total },
    origin: :reported,
  })
}

pub Level<Unit> is Shown {
  fn text(self) -> Text {
    "{@quantity} at {moment_text(@at)} {origin_text(@sources, @is_estimate)}"
  }
}

// The closing level, less this one, less the flow.
fn Level.unexplained_by(self, flow: Flow<Unit>, closing: Level<Unit>) -> Amount {
  claim are_equal(
    added(@amount().value(), added(flow.known_amount().value(), result.value())),
    closing.amount().value(),
  )
  claim if @leads_to(flow, closing) { result.is_zero() }

  change = closing.quantity.minus(@quantity)
  moved = flow.known_amount()
  rest = change.minus(moved)
  proof a_sum_may_replace_its_parts(
    @quantity.value(),
    moved.value(),
    rest.value(),
    change.value(),
    closing.quantity.value(),
  )
  prove if @leads_to(flow, closing) { rest.value().top == 0 } by {
    equals_add_alike(
      moved.value(),
      amount_of(flow.figures),
      @quantity.value(),
      closing.quantity.value(),
    )
    only_zero_adds_nothing(@quantity.value(), moved.value(), rest.value(), closing.quantity.value())
  }

  rest
}

// Whether its amount plus the flow's is exactly the closing level's.
spec fn Level.leads_to(self, flow: Flow<Unit>, closing: Level<Unit>) -> Bool {
  opaque

  is_worth(added(@quantity.value(), amount_of(flow.figures)), closing.quantity.value())
}

internal fn Level.is_reading(self) -> Bool { @carried is none }

fn Level.tally(self) -> Tally {
  claim every source: Text, spot: Spot { result.share(source, spot) == @share(source, spot) }

  @carried?.value else Tally.of_readings(@stocks, @at)
}

// A level only keeps its tally if it holds something other than its stocks' readings would.
fn unless_readings(
  take tally: Tally,
  sources: [Text],
  stocks: [Text],
  at: Moment,
) -> Frozen<Tally>? {
  claim if result is some(kept) { identical(kept.value, old tally) }
  claim if result is none {
    sources == stocks and every source: Text, spot: Spot {
      (old tally).share(source, spot)
        == plain_share(spot, if stocks.has(source) and spot.moment < at { 1 } else { 0 })
    }
  }

  if sources == stocks and tally == Tally.of_readings(stocks, at) { none } else { Frozen.of(tally) }
}

// What the levels hold together, which may be something twice. It's none if they're all readings.
fn joint_tally<Unit>(levels: [Level<Unit>]) -> Tally? {
  claim (result is none) == levels.all(level => level.is_reading())
  claim if result is some(tally) { is_joint(tally, levels) }

  if levels.all(level => level.is_reading()) { return none }
  var tally = Tally.nothing()
  for at, level in levels {
    invariant is_joint(tally, levels[..at])

    spec before = tally
    tally.add_all(level.tally())
    prove every source: Text, spot: Spot {
      is_worth(
        added(joint_share(levels[..at], source, spot), level.share(source, spot)),
        tally.share(source, spot),
      )
    } by {
      equals_add_alike(
        joint_share(levels[..at], source, spot),
        before.share(source, spot),
        level.share(source, spot),
        tally.share(source, spot),
      )
    }
  }

  tally
}

// Goes through the sources that levels share, and returns those of which they hold nothing in all.
// It's refused at the first that's a stock of two of them, or that they'd hold twice.
fn cancelled_sources<Unit>(levels: [Level<Unit>], joint: Tally?, at: Moment) -> Set<Text>
    fails Refusal {
  proved require if joint is some(tally) { is_joint(tally, levels) }
  claim succeeds == can_be_joined(levels)
  claim if succeeds {
    every source: Text { result.has(source) == cancels(levels, source) }
  }

  proof shared_names_repeat(levels)
  shared = repeated(levels.flat_map(level => level.sources))
  if shared.is_empty() { return Set() }
  shared_stocks = repeated(levels.flat_map(level => level.stocks))
  var cancelled = Set<Text>()
  for source in shared {
    invariant every name: Text {
      if shared.has(name) and not _rest.has(name) {
        not shared_stocks.has(name)
          and cancelled.has(name) == nets_to_zero(levels, name)
          and every spot: Spot { is_within_one(joint_share(levels, name, spot)) }
      } else {
        not cancelled.has(name)
      }
    }

    if shared_stocks.has(source) { fail :counted_twice_at(source, at) }
    holding = joint?.holding_of(source) else panic("readings can only share a stock")
    prove every spot: Spot {
      is_worth(joint_share(levels, source, spot), holding.at(spot))
    }

    if holding.excess() is not none { fail :counted_twice_at(source, at) }
    if holding.nets_to_zero() { cancelled.add(source) }
  }

  cancelled
}

fn joint_stocks<Unit>(levels: [Level<Unit>]) -> List<Text> {
  proved require can_be_joined(levels)
  claim is_permutation(result, levels.flat_map(level => level.stocks)) and are_in_order(result)

  proof shared_names_repeat(levels)
  levels.flat_map(level => level.stocks).sorted()
}

fn joint_awaited<Unit>(levels: [Level<Unit>], cancelled: Set<Text>) -> List<Text> {
  claim are_in_order(result)
  claim every name: Text {
    result.has(name) == (levels.any(level => level.awaited.has(name)) and not cancelled.has(name))
  }

  distinct_sources(levels.flat_map(level => level.awaited).filter(name => not cancelled.has(name)))
}

spec fn is_joint<Unit>(tally: Tally, levels: [Level<Unit>]) -> Bool {
  every source: Text, spot: Spot {
    is_worth(joint_share(levels, source, spot), tally.share(source, spot))
  }
}

// The sum of the levels' shares.
internal spec fn joint_share<Unit>(levels: [Level<Unit>], source: Text, spot: Spot) -> Fraction {
  claim result.bottom > 0
  claim result.top == 0 or levels.any(level => level.sources.has(source))
  claim is_within_one(result) or levels.count(level => level.sources.has(source)) >= 2

  last = levels.last() else return whole_number(0)
  added(joint_share(levels[..levels.size - 1], source, spot), last.share(source, spot))
}

internal spec fn can_be_joined<Unit>(levels: [Level<Unit>]) -> Bool {
  (every stock: Text { levels.count(level => level.stocks.has(stock)) <= 1 })
    and every source: Text, spot: Spot { is_within_one(joint_share(levels, source, spot)) }
}

// Whether two of the levels have a source, and together they hold nothing of it.
internal spec fn cancels<Unit>(levels: [Level<Unit>], source: Text) -> Bool {
  levels.count(level => level.sources.has(source)) >= 2 and nets_to_zero(levels, source)
}

spec fn nets_to_zero<Unit>(levels: [Level<Unit>], source: Text) -> Bool {
  every spot: Spot {
    spot.view != :even or joint_share(levels, source, spot).top == 0
  }
}

// What this level plus a flow is made of. It's refused if that counts anything twice.
fn Level.tally_after(self, flow: Flow<Unit>) -> Tally fails Refusal {
  claim succeeds == @can_take(flow)
  claim if succeeds { result.holds_nothing_twice() }
  claim if succeeds {
    every source: Text, spot: Spot {
      is_worth(@share_after(flow, source, spot), result.share(source, spot))
    }
  }

  tally = flow.added_to(@tally())

  tally.refuse_excess()
  tally
}

internal fn Level.refuse_held_twice(self, flow: Flow<Unit>) fails Refusal {
  proved require flow.span.start == @at
  claim succeeds == @can_take(flow)
  claim if @holds_only_its_past() and not flow.has_blends() { succeeds }

  proof the_past_and_the_future_are_apart(self, flow)

  // A reading holds only the time before it, so an ordinary flow that follows it can't overlap it.
  if not @is_reading() or flow.reaches_outside() { _ = @tally_after(flow) }
}

fn Level.origin_of_change(self, closing: Level<Unit>, span: Span) -> Origin fails Refusal {
  claim succeeds == @can_reach(closing)
  claim if succeeds {
    if result is :change(whole) {
      whole.span == span and every source: Text, spot: Spot {
        is_worth(@share_gained(closing, source, spot), whole.tally.share(source, spot))
      }
    } else {
      result is :reported and @is_reading() and closing.is_reading()
    }
  }

  if @is_reading() and closing.is_reading() { return :reported }
  tally = closing.tally().change_since(@tally(), @at)
  tally.refuse_excess()
  :change(Frozen.of(LevelChange(span, tally)))
}

internal fn Level.span_to(self, closing: Level<Unit>) -> Span fails Refusal {
  Span.between(@at, closing.at) else fail :out_of_order(@at, closing.at)
}

internal spec fn are_a_series<Unit>(levels: [Level<Unit>]) -> Bool {
  levels.size >= 2 and every next in 1..levels.size { levels[next - 1].at < levels[next].at }
}

internal fn Level.spans_between(levels: [Level<Unit>]) -> List<Span> fails Refusal {
  claim succeeds == are_a_series(levels)
  claim if succeeds {
    result.size > 0 and result.size == levels.size - 1 and every at, span in result {
      span.start == levels[at].at and span.end == levels[at + 1].at
    }
  }

  if levels.size < 2 { fail :nothing_to_combine }
  var spans = List<Span>()
  for next in 1..levels.size { spans.push(levels[next - 1].span_to(levels[next])) }
  spans
}

// How much the level holds of what a source added at a moment.
internal spec fn Level.share(self, source: Text, spot: Spot) -> Fraction {
  if @carried is some(tally) { return tally.share(source, spot) }
  plain_share(spot, if @stocks.has(source) and spot.moment < @at { 1 } else { 0 })
}

internal spec fn Level.share_after(self, flow: Flow<Unit>, source: Text, spot: Spot) -> Fraction {
  added(@share(source, spot), flow.share(source, spot))
}

internal spec fn Level.holds_only_its_past(self) -> Bool {
  every source: Text, spot: Spot { spot.moment < @at or @share(source, spot).top == 0 }
}

internal spec fn Level.can_take(self, flow: Flow<Unit>) -> Bool {
  every source: Text, spot: Spot { is_within_one(@share_after(flow, source, spot)) }
}

internal spec fn Level.share_gained(
  self,
  closing: Level<Unit>,
  source: Text,
  spot: Spot,
) -> Fraction {
  added(closing.share(source, spot), opposite(@share(source, spot)))
}

internal spec fn Level.can_reach(self, closing: Level<Unit>) -> Bool {
  every source: Text, spot: Spot { is_within_one(@share_gained(closing, source, spot)) }
}

proof fn shared_names_repeat<Unit>(levels: [Level<Unit>]) {
  claim every name: Text {
    levels.count(level => level.sources.has(name))
      == levels.flat_map(level => level.sources).count_of(name)
  }

  claim every name: Text {
    levels.count(level => level.stocks.has(name))
      == levels.flat_map(level => level.stocks).count_of(name)
  }

  claim every name: Text {
    levels.count(level => level.stocks.has(name)) <= levels.count(level => level.sources.has(name))
  }

  if levels.last() is some(last) {
    shared_names_repeat(levels[..levels.size - 1])
    names_in_order_are_distinct(last.sources)
    names_in_order_are_distinct(last.stocks)
  }
}

proof fn readings_add_up_to_a_reading<Unit>(
  levels: [Level<Unit>],
  at: Moment,
  sources: [Text],
  stocks: [Text],
) {
  require can_be_joined(levels) and every level in levels { level.at == at }
  require have_same_names(sources, levels.flat_map(level => level.sources))
  require is_permutation(stocks, levels.flat_map(level => level.stocks))

  spec are_readings = levels.all(level => level.is_reading())
  claim every stock in stocks { sources.has(stock) }
  claim if are_readings { have_same_names(sources, stocks) }
  claim if are_readings {
    every source: Text, spot: Spot {
      is_worth(
        joint_share(levels, source, spot),
        plain_share(spot, if stocks.has(source) and spot.moment < at { 1 } else { 0 }),
      )
    }
  }

  shared_names_repeat(levels)
  prove every name: Text {
    stocks.has(name) == (levels.count(level => level.stocks.has(name)) > 0)
  }

  if are_readings {
    prove every source: Text, spot: Spot {
      joint_share(levels, source, spot)
        == plain_share(spot, if stocks.has(source) and spot.moment < at { 1 } else { 0 })
    } by {
      readings_add_up(levels, at, source, spot)
    }
  }
}

proof fn readings_add_up<Unit>(levels: [Level<Unit>], at: Moment, source: Text, spot: Spot) {
  spec count = levels.count(level => level.stocks.has(source))
  claim if every level in levels { level.is_reading() and level.at == at } {
    joint_share(levels, source, spot) == plain_share(spot, if spot.moment < at { count } else { 0 })
  }

  if levels.size > 0 { readings_add_up(levels[..levels.size - 1], at, source, spot) }
}

proof fn the_past_and_the_future_are_apart<Unit>(level: Level<Unit>, flow: Flow<Unit>) {
  require flow.span.start == level.at
  claim if level.holds_only_its_past() and not flow.reaches_outside() { level.can_take(flow) }

  if level.holds_only_its_past() and not flow.reaches_outside() {
    prove every source: Text, spot: Spot {
      is_within_one(level.share_after(flow, source, spot))
    } by {
      ordinary_figures_hold_what_they_count(flow.figures, source, spot)
    }
  }
}

// Whether its amount is the other level's, at the price for that level's moment.
spec fn Level.is_value_of<Unit, Per>(self, level: Level<Per>, tariff: Tariff<Unit, Per>) -> Bool {
  price = tariff.total_at(tariff.moment_for_level(level.at))
  is_worth(multiplied(level.quantity.value(), price), @quantity.value())
}

proof fn a_flat_price_closes_the_books<Unit, Money>(
  level: Level<Unit>,
  flow: Flow<Unit>,
  carried: Level<Unit>,
  tariff: Tariff<Money, Unit>,
  opening: Level<Money>,
  moved: Flow<Money>,
  closing: Level<Money>,
) {
  require tariff.has_prices_for(flow.span)
    and carried.at == flow.span.end
    and level.leads_to(flow, carried)
  require opening.is_value_of(level, tariff) and closing.is_value_of(carried, tariff)
  require tariff.keeps_flat_totals(moved.figures, flow.figures)

  spec price = tariff.total_at(tariff.moment_for_level(level.at))
  claim if tariff.stays_at(price, flow.span) { opening.leads_to(moved, closing) }

  if tariff.stays_at(price, flow.span) {
    spec held = added(level.quantity.value(), amount_of(flow.figures))
    spec booked = added(opening.quantity.value(), amount_of(moved.figures))
    spec last_price = tariff.total_at(tariff.moment_for_level(carried.at))
    a_span_closes_at_its_own_price(tariff, flow.span)
    products_add_up(
      level.quantity.value(),
      amount_of(flow.figures),
      price,
      opening.quantity.value(),
      amount_of(moved.figures),
    )
    equals_multiply_alike(
      held,
      carried.quantity.value(),
      price,
      last_price,
      closing.quantity.value(),
    )
    worth_is_transitive(booked, multiplied(held, price), closing.quantity.value())
  }
}
