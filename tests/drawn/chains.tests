// Draws chains of calls, each of which takes the results of earlier ones, through flows, levels,
// rates, tariffs and reconciliations. Every answer and every refusal has to be the plain version's.
import random
import stockflow {
  Amount, AverageLevel, Flow, Level, Price, Rate, Reconciliation, Refusal, Tariff, Verdict,
}
import ./plain { Pace, PlainFlow, PlainLevel, PlainPrice, PlainTariff }
import /src/helpers { People, day, days }

// A small world, so that values often overlap.
const day_count = 4
const calls_per_chain = 150

type Source = staff | interns | hires | leavers
type Day = Int where 0 <= it < day_count

// What each source added on each day. Every figure and reading that a chain records is true of it.
type World = [[i8; day_count]; 4]

data FlowPair { real: Flow<People>, plain: PlainFlow }
data RatePair { real: Rate<People>, plain: PlainFlow }
data LevelPair { real: Level<People>, plain: PlainLevel }

// It keeps the unit, so that a priced value can go into any later call.
data TariffPair { real: Tariff<People, People>, plain: PlainTariff }
data Total { amount: Amount, is_estimated: Bool }

type Chain {
  world: World,
  rng: random.Rng,
  longest_figure: Int = day_count,
  has_prices: Bool = false,
  has_rounding: Bool = false,
  flows: List<FlowPair> = [],
  rates: List<RatePair> = [],
  levels: List<LevelPair> = [],
  tariffs: List<TariffPair> = [],
  totals: List<Total> = [],  // Every amount that the package has added up.
}

// The calls that are more often refused, or that others build on, are drawn more often.
table Call       | weight: Int {
  record_flow    | 2
  record_level   | 2
  record_rate    | 1
  add_flows      | 6
  divide         | 2
  negate         | 1
  fill           | 2
  add_levels     | 1
  carry          | 5
  end_source     | 1
  take_change    | 4
  average_levels | 1
  derive_rate    | 1
  add_rates      | 1
  average_rates  | 1
  narrow_rate    | 1
  reconcile      | 3
  record_tariff  | 1
  price_flow     | 3
  price_rate     | 1
  price_level    | 2
  revalue        | 3
  round          | 8
}

fn Call.needs_prices(self) -> Bool {
  self is :record_tariff | :price_flow | :price_rate | :price_level | :revalue
}

fn accepted<T: Owned>(call: fn() -> T fails Refusal) -> T? {
  some(call()) catch _ { none }
}

fn Chain.pick<T: Owned + Copy>(edit self, choices: [T]) -> T? { try @rng.choice(choices) }

// Mostly picks a value that suits the call, so that the chain gets somewhere.
fn Chain.pick_suited<T: Owned + Copy>(edit self, choices: [T], suits: fn(T) -> Bool) -> T? {
  if @is_rare() { @pick(choices) } else { @pick(choices.filter(suits)) }
}

fn Chain.is_rare(edit self) -> Bool { @rng.below(8) == 0 }

fn Chain.pick_days(edit self) -> (Int, Int) {
  start = @rng.below(day_count)
  (start, start + 1 + min(@rng.below(day_count - start), @rng.below(day_count)))
}

fn Chain.true_total(self, source: Source, start: Int, end: Int) -> Amount {
  Amount(@world[Int(source)][start..end].sum(added => Int(added)))
}

fn expect_alike(real: Flow<People>, plain: PlainFlow) {
  expect real.span == days(plain.start, plain.end) and real.sources == plain.sources
  expect real.known_amount() == plain.amount()
  expect real.is_estimated() == plain.is_guess() and real.has_gaps() == plain.has_gaps()
}

fn Chain.keep_flow(edit self, answer: Flow<People>?, expected: PlainFlow?) {
  expect (answer is none) == (expected is none)
  (some(real), some(plain)) = (answer, expected) else return
  expect_alike(real, plain)
  @totals.push(Total { amount: real.known_amount(), is_estimated: real.is_estimated() })
  @flows.push(FlowPair { real, plain })
}

fn Chain.keep_rate(edit self, answer: Rate<People>?, expected: PlainFlow?) {
  expect (answer is none) == (expected?.has_gaps() else true)
  (some(real), some(plain)) = (answer, expected) else return
  expect real.span == days(plain.start, plain.end) and real.sources == plain.sources
  expect real.per(24h) == plain.amount().scaled(1, plain.end - plain.start)
  expect real.is_estimated() == plain.is_guess()
  @keep_flow(real.to_flow(), plain)
  @rates.push(RatePair { real, plain })
}

fn Chain.keep_level(edit self, answer: Level<People>?, expected: PlainLevel?) {
  expect (answer is none) == (expected is none)
  (some(real), some(plain)) = (answer, expected) else return
  expect real.at == day(plain.at) and real.sources == plain.sources and real.stocks == plain.stocks
  expect real.awaited == plain.awaited
  expect real.amount() == plain.amount and real.is_estimated() == plain.is_guess
  @totals.push(Total { amount: real.amount(), is_estimated: real.is_estimated() })
  @levels.push(LevelPair { real, plain })
}

fn Chain.pick_source(edit self) -> Source {
  if @rng.below(3) == 0 { Source.all[@rng.below(Source.all.size)] } else { :hires }
}

fn Chain.record_flow(edit self, start: Int, end: Int) {
  (source, is_guess) = (@pick_source(), @is_rare())
  amount = @true_total(source, start, end)
  @keep_flow(
    Flow<People>(amount, days(start, end), source.name, is_guess),
    PlainFlow(amount, start, end, source.name, if is_guess { Pace.guessed } else { :unknown }),
  )
}

fn Chain.record_rate(edit self, start: Int, end: Int) {
  source = @pick_source()
  amount = @true_total(source, start, end)
  daily = @world[Int(source)][start..end]
  is_guess = daily.min() != daily.max()
  @keep_rate(
    Rate<People>(amount.scaled(1, end - start), 24h, days(start, end), source.name, is_guess),
    PlainFlow(amount, start, end, source.name, if is_guess { Pace.guessed } else { :steady }),
  )
}

fn Chain.record_level(edit self, at: Int) {
  (stock, is_guess) = (if @is_rare() { Source.interns } else { :staff }, @is_rare())
  reading = @true_total(stock, 0, at)
  @keep_level(
    Level<People>(reading, day(at), stock.name, is_guess),
    PlainLevel(reading, at, stock.name, is_guess),
  )
}

// There are few amounts, so that a price often equals the last, or offsets another's change.
fn Chain.record_tariff(edit self) {
  var prices = List<PlainPrice>()
  for charge in 0..=@rng.below(3) {
    var start = 0
    while start < day_count {
      end = start + 1 + @rng.below(day_count - start)
      (halves, is_guess) = (@rng.below(4) - 1, @is_rare())
      if not @is_rare() {
        prices.push(PlainPrice { source: "charge {charge}", start, end, halves, is_guess })
      }

      start = end
    }
  }

  if prices.is_empty() { return }
  @rng.shuffle(edit prices)
  real = Tariff<People, People>.of(prices.map(price => {
    amount = Amount(price.halves).scaled(1, 2)
    Price<People, People>(amount, days(price.start, price.end), price.source, price.is_guess)
  }))

  @tariffs.push(TariffPair { real, plain: PlainTariff { prices } })
}

// If the flow lacks an awaited source, it tries again once that has ended.
fn Chain.carry(edit self, level: LevelPair, flow: FlowPair) {
  @keep_level(accepted(() => level.real.after(flow.real)), level.plain.after(flow.plain))
  lacking = level.plain.awaited.filter(name => not flow.plain.sources.has(name))
  if lacking.is_empty() { return }
  @keep_level(
    accepted(() => level.real.with_ended(lacking).after(flow.real)),
    level.plain.with_ended(lacking).after(flow.plain),
  )
}

// It does nothing if there are no values to make the call with yet.
fn Chain.make(edit self, call: Call) {
  (start, end) = @pick_days()
  match call {
    :record_flow => @record_flow(start, min(end, start + @longest_figure))
    :record_rate => @record_rate(start, min(end, start + @longest_figure))
    :record_level => @record_level(@rng.below(day_count + 1))
    :add_flows => {
      a = @pick(@flows) else return
      b = @pick_suited(@flows, b => b.real.span.overlap(a.real.span) is none) else return
      @keep_flow(accepted(() => a.real.plus(b.real)), a.plain.plus(b.plain))
    }
    :divide => {
      a = @pick(@flows) else return
      @keep_flow(a.real.during(days(start, end)), a.plain.during(start, end))
    }
    :round => {
      a = @pick_suited(@flows, a => a.plain.start <= start and end <= a.plain.end) else return
      piece = accepted(() => a.real.split_in_steps([days(start, end)], Amount(2))[0])
      @keep_flow(piece, a.plain.in_pairs(start, end))
    }
    :negate => {
      if @pick(@flows) is some(a) { @keep_flow(a.real.negated(), a.plain.negated()) }
      if @pick(@rates) is some(a) { @keep_rate(a.real.negated(), a.plain.negated()) }
    }
    :fill => {
      a = @pick_suited(@flows, a => a.plain.has_gaps()) else return
      @keep_flow(a.real.with_zeros_for(a.real.sources), a.plain.filled())
    }
    :add_levels => {
      a = @pick(@levels) else return
      b = @pick_suited(@levels, b => b.plain.at == a.plain.at and b.plain.stocks != a.plain.stocks)
        else return
      @keep_level(accepted(() => a.real.plus(b.real)), PlainLevel.sum([a.plain, b.plain]))
    }
    :carry => {
      a = @pick(@levels) else return
      b = @pick_suited(@flows, b => b.plain.start == a.plain.at and not b.plain.has_gaps())
        else return
      @carry(a, b)
    }
    :end_source => {
      a = @pick_suited(@levels, a => not a.plain.awaited.is_empty()) else return
      ended: List<Text> = [@pick_source().name]
      @keep_level(a.real.with_ended(ended), a.plain.with_ended(ended))
    }
    :take_change => {
      [a, b] = @pick_series(2) else return
      @keep_flow(accepted(() => a.real.change_to(b.real)), a.plain.change_to(b.plain))
    }
    :derive_rate => {
      a = @pick(@flows) else return
      @keep_rate(accepted(() => Rate.from_flow(a.real)), a.plain.as_rate())
    }
    :add_rates => {
      a = @pick(@rates) else return
      b = @pick_suited(
        @rates,
        b => b.real.span == a.real.span and b.plain.sources != a.plain.sources,
      ) else return
      expected = if a.real.span == b.real.span { a.plain.plus(b.plain) } else { none }
      @keep_rate(accepted(() => a.real.plus(b.real)), expected)
    }
    :average_rates => {
      a = @pick(@rates) else return
      b = @pick_suited(@rates, b => b.plain.end == a.plain.start) else return
      expected = if a.plain.sources == b.plain.sources { a.plain.plus(b.plain) } else { none }
      @keep_rate(accepted(() => Rate.average([a.real, b.real])), expected)
    }
    :narrow_rate => {
      a = @pick_suited(@rates, a => a.plain.start <= start and end <= a.plain.end) else return
      @keep_rate(accepted(() => a.real.during(days(start, end))), a.plain.during(start, end))
    }
    :average_levels => expect_average(@pick_series(3))
    :reconcile => @reconcile(@pick_series(2 + @rng.below(2)))
    :record_tariff => @record_tariff()
    :price_flow => {
      (some(a), some(tariff)) = (@pick(@flows), @pick(@tariffs)) else return
      @keep_flow(accepted(() => a.real.priced(tariff.real)), a.plain.priced(tariff.plain))
    }
    :price_rate => {
      (some(a), some(tariff)) = (@pick(@rates), @pick(@tariffs)) else return
      @keep_rate(accepted(() => a.real.priced(tariff.real)), a.plain.priced(tariff.plain))
    }
    :price_level => {
      (some(a), some(tariff)) = (@pick(@levels), @pick(@tariffs)) else return
      @keep_level(accepted(() => a.real.priced(tariff.real)), a.plain.priced(tariff.plain))
    }
    :revalue => {
      (some(a), some(tariff)) = (@pick(@levels), @pick(@tariffs)) else return
      b = @pick_suited(@flows, b => b.plain.start == a.plain.at and not b.plain.has_gaps())
        else return
      @keep_flow(
        accepted(() => a.real.revaluation(b.real, tariff.real)),
        a.plain.revaluation(b.plain, tariff.plain),
      )
    }
  }
}

// Picks up to this many levels, which are mostly of the same stocks and in time order.
fn Chain.pick_series(edit self, size: Int) -> List<LevelPair> {
  var series = List<LevelPair>(), next = @pick(@levels)
  while series.size < size and next is some(a) {
    series.push(a)
    next = @pick_suited(@levels, b => a.plain.at < b.plain.at and a.plain.stocks == b.plain.stocks)
  }

  series
}

fn is_in_order(levels: [PlainLevel]) -> Bool {
  levels.size >= 2 and every next in 1..levels.size { levels[next - 1].at < levels[next].at }
}

fn expect_average(series: [LevelPair]) {
  levels = series.map(pair => pair.plain)
  answer = accepted(() => AverageLevel.of(series.map(pair => pair.real)))
  is_valid = is_in_order(levels) and levels.all(level => level.stocks == levels[0].stocks)
  expect (answer is not none) == is_valid
  average = answer else return

  var area = Amount(0)
  for next in 1..levels.size {
    (a, b) = (levels[next - 1], levels[next])
    area = area.plus(a.amount.plus(b.amount).scaled(b.at - a.at, 2))
  }

  (start, end) = (levels[0].at, levels[levels.size - 1].at)
  expect average.span == days(start, end) and average.amount() == area.scaled(1, end - start)
  expect Set.of(average.sources) == Set.of(levels.flat_map(level => level.sources))
}

fn Chain.reconcile(edit self, series: [LevelPair]) {
  [first, ..] = series else return
  flow = @pick_suited(@flows, a => a.plain.start == first.plain.at) else return
  var checks = List<Reconciliation<People>>()
  for next in 1..series.size {
    if @reconciled(series[next - 1], flow, series[next]) is some(check) { checks.push(check) }
  }

  together = accepted(() => Reconciliation.of_each(series.map(pair => pair.real), [flow.real]))
  expect together == if 0 < checks.size == series.size - 1 { some(checks) } else { none }
}

fn Chain.reconciled(
  edit self,
  opening: LevelPair,
  flow: FlowPair,
  closing: LevelPair,
) -> Reconciliation<People>? {
  between = flow.plain.during(opening.plain.at, closing.plain.at).awaiting(opening.plain.awaited)
  carried = if between.start < between.end { opening.plain.after_known(between) } else { none }
  answer = accepted(() => Reconciliation.of(opening.real, [flow.real], closing.real))
  expect (answer is none) == (carried is none)
  (check, expected) = (try answer, try carried)

  expect_alike(check.flow, between)
  expect check.explained == between.amount() and check.expected == expected.amount
  expect check.is_estimated() == (expected.is_guess or closing.plain.is_guess)
  difference = closing.plain.amount.minus(expected.amount)
  is_sure =
    not (check.is_estimated() or between.has_gaps()) and expected.stocks == closing.plain.stocks
  agreed = if is_sure { Verdict.balanced } else { :unconfirmed }
  expect check.verdict() == if difference.is_zero() { agreed } else { :unexplained(difference) }
  @totals.push(Total { amount: check.expected, is_estimated: check.is_estimated() })
  check
}

fn Chain.run(take self) -> List<Total> {
  calls = Call.all
    .filter(call => @has_prices or not call.needs_prices())
    .filter(call => @has_rounding or call != :round)
    .flat_map(call => List.filled(call.weight, call))
  for _ in 0..calls_per_chain { @make(calls[@rng.below(calls.size)]) }
  @totals
}

test "any chain of calls agrees with the plain versions" (world: World, seed: u32) {
  set_time_limit(120s)
  _ = Chain { world, rng: random.new(seed) }.run()
}

test "so does any chain with prices in it" (world: World, seed: u32) {
  set_time_limit(120s)
  _ = Chain { world, rng: random.new(seed), has_prices: true }.run()
}

test "so does any chain with rounded pieces in it" (world: World, seed: u32) {
  set_time_limit(120s)
  _ = Chain { world, rng: random.new(seed), has_prices: true, has_rounding: true }.run()
}

// The next two tests look only at amounts, so they'd catch a wrong rule that the model shared.
fn one_person(source: Source, when: Day) -> World {
  var world: World = [[0; day_count]; 4]
  world[Int(source)][when] = 1
  world
}

fn is_at_most_one(amount: Amount) -> Bool {
  amount.compare(Amount(1)) <= 0 and amount.compare(Amount(-1)) >= 0
}

test "no chain of calls makes one hire into more" (when: Day, seed: u32) {
  set_time_limit(120s)
  chain = Chain { world: one_person(:hires, when), rng: random.new(seed), longest_figure: 1 }
  for total in chain.run() { expect is_at_most_one(total.amount) }
}

// Dividing a longer figure, or the change between two readings, moves part of the person to other
// days. A reading, or another figure for the right day, can then be added to that part.
test "only an estimate can make one person into more" (source: Source, when: Day, seed: u32) {
  set_time_limit(120s)
  chain = Chain { world: one_person(source, when), rng: random.new(seed) }
  for total in chain.run() { expect total.is_estimated or is_at_most_one(total.amount) }
}
