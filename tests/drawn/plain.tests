// Slow, plain versions of flows, levels and tariffs, written from README.md and NOTES.md. They
// share only Amount with the package. Time is in whole days, and a refused call returns none.
import stockflow { Amount }

// A piece of a change holds an even share of all of it, and also all of it for its own days.
// It holds any day for which there's nothing of that kind as idle.
type View = even | own_days | idle

// How much a value holds of each source on each day. Day -1 stands for all earlier time.
type Holdings = Map<(Text, Int, View), Amount>

fn whole_of(sources: [Text], start: Int, end: Int) -> Holdings {
  var holdings = Holdings()
  for source in sources {
    for day in start..end {
      for view in [View.even, :own_days] { holdings[(source, day, view)] = Amount(1) }
    }
  }

  holdings
}

// Returns the first plus part / whole of the second.
fn mixed(take first: Holdings, second: Holdings, part: Int = 1, whole: Int = 1) -> Holdings {
  for key, share in second {
    first[key] = (first.get(key) else Amount(0)).plus(share.scaled(part, whole))
  }

  first.retain((_, share) => not share.is_zero())
  first
}

fn has_excess(holdings: Holdings) -> Bool {
  holdings.any((_, share) => share.compare(Amount(1)) > 0 or share.compare(Amount(-1)) < 0)
}

// A source, and a share of 1 or -1, that idle days are held as.
type Anchor = (Text, Amount)

fn anchor_of(holdings: Holdings) -> Anchor? {
  source = try holdings.map((key, _) => key.0).min()
  for view in [View.own_days, :idle, :even] {
    held = holdings.keys().filter(key => key.0 == source and key.2 == view)
    if held.max_by(key => key.1) is some(last) {
      return (source, Amount(holdings[last].compare(Amount(0))))
    }
  }

  none
}

fn union(a: [Text], b: [Text]) -> List<Text> { (a + b.filter(name => not a.has(name))).sorted() }

pub type Pace = unknown | steady | guessed

data Entry {
  start: Int,
  end: Int,
  sources: List<Text>,
  amount: Amount,
  pace: Pace,
  holdings: Holdings,
  anchor: Anchor?,
  is_level_change: Bool = false,  // It's a change to or from a level that isn't a reading.
}

fn Entry.covers(self, source: Text, day: Int) -> Bool {
  @sources.has(source) and @start <= day < @end
}

fn Entry.during(self, from: Int, to: Int) -> Entry? {
  (start, end) = (max(@start, from), min(@end, to))
  (kept, length) = (end - start, @end - @start)
  if kept <= 0 { return none }
  if kept == length { return self }

  var holdings = Holdings()
  for key, share in @holdings {
    if @is_level_change and key.2 == :even {
      holdings[key] = share.scaled(kept, length)
    } else if start <= max(key.1, @start) < end {
      holdings[key] = share
    }
  }

  if @is_level_change and @anchor is some((source, share)) {
    for day in start..end {
      is_idle = not @holdings.any((key, _) => key.1 == day and key.2 != :even)
      if is_idle { holdings[(source, day, :idle)] = share }
    }
  }

  pace = if @pace == :steady { Pace.steady } else { :guessed }
  Entry { ..self, start, end, amount: @amount.scaled(kept, length), pace, holdings }
}

// A rate is modeled by the flow that it adds up to.
pub type PlainFlow {
  pub readonly start: Int,
  pub readonly end: Int,
  pub readonly sources: List<Text>,
  entries: List<Entry>,
}

fn flow_of_entry(entry: Entry) -> PlainFlow {
  PlainFlow { start: entry.start, end: entry.end, sources: entry.sources, entries: [entry] }
}

pub fn PlainFlow.new(amount: Amount, start: Int, end: Int, source: Text, pace: Pace) -> PlainFlow {
  holdings = whole_of([source], start, end)
  flow_of_entry(Entry {
    start,
    end,
    sources: [source],
    amount,
    pace,
    holdings,
    anchor: anchor_of(holdings),
  })
}

pub fn PlainFlow.amount(self) -> Amount { Amount.sum(@entries.map(entry => entry.amount)) }

pub fn PlainFlow.is_guess(self) -> Bool { @entries.any(entry => entry.pace == :guessed) }

pub fn PlainFlow.has_gaps(self) -> Bool { not @missing().is_empty() }

fn PlainFlow.missing(self) -> List<Entry> {
  var zeros = List<Entry>()
  for source in @sources {
    for day in @start..@end {
      if @entries.any(entry => entry.covers(source, day)) { continue }
      zeros.push(Entry {
        start: day,
        end: day + 1,
        sources: [source],
        amount: Amount(0),
        pace: :steady,
        holdings: Holdings(),
        anchor: none,
      })
    }
  }

  zeros
}

pub fn PlainFlow.filled(self) -> PlainFlow { PlainFlow { ..self, entries: @entries + @missing() } }

pub fn PlainFlow.awaiting(self, sources: [Text]) -> PlainFlow {
  PlainFlow { ..self, sources: union(@sources, sources) }
}

pub fn PlainFlow.during(self, start: Int, end: Int) -> PlainFlow {
  PlainFlow { ..self, start, end, entries: @entries.filter_map(entry => entry.during(start, end)) }
}

// The one piece of a split in steps of 2.
pub fn PlainFlow.in_pairs(self, start: Int, end: Int) -> PlainFlow? {
  piece = @during(start, end)
  if piece.has_gaps() { return none }
  pairs = Amount.read(piece.amount().scaled(1, 2).to_fixed(0)) else panic("it's a number")
  amount = pairs.scaled(2, 1).minus(piece.amount())
  if amount.is_zero() { return piece }
  added = Entry {
    start,
    end,
    sources: [],
    amount,
    pace: :guessed,
    holdings: Holdings(),
    anchor: none,
  }

  PlainFlow { ..piece, entries: piece.with_idle_days() + [added] }
}

// If there's a day with nothing but zeros, those of the first source that has more become idle.
fn PlainFlow.with_idle_days(self) -> List<Entry> {
  held = @entries.filter(entry => entry.anchor is not none)
  first = held.min_by(entry => (entry.anchor?.0 else "", entry.start)) else return @entries
  (source, share) = first.anchor else panic("it has one")
  if every day in @start..@end { held.any(entry => entry.start <= day < entry.end) } {
    return @entries
  }

  @entries.map(entry => {
    if entry.anchor is not none or not entry.sources.has(source) { return entry }
    var holdings = Holdings()
    for name in entry.sources {
      for day in entry.start..entry.end { holdings[(name, day, :idle)] = share }
    }

    Entry { ..entry, holdings, anchor: anchor_of(holdings), is_level_change: false }
  })
}

pub fn PlainFlow.negated(self) -> PlainFlow {
  entries = @entries.map(entry => {
    Entry {
      ..entry,
      amount: entry.amount.negated(),
      holdings: mixed(Holdings(), entry.holdings, -1),
      anchor: entry.anchor.map(((source, share)) => (source, share.negated())),
    }
  })

  PlainFlow { ..self, entries }
}

pub fn PlainFlow.as_rate(self) -> PlainFlow? {
  if @has_gaps() { return none }
  entries = @entries.map(entry => {
    if entry.pace == :unknown { Entry { ..entry, pace: :guessed } } else { entry }
  })

  PlainFlow { ..self, entries }
}

fn PlainFlow.holdings(self) -> Holdings {
  var holdings = Holdings()
  for entry in @entries { holdings = mixed(holdings, entry.holdings) }
  holdings
}

pub fn PlainFlow.plus(self, other: PlainFlow) -> PlainFlow? {
  total = PlainFlow {
    start: min(@start, other.start),
    end: max(@end, other.end),
    sources: union(@sources, other.sources),
    entries: @entries + other.entries,
  }

  for day in total.start..total.end {
    for source in total.sources {
      if total.entries.count(entry => entry.covers(source, day)) > 1 { return none }
    }

    for last in day..total.end {
      // Idle days only count where an entry already holds them, and not where a cut would add them.
      var cut = total.during(day, last + 1).holdings()
      cut.retain((key, _) => key.2 != :idle)
      uncut = total.entries.filter(entry => day <= entry.start and entry.end <= last + 1)
      if has_excess(cut) or has_excess(PlainFlow { ..total, entries: uncut }.holdings()) {
        return none
      }
    }
  }

  total
}

pub type PlainLevel {
  pub readonly at: Int,
  pub readonly sources: List<Text>,
  pub readonly stocks: List<Text>,
  pub readonly awaited: List<Text>,
  pub readonly amount: Amount,
  pub readonly is_guess: Bool,
  holdings: Holdings,
}

pub fn PlainLevel.new(amount: Amount, at: Int, stock: Text, is_guess: Bool) -> PlainLevel {
  holdings = whole_of([stock], -1, at)
  PlainLevel { at, sources: [stock], stocks: [stock], awaited: [], amount, is_guess, holdings }
}

fn PlainLevel.is_reading(self) -> Bool {
  @sources == @stocks and @holdings == whole_of(@stocks, -1, @at)
}

pub fn PlainLevel.sum(levels: [PlainLevel]) -> PlainLevel? {
  at = try levels.first()?.at
  var sources = List<Text>(), stocks = List<Text>(), awaited = List<Text>(), holdings = Holdings()
  for level in levels {
    if level.at != at or level.stocks.any(stock => stocks.has(stock)) { return none }
    sources = union(sources, level.sources)
    stocks = union(stocks, level.stocks)
    awaited = union(awaited, level.awaited)
    holdings = mixed(holdings, level.holdings)
  }

  if has_excess(holdings) { return none }
  awaited.retain(name => {
    levels.count(level => level.sources.has(name)) < 2
      or holdings.any((key, _) => key.0 == name and key.2 == :even)
  })

  amount = Amount.sum(levels.map(level => level.amount))
  is_guess = levels.any(level => level.is_guess)
  PlainLevel { at, sources, stocks, awaited, amount, is_guess, holdings }
}

pub fn PlainLevel.with_ended(self, sources: [Text]) -> PlainLevel {
  PlainLevel { ..self, awaited: @awaited.filter(name => not sources.has(name)) }
}

pub fn PlainLevel.after(self, flow: PlainFlow) -> PlainLevel? {
  if flow.awaiting(@awaited).has_gaps() { none } else { @after_known(flow) }
}

// It takes any gaps as zeros, as a reconciliation does.
pub fn PlainLevel.after_known(self, flow: PlainFlow) -> PlainLevel? {
  holdings = mixed(@holdings, flow.holdings())
  if flow.start != @at or has_excess(holdings) { return none }
  PlainLevel {
    at: flow.end,
    sources: union(@sources, flow.sources),
    stocks: @stocks,
    awaited: union(@awaited, flow.sources),
    amount: @amount.plus(flow.amount()),
    is_guess: @is_guess or flow.is_guess(),
    holdings,
  }
}

pub fn PlainLevel.change_to(self, closing: PlainLevel) -> PlainFlow? {
  holdings = mixed(closing.holdings, @holdings, -1)
  if closing.at <= @at or closing.stocks != @stocks or has_excess(holdings) { return none }
  flow_of_entry(Entry {
    start: @at,
    end: closing.at,
    sources: union(@sources, closing.sources),
    amount: closing.amount.minus(@amount),
    pace: if @is_guess or closing.is_guess { :guessed } else { :unknown },
    holdings,
    anchor: anchor_of(holdings),
    is_level_change: not (@is_reading() and closing.is_reading()),
  })
}

// Its amount is a whole number of halves.
pub data PlainPrice { source: Text, start: Int, end: Int, halves: Int, is_guess: Bool }

pub data PlainTariff { prices: List<PlainPrice> }

fn PlainTariff.prices_on(self, day: Int) -> List<PlainPrice> {
  @prices.filter(price => price.start <= day < price.end)
}

pub fn PlainTariff.lacking_on(self, day: Int) -> List<Text> {
  sources = Set.of(@prices.map(price => price.source)).keys().sorted()
  sources.filter(source => not @prices_on(day).any(price => price.source == source))
}

fn PlainTariff.halves_on(self, day: Int) -> Int { @prices_on(day).sum(price => price.halves) }

fn PlainTariff.is_guess_on(self, day: Int) -> Bool { @prices_on(day).any(price => price.is_guess) }

// It's kept whole if its price and that price's mark don't change, and is otherwise priced a day at
// a time.
fn Entry.priced(self, tariff: PlainTariff) -> List<Entry> {
  has_one_price = every day in @start..@end {
    tariff.halves_on(day) == tariff.halves_on(@start)
      and tariff.is_guess_on(day) == tariff.is_guess_on(@start)
  }

  parts: List<Entry> = if has_one_price {
    [self]
  } else {
    List.filled_by(
      @end - @start,
      n => @during(@start + n, @start + n + 1) else panic("it's inside"),
    )
  }

  parts.map(part => {
    Entry {
      ..part,
      amount: part.amount.scaled(tariff.halves_on(part.start), 2),
      pace: if tariff.is_guess_on(part.start) { :guessed } else { part.pace },
    }
  })
}

pub fn PlainFlow.priced(self, tariff: PlainTariff) -> PlainFlow? {
  if any day in @start..@end { not tariff.lacking_on(day).is_empty() } { return none }
  PlainFlow { ..self, entries: @entries.flat_map(entry => entry.priced(tariff)) }
}

pub fn PlainTariff.day_for_level(self, at: Int) -> Int {
  if @prices.map(price => price.start).min() == at { at } else { at - 1 }
}

pub fn PlainLevel.priced(self, tariff: PlainTariff) -> PlainLevel? {
  day = tariff.day_for_level(@at)
  if not tariff.lacking_on(day).is_empty() { return none }
  amount = @amount.scaled(tariff.halves_on(day), 2)

  // It has every revaluation until now in it.
  var holdings = @holdings
  for key, share in whole_of(@stocks, -1, @at) {
    was_subtracted = @holdings.any((other, held) => {
      (other.0, other.2) == (key.0, :own_days) and held.compare(Amount(0)) < 0
    })

    if key.2 == :even or not was_subtracted { holdings[key] = share }
  }

  PlainLevel { ..self, amount, is_guess: @is_guess or tariff.is_guess_on(day), holdings }
}

pub fn PlainLevel.revaluation(self, flow: PlainFlow, tariff: PlainTariff) -> PlainFlow? {
  closing = try (try @after(flow)).priced(tariff)
  (opening, moved) = (try @priced(tariff), try flow.priced(tariff))
  flow_of_entry(Entry {
    start: flow.start,
    end: flow.end,
    sources: @stocks,
    amount: closing.amount.minus(opening.amount).minus(moved.amount()),
    pace: if closing.is_guess or opening.is_guess or moved.is_guess() {
      :guessed
    } else {
      :unknown
    },
    holdings: whole_of(@stocks, flow.start, flow.end),
    anchor: (@stocks[0], Amount(1)),
  })
}
