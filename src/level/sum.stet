// Totals of levels at one moment.
part of level

// Adds levels across sources. It's refused unless they're all at one moment, share no stock, and
// together hold nothing twice. What one added and another subtracted cancels, as a transfer does,
// and a source that has cancelled altogether is no longer awaited.
pub fn Level.sum(levels: [Level<Unit>]) -> Level<Unit> fails Refusal {
  spec are_simultaneous = levels.size > 0 and every level in levels { level.at == levels[0].at }
  claim succeeds == (are_simultaneous and can_be_joined(levels))
  claim if succeeds {
    result.at == levels[0].at
      and have_same_names(result.sources, levels.flat_map(level => level.sources))
  }

  claim if succeeds {
    is_permutation(result.stocks, levels.flat_map(level => level.stocks))
  }

  claim if succeeds {
    are_equal(result.amount().value(), exact_sum(levels.map(level => level.quantity)))
  }

  claim if succeeds {
    result.is_estimated() == levels.any(level => level.is_estimated())
  }

  claim if succeeds {
    every source: Text, spot: Spot {
      is_worth(joint_share(levels, source, spot), result.share(source, spot))
    }
  }

  claim if succeeds {
    every source: Text {
      result.awaited.has(source)
        == (levels.any(level => level.awaited.has(source)) and not cancels(levels, source))
    }
  }

  at = levels.first()?.at else fail :nothing_to_combine
  if levels.first_where(level => level.at != at) is some(other) {
    fail :different_moments(at, other.at)
  }

  joint = joint_tally(levels)
  names = levels.flat_map(level => level.sources)
  proof shared_names_repeat(levels)
  shared = repeated(names)
  refuse_double_count(levels, shared, joint, at)
  cancelled = cancelled_sources(levels, shared, joint)
  sources = distinct_sources(names)
  stocks = joint_stocks(levels)
  proof readings_add_up_to_a_reading(levels, at, sources, stocks)
  Level {
    at,
    sources,
    stocks,
    awaited: joint_awaited(levels, cancelled),
    quantity: Amount.sum(levels.map(level => level.quantity)),
    is_estimate: levels.any(level => level.is_estimate),
    carried: if joint is some(tally) { tally_to_keep(tally, sources, stocks, at) } else { none },
  }
}

pub fn Level.plus(self, other: Level<Unit>) -> Level<Unit> fails Refusal {
  Level.sum([self, other])
}

// What the levels hold together, which may be something twice. It's none if they're all readings.
fn joint_tally<Unit>(levels: [Level<Unit>]) -> Tally? {
  claim (result is none) == levels.all(level => level.is_reading())
  claim if result is some(tally) { is_joint(tally, levels) }

  if levels.all(level => level.is_reading()) { return none }
  var tally = Tally.nothing()
  for at, level in levels {
    invariant is_joint(tally, levels[..at])

    spec before = tally
    tally.add_all(level.tally())
    prove every source: Text, spot: Spot {
      is_worth(
        added(joint_share(levels[..at], source, spot), level.share(source, spot)),
        tally.share(source, spot),
      )
    } by {
      equals_add_alike(
        joint_share(levels[..at], source, spot),
        before.share(source, spot),
        level.share(source, spot),
        tally.share(source, spot),
      )
    }
  }

  tally
}

// Refuses the sum at the first shared source that's a stock of two of the levels, or that they'd
// hold twice.
fn refuse_double_count<Unit>(levels: [Level<Unit>], shared: Set<Text>, joint: Tally?, at: Moment)
    fails Refusal {
  proved require are_shared(shared, levels) and if joint is some(tally) { is_joint(tally, levels) }
  claim succeeds == can_be_joined(levels)

  proof shared_names_repeat(levels)
  if shared.is_empty() { return }
  shared_stocks = repeated(levels.flat_map(level => level.stocks))
  for source in shared {
    invariant every name: Text {
      if shared.has(name) and not _rest.has(name) {
        not shared_stocks.has(name)
          and every spot: Spot { is_within_one(joint_share(levels, name, spot)) }
      }
    }

    if shared_stocks.has(source) { fail :counted_twice_at(source, at) }
    holding = joint_holding(levels, joint, source)
    if holding.excess() is not none { fail :counted_twice_at(source, at) }
  }
}

// Returns the shared sources of which the levels hold nothing in all, such as a transfer.
fn cancelled_sources<Unit>(levels: [Level<Unit>], shared: Set<Text>, joint: Tally?) -> Set<Text> {
  proved require are_shared(shared, levels) and if joint is some(tally) { is_joint(tally, levels) }
  claim every source: Text { result.has(source) == cancels(levels, source) }

  var cancelled = Set<Text>()
  for source in shared {
    invariant every name: Text {
      cancelled.has(name)
        == (shared.has(name) and not _rest.has(name) and nets_to_zero(levels, name))
    }

    if joint_holding(levels, joint, source).nets_to_zero() { cancelled.add(source) }
  }

  cancelled
}

// What the levels hold together of a source that they share, and that isn't a stock of two of them.
fn joint_holding<Unit>(levels: [Level<Unit>], joint: Tally?, source: Text) -> Holding {
  proved require if joint is some(tally) { is_joint(tally, levels) }
  claim every spot: Spot { is_worth(joint_share(levels, source, spot), result.at(spot)) }

  joint?.holding_of(source) else panic("readings can only share a stock")
}

fn joint_stocks<Unit>(levels: [Level<Unit>]) -> List<Text> {
  proved require can_be_joined(levels)
  claim is_permutation(result, levels.flat_map(level => level.stocks)) and are_in_order(result)

  proof shared_names_repeat(levels)
  levels.flat_map(level => level.stocks).sorted()
}

fn joint_awaited<Unit>(levels: [Level<Unit>], cancelled: Set<Text>) -> List<Text> {
  claim are_in_order(result)
  claim every name: Text {
    result.has(name) == (levels.any(level => level.awaited.has(name)) and not cancelled.has(name))
  }

  distinct_sources(levels.flat_map(level => level.awaited).filter(name => not cancelled.has(name)))
}

spec fn are_shared<Unit>(names: Set<Text>, levels: [Level<Unit>]) -> Bool {
  every name: Text {
    names.has(name) == (levels.count(level => level.sources.has(name)) >= 2)
  }
}

spec fn is_joint<Unit>(tally: Tally, levels: [Level<Unit>]) -> Bool {
  every source: Text, spot: Spot {
    is_worth(joint_share(levels, source, spot), tally.share(source, spot))
  }
}

// The sum of the levels' shares.
internal spec fn joint_share<Unit>(levels: [Level<Unit>], source: Text, spot: Spot) -> Fraction {
  claim result.bottom > 0
  claim result.top == 0 or levels.any(level => level.sources.has(source))
  claim is_within_one(result) or levels.count(level => level.sources.has(source)) >= 2

  last = levels.last() else return whole_number(0)
  added(joint_share(levels[..levels.size - 1], source, spot), last.share(source, spot))
}

internal spec fn can_be_joined<Unit>(levels: [Level<Unit>]) -> Bool {
  (every stock: Text { levels.count(level => level.stocks.has(stock)) <= 1 })
    and every source: Text, spot: Spot { is_within_one(joint_share(levels, source, spot)) }
}

// Whether two of the levels have a source, and together they hold nothing of it.
internal spec fn cancels<Unit>(levels: [Level<Unit>], source: Text) -> Bool {
  levels.count(level => level.sources.has(source)) >= 2 and nets_to_zero(levels, source)
}

spec fn nets_to_zero<Unit>(levels: [Level<Unit>], source: Text) -> Bool {
  every spot: Spot {
    spot.view != :even or joint_share(levels, source, spot).top == 0
  }
}

proof fn shared_names_repeat<Unit>(levels: [Level<Unit>]) {
  claim every name: Text {
    levels.count(level => level.sources.has(name))
      == levels.flat_map(level => level.sources).count_of(name)
  }

  claim every name: Text {
    levels.count(level => level.stocks.has(name))
      == levels.flat_map(level => level.stocks).count_of(name)
  }

  claim every name: Text {
    levels.count(level => level.stocks.has(name)) <= levels.count(level => level.sources.has(name))
  }

  if levels.last() is some(last) {
    shared_names_repeat(levels[..levels.size - 1])
    names_in_order_are_distinct(last.sources)
    names_in_order_are_distinct(last.stocks)
  }
}

proof fn readings_add_up_to_a_reading<Unit>(
  levels: [Level<Unit>],
  at: Moment,
  sources: [Text],
  stocks: [Text],
) {
  require can_be_joined(levels) and every level in levels { level.at == at }
  require have_same_names(sources, levels.flat_map(level => level.sources))
  require is_permutation(stocks, levels.flat_map(level => level.stocks))

  spec are_readings = levels.all(level => level.is_reading())
  claim every stock in stocks { sources.has(stock) }
  claim if are_readings { have_same_names(sources, stocks) }
  claim if are_readings {
    every source: Text, spot: Spot {
      is_worth(
        joint_share(levels, source, spot),
        plain_share(spot, if stocks.has(source) and spot.moment < at { 1 } else { 0 }),
      )
    }
  }

  shared_names_repeat(levels)
  prove every name: Text {
    stocks.has(name) == (levels.count(level => level.stocks.has(name)) > 0)
  }

  if are_readings {
    prove every source: Text, spot: Spot {
      joint_share(levels, source, spot)
        == plain_share(spot, if stocks.has(source) and spot.moment < at { 1 } else { 0 })
    } by {
      readings_add_up(levels, at, source, spot)
    }
  }
}

proof fn readings_add_up<Unit>(levels: [Level<Unit>], at: Moment, source: Text, spot: Spot) {
  spec count = levels.count(level => level.stocks.has(source))
  claim if every level in levels { level.is_reading() and level.at == at } {
    joint_share(levels, source, spot) == plain_share(spot, if spot.moment < at { count } else { 0 })
  }

  if levels.size > 0 { readings_add_up(levels[..levels.size - 1], at, source, spot) }
}
