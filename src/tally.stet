// What an amount is made of: its share of each source, for each moment. That can reach back before
// the value's own time, since a level holds every flow that it was carried by.
import ./fraction { Fraction, added, is_within_one, is_worth, opposite, whole_number }
import ./holding { Holding, Spot, is_revalued, plain_share }
import ./refusal { Refusal }
import ./shares { Shares }
import ./span { Span }

internal type Tally { internal readonly by_source: Map<Text, Holding> = Map() }

internal spec fn Tally.share(self, source: Text, spot: Spot) -> Fraction {
  if @by_source.get(source) is some(holding) { holding.at(spot) } else { whole_number(0) }
}

internal spec fn Tally.holds_nothing_twice(self) -> Bool {
  every source: Text, spot: Spot { is_within_one(@share(source, spot)) }
}

internal fn Tally.nothing() -> Tally { Tally {} }

// A reading holds all of its stock's changes until then, so the difference between two readings
// holds just the time between them.
internal fn Tally.of_readings(stocks: [Text], at: Moment) -> Tally {
  claim every source: Text, spot: Spot {
    result.share(source, spot)
      == plain_share(spot, if stocks.has(source) and spot.moment < at { 1 } else { 0 })
  }

  reading = Holding.plain(Shares.all_until(at))
  var tally = Tally.nothing()
  for stock in stocks { tally.by_source[stock] = reading }
  tally
}

// The same, except that it holds all of these stocks until a moment, as their readings then would.
internal fn Tally.with_readings(self, stocks: [Text], at: Moment) -> Tally {
  claim every source: Text, spot: Spot {
    if stocks.has(source) {
      is_revalued(@share(source, spot), result.share(source, spot), spot, at)
    } else {
      result.share(source, spot) == @share(source, spot)
    }
  }

  var tally = self
  for stock in stocks { tally.by_source[stock] = @holding_of(stock).with_reading(at) }

  tally
}

internal fn Tally.holding_of(self, source: Text) -> Holding {
  @by_source.get(source) else Holding.nothing()
}

internal fn Tally.add(edit self, source: Text, holding: Holding) {
  claim every name: Text, spot: Spot {
    if name == source {
      is_worth(added((old self).share(name, spot), holding.at(spot)), @share(name, spot))
    } else {
      @share(name, spot) == (old self).share(name, spot)
    }
  }

  @by_source[source] = @holding_of(source).plus(holding)
}

internal fn Tally.add_all(edit self, other: Tally) {
  claim every source: Text, spot: Spot {
    is_worth(added((old self).share(source, spot), other.share(source, spot)), @share(source, spot))
  }

  for source, holding in other.by_source {
    invariant every name: Text, spot: Spot {
      if other.by_source.has(name) and not _rest.has(name) {
        is_worth(added((old self).share(name, spot), other.share(name, spot)), @share(name, spot))
      } else {
        @share(name, spot) == (old self).share(name, spot)
      }
    }

    @add(source, holding)
  }
}

// What's left when an earlier level's tally is taken from this one.
internal fn Tally.change_since(self, opening: Tally, start: Moment) -> Tally {
  claim every source: Text, spot: Spot {
    is_worth(
      added(@share(source, spot), opposite(opening.share(source, spot))),
      result.share(source, spot),
    )
  }

  var change = self
  for source, taken in opening.by_source {
    invariant every name: Text, spot: Spot {
      _rest.has(name)
        or is_worth(
          added(@share(name, spot), opposite(opening.share(name, spot))),
          change.share(name, spot),
        )
    }

    change.by_source[source] = @holding_of(source).change_since(taken, start)
  }

  change
}

internal fn Tally.is_within(self, span: Span) -> Bool {
  claim if result {
    every source: Text, spot: Spot { span.has(spot.moment) or @share(source, spot).top == 0 }
  }

  @by_source.all((_, holding) => holding.is_within(span))
}

internal fn Tally.is_nothing(self) -> Bool {
  claim if result {
    every source: Text, spot: Spot { @share(source, spot).top == 0 }
  }

  @by_source.all((_, holding) => holding.is_nothing())
}

internal fn Tally.refuse_excess(self) fails Refusal {
  claim succeeds == @holds_nothing_twice()

  for source, holding in @by_source {
    if holding.excess() is some(span) { fail :counted_twice(source, span) }
  }
}
