// What an amount is made of: its share of each source, for each moment. That can reach back before
// the value's own time, since a level holds every flow that it was carried by.
import ./fraction { Fraction, added, is_within_one, is_worth, opposite, whole_number }
import ./refusal { Refusal }
import ./shares { Shares }
import ./span { Span }

internal type Tally { by_source: Map<Text, Shares> = Map() }

internal spec fn Tally.share(self, source: Text, moment: Moment) -> Fraction {
  if @by_source.get(source) is some(shares) { shares.at(moment) } else { whole_number(0) }
}

internal spec fn Tally.holds_nothing_twice(self) -> Bool {
  every source: Text, moment: Moment { is_within_one(@share(source, moment)) }
}

internal fn Tally.nothing() -> Tally { Tally {} }

// A reading holds all of its stock's changes until then, so the difference between two readings
// holds just the time between them.
internal fn Tally.of_readings(stocks: [Text], at: Moment) -> Tally {
  claim every source: Text, moment: Moment {
    result.share(source, moment)
      == whole_number(if stocks.has(source) and moment < at { 1 } else { 0 })
  }

  reading = Shares.all_until(at)
  var tally = Tally.nothing()
  for stock in stocks { tally.by_source[stock] = reading }
  tally
}

// The same, except that it holds all of these stocks until a moment, as their readings then would.
internal fn Tally.with_readings(self, stocks: [Text], at: Moment) -> Tally {
  claim every source: Text, moment: Moment {
    result.share(source, moment)
      == if stocks.has(source) and moment < at { whole_number(1) } else { @share(source, moment) }
  }

  reading = Shares.all_until(at)
  var tally = self
  for stock in stocks {
    tally.by_source[stock] = @shares_of(stock).since(at, before: reading)
  }

  tally
}

internal fn Tally.shares_of(self, source: Text) -> Shares {
  @by_source.get(source) else Shares.nothing()
}

internal fn Tally.add(edit self, source: Text, shares: Shares) {
  claim every name: Text, moment: Moment {
    if name == source {
      is_worth(added((old self).share(name, moment), shares.at(moment)), @share(name, moment))
    } else {
      @share(name, moment) == (old self).share(name, moment)
    }
  }

  @by_source[source] = @shares_of(source).plus(shares)
}

internal fn Tally.add_all(edit self, other: Tally) {
  claim every source: Text, moment: Moment {
    is_worth(
      added((old self).share(source, moment), other.share(source, moment)),
      @share(source, moment),
    )
  }

  for source, shares in other.by_source {
    invariant every name: Text, moment: Moment {
      if other.by_source.has(name) and not _rest.has(name) {
        is_worth(
          added((old self).share(name, moment), other.share(name, moment)),
          @share(name, moment),
        )
      } else {
        @share(name, moment) == (old self).share(name, moment)
      }
    }

    @add(source, shares)
  }
}

// What's left when an earlier level's tally is taken from this one.
internal fn Tally.change_since(self, opening: Tally, start: Moment) -> Tally {
  claim every source: Text, moment: Moment {
    is_worth(
      added(@share(source, moment), opposite(opening.share(source, moment))),
      result.share(source, moment),
    )
  }

  var change = self
  for source, taken in opening.by_source {
    invariant every name: Text, moment: Moment {
      _rest.has(name)
        or is_worth(
          added(@share(name, moment), opposite(opening.share(name, moment))),
          change.share(name, moment),
        )
    }

    change.by_source[source] = difference(@shares_of(source), taken, start)
  }

  change
}

internal fn Tally.is_within(self, span: Span) -> Bool {
  claim if result {
    every source: Text, moment: Moment { span.has(moment) or @share(source, moment).top == 0 }
  }

  @by_source.all((_, shares) => shares.is_within(span))
}

internal fn Tally.refuse_excess(self) fails Refusal {
  claim succeeds == @holds_nothing_twice()

  for source, shares in @by_source {
    if shares.excess() is some(span) { fail :counted_twice(source, span) }
  }
}

fn difference(held: Shares, taken: Shares, start: Moment) -> Shares {
  claim every moment: Moment {
    is_worth(added(held.at(moment), opposite(taken.at(moment))), result.at(moment))
  }

  // A history that both have would cancel, so there's no need to go through it.
  if held.agrees_until(taken, start) { return held.since(start).minus(taken.since(start)) }
  held.minus(taken)
}
