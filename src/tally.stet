// What an amount is made of: its share of each source, for each moment. That can reach back before
// the value's own time, since a level holds every flow that it was carried by.
import ./refusal { Refusal }
import ./shares { Shares }
import ./span { Span }

internal type Tally { by_source: Map<Text, Shares> = Map() }

internal fn Tally.nothing() -> Tally { Tally {} }

// A reading holds all of its stock's changes until then, so the difference between two readings
// holds just the time between them.
internal fn Tally.of_readings(stocks: [Text], at: Moment) -> Tally {
  reading = Shares.all_until(at)
  var tally = Tally.nothing()
  for stock in stocks { tally.by_source[stock] = reading }
  tally
}

internal fn Tally.shares_of(self, source: Str) -> Shares {
  @by_source.get(source) else Shares.nothing()
}

internal fn Tally.add(edit self, source: Str, shares: Shares) {
  @by_source[source] = @shares_of(source).plus(shares)
}

// The two have to be of different sources.
internal fn Tally.include(edit self, other: Tally) {
  for source, shares in other.by_source { @by_source[source] = shares }
}

// What's left when an earlier level's tally is taken from this one.
internal fn Tally.change_since(self, opening: Tally, start: Moment) -> Tally {
  var change = self
  for source, taken in opening.by_source {
    held = @shares_of(source)

    // A history that both have would cancel, so there's no need to go through it.
    change.by_source[source] = if held.agrees_until(taken, start) {
      held.since(start).minus(taken.since(start))
    } else {
      held.minus(taken)
    }
  }

  change
}

internal fn Tally.is_within(self, span: Span) -> Bool {
  @by_source.all((_, shares) => shares.is_within(span))
}

internal fn Tally.refuse_excess(self) fails Refusal {
  for source, shares in @by_source {
    if shares.excess() is some(span) { fail :counted_twice(source, span) }
  }
}
