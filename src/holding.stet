// What a value holds of one source. A piece of a change is looked at in more than one way, since
// each shows a double count that another can't, and no view may go beyond the whole.
import ./fraction { Fraction, added, is_within_one, is_worth, opposite, times, whole_number }
import ./shares { Shares, is_sum_or_zero }
import ./span { Span }

internal type View =
  // A piece holds a share of all that its change does, by its length, since its amount has some of
  // each figure in it.
  | even
  // A piece holds all that its change does for the piece's own time, since it stands for those
  // figures. The first piece also takes what's from before the change.
  | own_time
  // An amount that's been spread over a time with no figures to stand for holds that time here.
  // idle.stet says why.
  | idle

internal spec data Spot { view: View, moment: Moment }

internal type Holding {
  even: Shares = Shares.nothing(),
  own_time: Shares? = none,  // It's none if it's the same as `even`, as it is without any pieces.
  idle: Shares = Shares.nothing(),
}

internal fn Holding.in_view(self, view: View) -> Shares {
  match view {
    :even => @even
    :own_time => @by_own_time()
    :idle => @idle
  }
}

internal spec fn Holding.at(self, spot: Spot) -> Fraction {
  claim result.bottom > 0

  match spot.view {
    :even => @even.at(spot.moment)
    :own_time => @by_own_time().at(spot.moment)
    :idle => @idle.at(spot.moment)
  }
}

// How much is held at a spot by a figure that has a share of its source at that moment.
internal spec fn plain_share(spot: Spot, share: Int) -> Fraction {
  whole_number(if spot.view == :idle { 0 } else { share })
}

// How much a piece holds at a spot, given what its whole change does.
internal spec fn piece_share(held: Fraction, spot: Spot, piece: Span, whole: Span) -> Fraction {
  if piece == whole { return held }
  if spot.view == :even {
    return times(held, piece.length().micros(), whole.length().micros())
  }

  if falls_to(spot.moment, piece, whole) { held } else { whole_number(0) }
}

// Whether a stock's share has become the whole where a reading has that, and is otherwise the same.
// Only the even view is sure to change.
internal spec fn is_revalued(before: Fraction, after: Fraction, spot: Spot, at: Moment) -> Bool {
  if at <= spot.moment or spot.view == :idle { return after == before }
  after == whole_number(1) or (spot.view == :own_time and after == before)
}

internal fn Holding.nothing() -> Holding { Holding {} }

// What a figure or a reading holds.
internal fn Holding.plain(shares: Shares) -> Holding { Holding { even: shares } }

internal fn Holding.of_idle_time(shares: Shares) -> Holding { Holding { idle: shares } }

internal fn Holding.plus(self, other: Holding) -> Holding {
  claim every spot: Spot { is_worth(added(@at(spot), other.at(spot)), result.at(spot)) }

  @combined(other, (mine, theirs) => mine.plus(theirs))
}

// The sum, or zero wherever that would be negative.
internal fn Holding.plus_or_zero(self, other: Holding) -> Holding {
  proved require every spot: Spot { @at(spot).top >= 0 }
  claim every spot: Spot { is_sum_or_zero(@at(spot), other.at(spot), result.at(spot)) }

  proof views_are_its_shares(self)
  @combined(other, (mine, theirs) => mine.plus_or_zero(theirs))
}

internal fn Holding.negated(self) -> Holding {
  claim every spot: Spot { is_worth(opposite(@at(spot)), result.at(spot)) }

  Holding {
    even: @even.negated(),
    own_time: @own_time.map(shares => shares.negated()),
    idle: @idle.negated(),
  }
}

// What's left when that of a level from an earlier moment is taken from it.
internal fn Holding.change_since(self, opening: Holding, start: Moment) -> Holding {
  claim every spot: Spot {
    is_worth(added(@at(spot), opposite(opening.at(spot))), result.at(spot))
  }

  @combined(opening, (held, taken) => difference(held, taken, start))
}

// What a piece holds, if this is what a change for the whole span does.
internal fn Holding.piece(self, piece: Span, whole: Span) -> Holding {
  claim every spot: Spot {
    is_worth(piece_share(@at(spot), spot, piece, whole), result.at(spot))
  }

  if piece == whole { return self }
  Holding {
    even: @even.scaled(piece.length().micros(), whole.length().micros()),
    own_time: part_for(@by_own_time(), piece, whole),
    idle: part_for(@idle, piece, whole),
  }
}

// The same, except that it holds the whole of the source until a moment, as a reading then would.
// If some was subtracted, the view by own time is left alone, so that it can't be subtracted again.
internal fn Holding.with_reading(self, at: Moment) -> Holding {
  claim every spot: Spot { is_revalued(@at(spot), result.at(spot), spot, at) }

  reading = Shares.all_until(at)
  own_time = @by_own_time()
  Holding {
    even: Shares.spliced(reading, at, @even),
    own_time: if own_time.has_negative() {
      own_time
    } else {
      Shares.spliced(reading, at, own_time)
    },
    idle: @idle,
  }.simplified()
}

internal fn Holding.is_nothing(self) -> Bool {
  claim result == every spot: Spot { @at(spot).top == 0 }

  proof views_are_its_shares(self)
  @even.is_nothing() and @by_own_time().is_nothing() and @idle.is_nothing()
}

// Whether none of the source's figures is in the amount, on balance. Only the even view says that.
// Two pieces of opposite signs may net to zero there, and still each hold their own time.
internal fn Holding.nets_to_zero(self) -> Bool {
  claim result == every spot: Spot { spot.view != :even or @at(spot).top == 0 }

  proof views_are_its_shares(self)
  @even.is_nothing()
}

internal fn Holding.is_within(self, span: Span) -> Bool {
  claim if result {
    every spot: Spot { span.has(spot.moment) or @at(spot).top == 0 }
  }

  @even.is_within(span) and @by_own_time().is_within(span) and @idle.is_within(span)
}

// Returns a time for which the source is counted more than once.
internal fn Holding.excess(self) -> Span? {
  claim (result is none) == every spot: Spot { is_within_one(@at(spot)) }

  proof views_are_its_shares(self)
  @even.excess() else @by_own_time().excess() else @idle.excess()
}

fn Holding.by_own_time(self) -> Shares { @own_time else @even }

fn Holding.combined(self, other: Holding, combine: pure fn(Shares, Shares) -> Shares) -> Holding {
  (even, idle) = (combine(@even, other.even), combine(@idle, other.idle))
  if other.own_time is some(theirs) {
    return Holding { even, own_time: combine(@by_own_time(), theirs), idle }.simplified()
  }

  // Only another piece can bring the views together again, so their histories aren't compared.
  Holding { even, own_time: @own_time.map(mine => combine(mine, other.even)), idle }
}

fn Holding.simplified(take self) -> Holding {
  if @own_time == @even { Holding { ..self, own_time: none } } else { self }
}

spec fn falls_to(moment: Moment, piece: Span, whole: Span) -> Bool {
  (piece.start <= moment or piece.start == whole.start)
    and (moment < piece.end or piece.end == whole.end)
}

fn part_for(shares: Shares, piece: Span, whole: Span) -> Shares {
  claim every moment: Moment {
    result.at(moment)
      == if falls_to(moment, piece, whole) { shares.at(moment) } else { whole_number(0) }
  }

  earlier = if piece.end == whole.end { shares } else { shares.until(piece.end) }
  if piece.start == whole.start { earlier } else { earlier.since(piece.start) }
}

fn difference(held: Shares, taken: Shares, start: Moment) -> Shares {
  claim every moment: Moment {
    is_worth(added(held.at(moment), opposite(taken.at(moment))), result.at(moment))
  }

  // A history that both have would cancel, so there's no need to go through it.
  if held.agrees_until(taken, start) { return held.since(start).minus(taken.since(start)) }
  held.minus(taken)
}

proof fn views_are_its_shares(holding: Holding) {
  claim every moment: Moment {
    holding.even.at(moment) == holding.at(Spot { view: :even, moment })
  }

  claim every moment: Moment {
    holding.by_own_time().at(moment) == holding.at(Spot { view: :own_time, moment })
  }

  claim every moment: Moment {
    holding.idle.at(moment) == holding.at(Spot { view: :idle, moment })
  }
}
