// How much of one source a value holds, for each moment. A share is 1 where the source was
// added, -1 where it was subtracted, and a fraction where a value that held it was divided.
import ./amount { Amount }
import ./fraction { Fraction, added, is_within_one, is_worth, opposite, times, whole_number }
import ./span { Span }

// A Moment's arithmetic stops at the ends of its range.
const earliest_moment = Moment.epoch() - Duration.from_ms(Int.max_value())

// The segments run from the latest to the earliest, and the share is zero before them all. They're
// linked, so that a level can be carried forward without copying its history.
internal type Shares { last: Frozen<Segment>? = none }

// A share lasts from its start until the next segment's.
type Segment {
  start: Moment,
  share: Amount,
  earlier: Shares,
  has_excess: Bool,    // Whether this share or an earlier one is beyond 1 or -1.
  has_negative: Bool,  // Whether this share or an earlier one is below zero.
}
  claim if @earlier.last is some(segment) { segment.start < @start }
  claim @has_excess == (not is_within_one(@share.value()) or @earlier.has_excess())

internal spec fn Shares.at(self, moment: Moment) -> Fraction {
  claim result.bottom > 0

  segment = @last else return whole_number(0)
  if segment.start <= moment { segment.share.value() } else { segment.earlier.at(moment) }
}

internal fn Shares.nothing() -> Shares { Shares {} }

internal fn Shares.during(span: Span, take share: Amount) -> Shares {
  claim every moment: Moment {
    result.at(moment) == if span.has(moment) { (old share).value() } else { whole_number(0) }
  }

  Shares.nothing().then(span.start, share).then(span.end, Amount(0))
}

// The whole of a source, from the earliest moment that there is.
internal fn Shares.all_until(end: Moment) -> Shares {
  claim every moment: Moment {
    result.at(moment) == whole_number(if moment < end { 1 } else { 0 })
  }

  Shares.nothing().then(earliest_moment, Amount(1)).then(end, Amount(0))
}

internal fn Shares.plus(self, other: Shares) -> Shares {
  claim every moment: Moment {
    is_worth(added(@at(moment), other.at(moment)), result.at(moment))
  }

  // This keeps the other's segments, so that a sum of levels doesn't go through their histories.
  if @last is none { return other }
  @combined(other, :add)
}

internal fn Shares.minus(self, other: Shares) -> Shares {
  claim every moment: Moment {
    is_worth(added(@at(moment), opposite(other.at(moment))), result.at(moment))
  }

  @combined(other, :subtract)
}

// The sum, or zero wherever that would be negative.
internal fn Shares.plus_or_zero(self, other: Shares) -> Shares {
  proved require every moment: Moment { @at(moment).top >= 0 }
  claim every moment: Moment {
    is_sum_or_zero(@at(moment), other.at(moment), result.at(moment))
  }

  @combined(other, :add_or_zero)
}

internal fn Shares.negated(self) -> Shares {
  claim every moment: Moment { is_worth(opposite(@at(moment)), result.at(moment)) }

  Shares.nothing().minus(self)
}

internal fn Shares.scaled(self, part: Int, whole: Int) -> Shares {
  require whole > 0
  claim every moment: Moment { is_worth(times(@at(moment), part, whole), result.at(moment)) }

  if part == whole { return self }
  Shares.nothing().combined(self, :scale_other(part, whole))
}

// One history until a moment, and another from then on.
internal fn Shares.spliced(before: Shares, start: Moment, after: Shares) -> Shares {
  claim every moment: Moment {
    result.at(moment) == if moment < start { before.at(moment) } else { after.at(moment) }
  }

  var rest = after, updates = List<Update>()
  while rest.last is some(segment) and start < segment.start {
    invariant every update in updates { start < update.start }
    invariant every moment: Moment {
      after.at(moment) == (updated_at(updates, moment) else rest.at(moment))
    }

    updates.push(Update { start: segment.start, share: segment.share })
    rest = segment.earlier
  }

  before.then(start, rest.last_share()).followed_by(updates)
}

internal fn Shares.since(self, start: Moment) -> Shares {
  claim every moment: Moment {
    result.at(moment) == if moment < start { whole_number(0) } else { @at(moment) }
  }

  Shares.spliced(Shares.nothing(), start, self)
}

internal fn Shares.until(self, end: Moment) -> Shares {
  claim every moment: Moment {
    result.at(moment) == if moment < end { @at(moment) } else { whole_number(0) }
  }

  @then(end, Amount(0))
}

// It takes no time if one of the two was made from the other, since they share their segments.
internal fn Shares.agrees_until(self, other: Shares, end: Moment) -> Bool {
  claim if result {
    every moment: Moment { end <= moment or @at(moment) == other.at(moment) }
  }

  @segments_before(end) == other.segments_before(end)
}

internal fn Shares.is_nothing(self) -> Bool {
  claim result == every moment: Moment { @at(moment).top == 0 }

  var rest = self
  while rest.last is some(segment) {
    invariant every moment: Moment { @at(moment).top == 0 or @at(moment) == rest.at(moment) }
    invariant if rest.last is some(next) {
      every moment: Moment { next.start < moment or @at(moment) == rest.at(moment) }
    }

    if not segment.share.is_zero() { return false }
    rest = segment.earlier
  }

  true
}

internal fn Shares.is_within(self, span: Span) -> Bool {
  claim if result {
    every moment: Moment { span.has(moment) or @at(moment).top == 0 }
  }

  @segments_before(span.start).last is none and @since(span.end).last is none
}

internal fn Shares.has_negative(self) -> Bool { @last?.has_negative else false }

// Returns the times for which the share isn't zero, apart from those that end by `start`.
internal fn Shares.times_held(self, start: Moment) -> List<Span> {
  var spans = List<Span>(), rest = self
  while rest.last is some(segment)
      and start < segment.start
      and segment.earlier.last is some(earlier) {
    if not earlier.share.is_zero() {
      spans.push(Span { start: earlier.start, end: segment.start })
    }

    rest = segment.earlier
  }

  spans
}

// Whether the latest share that isn't zero is negative. Returns none if they're all zero.
internal fn Shares.is_last_subtracted(self) -> Bool? {
  // The last segment only takes the share back to zero.
  not (try (try @last).earlier.last).share.is_positive()
}

// Returns the latest time for which the source is counted more than once.
internal fn Shares.excess(self) -> Span? {
  claim if result is some(span) { not is_within_one(@at(span.start)) }
  claim if result is none {
    every moment: Moment { is_within_one(@at(moment)) }
  }

  proof flag_covers_every_moment(self)
  if not @has_excess() { return none }

  var segment = @last else panic("an excess is in a segment")
  loop {
    invariant every moment: Moment {
      segment.start <= moment or segment.earlier.at(moment) == @at(moment)
    }

    earlier = segment.earlier.last else panic("the last segment's share is zero")
    if earlier.share.is_beyond_one() { return Span { start: earlier.start, end: segment.start } }
    segment = earlier
  }
}

type Whole = Int where it > 0
type Operation = add | subtract | add_or_zero | scale_other(Int, Whole)

fn Operation.apply(self, mine: Amount, theirs: Amount) -> Amount {
  claim @gives(mine.value(), theirs.value(), result.value())

  match self {
    :add => mine.plus(theirs)
    :subtract => mine.minus(theirs)
    :add_or_zero => mine.plus(theirs).at_least_zero()
    :scale_other(part, whole) => theirs.scaled(part, whole)
  }
}

spec fn Operation.gives(self, mine: Fraction, theirs: Fraction, answer: Fraction) -> Bool {
  opaque

  match self {
    :add => is_worth(added(mine, theirs), answer)
    :subtract => is_worth(added(mine, opposite(theirs)), answer)
    :add_or_zero => is_sum_or_zero(mine, theirs, answer)
    :scale_other(part, whole) => is_worth(times(theirs, part, whole), answer)
  }
}

internal spec fn is_sum_or_zero(a: Fraction, b: Fraction, answer: Fraction) -> Bool {
  if added(a, b).top < 0 { answer.top == 0 } else { is_worth(added(a, b), answer) }
}

// A share that's to be set from a moment on. A list of these runs from the latest to the earliest.
data Update { start: Moment, share: Amount }

spec fn updated_at(updates: [Update], moment: Moment) -> Fraction? {
  claim (result is none) == every update in updates { moment < update.start }

  earliest = try updates.last()
  if updated_at(updates[..updates.size - 1], moment) is some(share) { return share }
  if earliest.start <= moment { earliest.share.value() } else { none }
}

// Combines the two shares at each moment. Before the other's first segment, these are kept as they
// are.
fn Shares.combined(self, other: Shares, operation: Operation) -> Shares {
  claim every moment: Moment {
    operation.gives(@at(moment), other.at(moment), result.at(moment))
      or (other.at(moment) == whole_number(0) and result.at(moment) == @at(moment))
  }

  var mine = self, theirs = other, updates = List<Update>()
  while theirs.last is some(segment) {
    invariant every moment: Moment {
      if updated_at(updates, moment) is some(share) {
        operation.gives(@at(moment), other.at(moment), share)
      } else {
        mine.at(moment) == @at(moment) and theirs.at(moment) == other.at(moment)
      }
    }

    start = max(segment.start, mine.last?.start else segment.start)
    updates.push(Update { start, share: operation.apply(mine.last_share(), segment.share) })
    mine = mine.segments_before(start)
    theirs = theirs.segments_before(start)
  }

  mine.followed_by(updates)
}

fn Shares.followed_by(self, updates: [Update]) -> Shares {
  claim every moment: Moment {
    result.at(moment) == (updated_at(updates, moment) else @at(moment))
  }

  var shares = self
  for at, update in reverse updates {
    invariant every moment: Moment {
      (updated_at(updates[..at], moment) else shares.at(moment))
        == (updated_at(updates, moment) else @at(moment))
    }

    shares = shares.then(update.start, update.share)
  }

  shares
}

// Sets the share from a moment on. A segment that would change nothing is left out, so that equal
// shares have equal segments.
fn Shares.then(self, start: Moment, take share: Amount) -> Shares {
  claim every moment: Moment {
    result.at(moment) == if start <= moment { (old share).value() } else { @at(moment) }
  }

  earlier = @segments_before(start)
  if share == earlier.last_share() { return earlier }
  has_excess = share.is_beyond_one() or earlier.has_excess()
  has_negative = share.is_negative() or earlier.has_negative()
  Shares { last: Frozen.of(Segment { start, share, earlier, has_excess, has_negative }) }
}

fn Shares.segments_before(self, end: Moment) -> Shares {
  claim if result.last is some(segment) { segment.start < end }
  claim every moment: Moment { end <= moment or result.at(moment) == @at(moment) }

  var rest = self
  while rest.last is some(segment) and end <= segment.start { rest = segment.earlier }
  rest
}

fn Shares.last_share(self) -> Amount { @last?.share else Amount(0) }

fn Shares.has_excess(self) -> Bool { @last?.has_excess else false }

proof fn flag_covers_every_moment(shares: Shares) {
  claim shares.has_excess() or every moment: Moment { is_within_one(shares.at(moment)) }

  if shares.last is some(segment) { flag_covers_every_moment(segment.earlier) }
}
