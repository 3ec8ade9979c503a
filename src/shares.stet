// How much of one source a value holds, for each moment. A share is 1 where the source was
// added, -1 where it was subtracted, and a fraction where a value that held it was divided.
import ./amount { Amount }
import ./fraction { Fraction, added, is_within_one, is_worth, opposite, times, whole_number }
import ./span { Span }

// A Moment's arithmetic stops at the ends of its range.
const earliest_moment = Moment.epoch() - Duration.from_ms(Int.max_value())

// The steps run from the latest to the earliest, and the share is zero before them all. They're
// linked, so that a level can be carried forward without copying its history.
internal type Shares { last: Frozen<Step>? = none }

type Step {
  start: Moment,
  share: Amount,
  earlier: Shares,
  has_excess: Bool,    // Whether this share or an earlier one is beyond 1 or -1.
  has_negative: Bool,  // Whether this share or an earlier one is below zero.
}
  claim if @earlier.last is some(step) { step.start < @start }
  claim @has_excess == (not is_within_one(@share.value()) or @earlier.has_excess())

internal spec fn Shares.at(self, moment: Moment) -> Fraction {
  claim result.bottom > 0

  step = @last else return whole_number(0)
  if step.start <= moment { step.share.value() } else { step.earlier.at(moment) }
}

internal fn Shares.nothing() -> Shares { Shares {} }

internal fn Shares.during(span: Span, take share: Amount) -> Shares {
  claim every moment: Moment {
    result.at(moment) == if span.has(moment) { (old share).value() } else { whole_number(0) }
  }

  Shares.nothing().then(span.start, share).then(span.end, Amount(0))
}

// The whole of a source, from the earliest moment that there is.
internal fn Shares.all_until(end: Moment) -> Shares {
  claim every moment: Moment {
    result.at(moment) == whole_number(if moment < end { 1 } else { 0 })
  }

  Shares.nothing().then(earliest_moment, Amount(1)).then(end, Amount(0))
}

internal fn Shares.plus(self, other: Shares) -> Shares {
  claim every moment: Moment {
    is_worth(added(@at(moment), other.at(moment)), result.at(moment))
  }

  // This keeps the other's steps, so that a sum of levels doesn't go through their histories.
  if @last is none { return other }
  @combined(other, :add)
}

internal fn Shares.minus(self, other: Shares) -> Shares {
  claim every moment: Moment {
    is_worth(added(@at(moment), opposite(other.at(moment))), result.at(moment))
  }

  @combined(other, :subtract)
}

// The sum, or zero wherever that would be negative.
internal fn Shares.plus_or_zero(self, other: Shares) -> Shares {
  proved require every moment: Moment { @at(moment).top >= 0 }
  claim every moment: Moment {
    is_sum_or_zero(@at(moment), other.at(moment), result.at(moment))
  }

  @combined(other, :add_or_zero)
}

internal fn Shares.negated(self) -> Shares {
  claim every moment: Moment { is_worth(opposite(@at(moment)), result.at(moment)) }

  Shares.nothing().minus(self)
}

internal fn Shares.scaled(self, part: Int, whole: Int) -> Shares {
  require whole > 0
  claim every moment: Moment { is_worth(times(@at(moment), part, whole), result.at(moment)) }

  if part == whole { return self }
  Shares.nothing().combined(self, :scale_other(part, whole))
}

// These shares from a moment on, and the others before it.
internal fn Shares.since(self, start: Moment, before: Shares = Shares.nothing()) -> Shares {
  claim every moment: Moment {
    result.at(moment) == if moment < start { before.at(moment) } else { @at(moment) }
  }

  var rest = self, changes = List<Change>()
  while rest.last is some(step) and start < step.start {
    invariant every change in changes { start < change.start }
    invariant every moment: Moment {
      @at(moment) == (changed_at(changes, moment) else rest.at(moment))
    }

    changes.push(Change { start: step.start, share: step.share })
    rest = step.earlier
  }

  before.then(start, rest.last_share()).followed_by(changes)
}

internal fn Shares.until(self, end: Moment) -> Shares {
  claim every moment: Moment {
    result.at(moment) == if moment < end { @at(moment) } else { whole_number(0) }
  }

  @then(end, Amount(0))
}

// It takes no time if one of the two was made from the other, since they share their steps.
internal fn Shares.agrees_until(self, other: Shares, end: Moment) -> Bool {
  claim if result {
    every moment: Moment { end <= moment or @at(moment) == other.at(moment) }
  }

  @steps_before(end) == other.steps_before(end)
}

internal fn Shares.is_nothing(self) -> Bool {
  claim result == every moment: Moment { @at(moment).top == 0 }

  var rest = self
  while rest.last is some(step) {
    invariant every moment: Moment { @at(moment).top == 0 or @at(moment) == rest.at(moment) }
    invariant if rest.last is some(next) {
      every moment: Moment { next.start < moment or @at(moment) == rest.at(moment) }
    }

    if not step.share.is_zero() { return false }
    rest = step.earlier
  }

  true
}

internal fn Shares.is_within(self, span: Span) -> Bool {
  claim if result {
    every moment: Moment { span.has(moment) or @at(moment).top == 0 }
  }

  @steps_before(span.start).last is none and @since(span.end).last is none
}

internal fn Shares.has_negative(self) -> Bool { @last?.has_negative else false }

// Returns the times for which the share isn't zero, apart from those that end by `start`.
internal fn Shares.times_held(self, start: Moment) -> List<Span> {
  var spans = List<Span>(), rest = self
  while rest.last is some(step) and start < step.start and step.earlier.last is some(earlier) {
    if not earlier.share.is_zero() { spans.push(Span { start: earlier.start, end: step.start }) }
    rest = step.earlier
  }

  spans
}

// Whether the latest share that isn't zero is negative. Returns none if they're all zero.
internal fn Shares.is_last_subtracted(self) -> Bool? {
  // The last step only takes the share back to zero.
  not (try (try @last).earlier.last).share.is_positive()
}

// Returns the latest time for which the source is counted more than once.
internal fn Shares.excess(self) -> Span? {
  claim if result is some(span) { not is_within_one(@at(span.start)) }
  claim if result is none {
    every moment: Moment { is_within_one(@at(moment)) }
  }

  proof flag_covers_every_moment(self)
  if not @has_excess() { return none }

  var step = @last else panic("an excess is in a step")
  loop {
    invariant every moment: Moment {
      step.start <= moment or step.earlier.at(moment) == @at(moment)
    }

    earlier = step.earlier.last else panic("the last step's share is zero")
    if earlier.share.is_beyond_one() { return Span { start: earlier.start, end: step.start } }
    step = earlier
  }
}

type Whole = Int where it > 0
type Operation = add | subtract | add_or_zero | scale_other(Int, Whole)

fn Operation.apply(self, mine: Amount, theirs: Amount) -> Amount {
  claim @gives(mine.value(), theirs.value(), result.value())

  match self {
    :add => mine.plus(theirs)
    :subtract => mine.minus(theirs)
    :add_or_zero => mine.plus(theirs).at_least_zero()
    :scale_other(part, whole) => theirs.scaled(part, whole)
  }
}

spec fn Operation.gives(self, mine: Fraction, theirs: Fraction, answer: Fraction) -> Bool {
  opaque

  match self {
    :add => is_worth(added(mine, theirs), answer)
    :subtract => is_worth(added(mine, opposite(theirs)), answer)
    :add_or_zero => is_sum_or_zero(mine, theirs, answer)
    :scale_other(part, whole) => is_worth(times(theirs, part, whole), answer)
  }
}

internal spec fn is_sum_or_zero(a: Fraction, b: Fraction, answer: Fraction) -> Bool {
  if added(a, b).top < 0 { answer.top == 0 } else { is_worth(added(a, b), answer) }
}

// A list of these runs from the latest to the earliest.
data Change { start: Moment, share: Amount }

spec fn changed_at(changes: [Change], moment: Moment) -> Fraction? {
  claim (result is none) == every change in changes { moment < change.start }

  earliest = try changes.last()
  if changed_at(changes[..changes.size - 1], moment) is some(share) { return share }
  if earliest.start <= moment { earliest.share.value() } else { none }
}

// Combines the two shares at each moment. Before the other's first step, these are kept as they
// are.
fn Shares.combined(self, other: Shares, operation: Operation) -> Shares {
  claim every moment: Moment {
    operation.gives(@at(moment), other.at(moment), result.at(moment))
      or (other.at(moment) == whole_number(0) and result.at(moment) == @at(moment))
  }

  var mine = self, theirs = other, changes = List<Change>()
  while theirs.last is some(step) {
    invariant every moment: Moment {
      if changed_at(changes, moment) is some(share) {
        operation.gives(@at(moment), other.at(moment), share)
      } else {
        mine.at(moment) == @at(moment) and theirs.at(moment) == other.at(moment)
      }
    }

    start = max(step.start, mine.last?.start else step.start)
    changes.push(Change { start, share: operation.apply(mine.last_share(), step.share) })
    mine = mine.steps_before(start)
    theirs = theirs.steps_before(start)
  }

  mine.followed_by(changes)
}

fn Shares.followed_by(self, changes: [Change]) -> Shares {
  claim every moment: Moment {
    result.at(moment) == (changed_at(changes, moment) else @at(moment))
  }

  var shares = self
  for at, change in reverse changes {
    invariant every moment: Moment {
      (changed_at(changes[..at], moment) else shares.at(moment))
        == (changed_at(changes, moment) else @at(moment))
    }

    shares = shares.then(change.start, change.share)
  }

  shares
}

// Sets the share from a moment on. A step that would change nothing is left out, so that equal
// shares have equal steps.
fn Shares.then(self, start: Moment, take share: Amount) -> Shares {
  claim every moment: Moment {
    result.at(moment) == if start <= moment { (old share).value() } else { @at(moment) }
  }

  earlier = @steps_before(start)
  if share == earlier.last_share() { return earlier }
  has_excess = share.is_beyond_one() or earlier.has_excess()
  has_negative = share.is_negative() or earlier.has_negative()
  Shares { last: Frozen.of(Step { start, share, earlier, has_excess, has_negative }) }
}

fn Shares.steps_before(self, end: Moment) -> Shares {
  claim if result.last is some(step) { step.start < end }
  claim every moment: Moment { end <= moment or result.at(moment) == @at(moment) }

  var rest = self
  while rest.last is some(step) and end <= step.start { rest = step.earlier }
  rest
}

fn Shares.last_share(self) -> Amount { @last?.share else Amount(0) }

fn Shares.has_excess(self) -> Bool { @last?.has_excess else false }

proof fn flag_covers_every_moment(shares: Shares) {
  claim shares.has_excess() or every moment: Moment { is_within_one(shares.at(moment)) }

  if shares.last is some(step) { flag_covers_every_moment(step.earlier) }
}
