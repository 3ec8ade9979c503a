// How much of one source a value holds, for each moment. A share is 1 where the source was
// added, -1 where it was subtracted, and a fraction where a value that held it was divided.
import ./amount { Amount }
import ./span { Span }

// A Moment's arithmetic stops at the ends of its range.
const earliest_moment = Moment.epoch() - Duration.from_ms(Int.max_value())

// The steps run from the latest to the earliest, and the share is zero before them all. They're
// linked, so that a level can be carried forward without copying its history.
internal type Shares { last: Frozen<Step>? = none }

type Step {
  start: Moment,
  share: Amount,
  earlier: Shares,
  has_excess: Bool,  // Whether this share or an earlier one is beyond 1 or -1.
}

internal fn Shares.nothing() -> Shares { Shares {} }

internal fn Shares.during(span: Span, take share: Amount) -> Shares {
  Shares.nothing().then(span.start, share).then(span.end, Amount(0))
}

// The whole of a source, from the earliest moment that there is.
internal fn Shares.all_until(end: Moment) -> Shares {
  Shares.nothing().then(earliest_moment, Amount(1)).then(end, Amount(0))
}

internal fn Shares.plus(self, other: Shares) -> Shares {
  @combined(other, (mine, theirs) => mine.plus(theirs))
}

internal fn Shares.minus(self, other: Shares) -> Shares {
  @combined(other, (mine, theirs) => mine.minus(theirs))
}

// The sum, or zero wherever that would be negative. These shares mustn't be negative themselves.
internal fn Shares.plus_or_zero(self, other: Shares) -> Shares {
  @combined(other, (mine, theirs) => mine.plus(theirs).at_least_zero())
}

internal fn Shares.negated(self) -> Shares { Shares.nothing().minus(self) }

internal fn Shares.scaled(self, part: Int, whole: Int) -> Shares {
  require whole > 0

  if part == whole { return self }
  Shares.nothing().combined(self, (_, share) => share.scaled(part, whole))
}

internal fn Shares.since(self, start: Moment) -> Shares {
  var rest = self, changes = List<Change>()
  while rest.last is some(step) and start < step.start {
    changes.push(Change { start: step.start, share: step.share })
    rest = step.earlier
  }

  Shares.nothing().then(start, rest.last_share()).followed_by(changes)
}

// It takes no time if one of the two was made from the other, since they share their steps.
internal fn Shares.agrees_until(self, other: Shares, end: Moment) -> Bool {
  @steps_before(end) == other.steps_before(end)
}

internal fn Shares.is_within(self, span: Span) -> Bool {
  @steps_before(span.start).last is none and @since(span.end).last is none
}

// Returns the latest time for which the source is counted more than once.
internal fn Shares.excess(self) -> Span? {
  if not @has_excess() { return none }

  var step = @last else panic("an excess is in a step")
  loop {
    earlier = step.earlier.last else panic("the last step's share is zero")
    if earlier.share.is_beyond_one() { return Span { start: earlier.start, end: step.start } }
    step = earlier
  }
}

data Change { start: Moment, share: Amount }

// Combines the two shares at each moment. Before the other's first step, these are kept as they
// are.
fn Shares.combined(self, other: Shares, combine: pure fn(Amount, Amount) -> Amount) -> Shares {
  var mine = self, theirs = other, changes = List<Change>()
  while theirs.last is some(step) {
    start = max(step.start, mine.last?.start else step.start)
    changes.push(Change { start, share: combine(mine.last_share(), step.share) })
    mine = mine.steps_before(start)
    theirs = theirs.steps_before(start)
  }

  mine.followed_by(changes)
}

// The changes run from the latest to the earliest.
fn Shares.followed_by(self, changes: [Change]) -> Shares {
  var shares = self
  for change in reverse changes { shares = shares.then(change.start, change.share) }
  shares
}

// Sets the share from a moment on. A step that would change nothing is left out, so that equal
// shares have equal steps.
fn Shares.then(self, start: Moment, take share: Amount) -> Shares {
  earlier = @steps_before(start)
  if share == earlier.last_share() { return earlier }
  has_excess = share.is_beyond_one() or earlier.has_excess()
  Shares { last: Frozen.of(Step { start, share, earlier, has_excess }) }
}

fn Shares.steps_before(self, end: Moment) -> Shares {
  var rest = self
  while rest.last is some(step) and end <= step.start { rest = step.earlier }
  rest
}

fn Shares.last_share(self) -> Amount { @last?.share else Amount(0) }

fn Shares.has_excess(self) -> Bool { @last?.has_excess else false }
