// A split in steps starts here. It takes the exact pieces from `split`, and then:
// 1. measures each in steps, which gives its nearest one (step_count.stet);
// 2. finds the chains of pieces that make up the whole flow (find_chains.stet);
// 3. chooses the pieces that have to miss their nearest step for each chain to add up
//    (balance_chains.stet), a leg at a time (largest_remainders.stet);
// 4. adds to each piece what takes it to its step.
part of flow

// Like `split`, but each piece is a whole number of steps, such as people or cents, and is an
// estimate if that moved it. It gets its nearest step, or the even one for a tie, except that
// pieces which make up the whole flow always add up to its total at the nearest step. It's refused
// if the step isn't positive, or a piece has gaps.
pub fn Flow.split_in_steps(self, spans: [Span], step: Amount) -> List<Flow<Unit>> fails Refusal {
  spec exact = @split(spans)
  claim succeeds == (step.value().top > 0 and every piece in exact { piece.is_complete() })
  claim if succeeds {
    result.size == spans.size
      and every at, piece in result { piece.is_rounded_from(exact[at], step.value()) }
  }

  if not step.is_positive() { fail :step_not_positive(step) }
  var pieces = @split(spans)
  if pieces.any(piece => piece.has_gaps()) { fail :gaps(pieces.flat_map(piece => piece.gaps())) }

  counts = pieces.map(piece => piece.step_count(step))
  is_moved = @which_must_move(spans, counts, step)
  for at, count in counts { pieces[at].round(count, step, is_moved[at]) }
  pieces
}

// These helpers ask twice for a positive step. The plain `require` spares StepCount a guard, and
// the proved one rejects a caller that might pass any other.
fn Flow.step_count(self, step: Amount) -> StepCount {
  require step.is_positive()
  proved require step.value().top > 0
  claim result.measures(amount_of(@figures), step.value())

  StepCount(@known_amount(), step)
}

// Says for each piece whether it has to miss its nearest step, so that none of the flow is lost.
fn Flow.which_must_move(self, spans: [Span], counts: [StepCount], step: Amount) -> List<Bool> {
  require step.is_positive()
  proved require step.value().top > 0

  links = find_chains(spans, @figures)
  if links.is_empty() { return List.filled(counts.size, false) }
  balance_chains(counts, links, @step_count(step))
}

// What rounding adds is a figure of its own, so the others keep their times and what they hold.
fn Flow.round(edit self, count: StepCount, step: Amount, to_other_side: Bool) {
  require step.is_positive()
  proved require step.value().top > 0 and count.measures(amount_of(@figures), step.value())
  claim @is_rounded_from(old self, step.value())

  amount = count.rounding(step, to_other_side)
  if amount.is_zero() { return }
  hold_idle_time(edit @figures, @span)

  // allow(slow-guard): there are no sources to check.
  @figures.insert(0, Figure {
    amount,
    span: @span,
    sources: [],
    basis: :estimated,
    origin: :rounding,
  })
}

// Whether it's the exact piece, or else that with a rounding as an estimated figure of its own.
spec fn Flow.is_rounded_from(self, exact: Flow<Unit>, step: Fraction) -> Bool {
  opaque

  amount = amount_of(exact.figures)
  if is_in_steps(amount, step) { return identical(self, exact) }
  @span == exact.span
    and @sources == exact.sources
    and @is_estimated()
    and @figures.size > 0
    and are_same_figures(@figures[1..], exact.figures)
    and @figures[0].span == @span
    and @figures[0].basis == :estimated
    and @figures[0].sources.is_empty()
    and rounds(@figures[0].amount.value(), amount, step)
}
