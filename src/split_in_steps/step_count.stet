// An amount that's been measured in steps. It takes one division, and is left unreduced, since
// reducing fractions would take most of a split's time.
import big { Integer }
import ../amount { Amount, reduced }
import ../fraction { Fraction, added, is_at_most, is_worth, opposite, times, worth_is_transitive }

// It's `nearest` steps, plus `rest` / `per` of one.
pub type StepCount { internal readonly nearest: Integer, rest: Integer, per: Integer }
  claim @per.value() > 0 and -@per.value() <= 2 * @rest.value() <= @per.value()
  claim -@per.value() < 2 * @rest.value() < @per.value() or @nearest.value() % 2 == 0

// A tie goes to the even number of steps.
pub fn StepCount.new(amount: Amount, step: Amount) -> StepCount {
  require step.is_positive()
  claim every exact: Fraction {
    if is_worth(amount.value(), exact) { result.measures(exact, step.value()) }
  }

  (top, per) = amount.ratio_to(step)
  nearest = top.div_rounded(per, :half_even) else panic("a step isn't zero")
  rest = top.sub(nearest.mul(per))
  spec measured = times(step.value(), top.value(), per.value())
  prove is_worth(measured, amount.value())
  steps = StepCount { nearest, rest, per }
  prove every exact: Fraction {
    if is_worth(amount.value(), exact) { steps.measures(exact, step.value()) }
  } by {
    whole_steps_leave_no_rest(steps, measured, exact, step.value())
  }

  steps
}

// Returns -1, 0 or 1, as the amount is below, at or above its nearest step.
internal fn StepCount.side(self) -> Int { @rest.sign() }

// How far it is from its nearest step, in steps, as the nearest float.
internal fn StepCount.rough_distance(self) -> F64 {
  (@rest.divide_to_float(@per) else panic("it's at most a half")).abs()
}

// Whether it's further from its nearest step than the other is from its own.
internal fn StepCount.is_further_than(self, other: StepCount) -> Bool {
  if @per == other.per { return @rest.magnitude.compare(other.rest.magnitude) > 0 }
  @rest.magnitude.mul(other.per.magnitude).compare(other.rest.magnitude.mul(@per.magnitude)) > 0
}

internal fn StepCount.exact(self) -> Amount { reduced(@nearest.mul(@per).add(@rest), @per) }

// What takes the amount to its nearest step, or else to the one on its other side.
pub fn StepCount.rounding(self, step: Amount, to_other_side: Bool) -> Amount {
  require step.is_positive()
  claim result.is_zero() == (@side() == 0)
  claim every exact: Fraction {
    if @measures(exact, step.value()) { rounds(result.value(), exact, step.value()) }
  }

  shift = if to_other_side { @side() } else { 0 }
  gain = @per.mul_int(shift).sub(@rest)
  prove -@per.value() < gain.value() < @per.value()
  rounding = step.scaled_by_ratio(gain, @per)
  prove is_worth(times(step.value(), gain.value(), @per.value()), rounding.value())
  prove every exact: Fraction {
    if @measures(exact, step.value()) { rounds(rounding.value(), exact, step.value()) }
  } by {
    a_gain_rounds(self, shift, gain.value(), rounding.value(), exact, step.value())
  }

  rounding
}

pub spec fn StepCount.measures(self, amount: Fraction, step: Fraction) -> Bool {
  opaque

  is_worth(times(step, @nearest.value() * @per.value() + @rest.value(), @per.value()), amount)
    and (@rest.value() == 0) == is_in_steps(amount, step)
}

// Whether adding it takes an amount to a whole number of steps, by less than one. So it's zero if
// the amount was one already.
pub spec fn rounds(rounding: Fraction, exact: Fraction, step: Fraction) -> Bool {
  opaque

  is_in_steps(added(rounding, exact), step)
    and not is_at_most(step, rounding)
    and not is_at_most(step, opposite(rounding))
}

pub spec fn is_in_steps(amount: Fraction, step: Fraction) -> Bool {
  one = amount.bottom * step.top
  one > 0 and (amount.top * step.bottom) % one == 0
}

proof fn whole_steps_leave_no_rest(
  steps: StepCount,
  measured: Fraction,
  exact: Fraction,
  step: Fraction,
) {
  spec count = steps.nearest.value()
  spec per = steps.per.value()

  require measured == times(step, count * per + steps.rest.value(), per)
  require step.top > 0 and step.bottom > 0 and is_worth(measured, exact)

  claim steps.measures(exact, step)

  spec one = exact.bottom * step.top
  spec over = exact.top * step.bottom - count * one
  prove one > 0 and over * per == one * steps.rest.value()
  prove -one < over < one and (over == 0) == (steps.rest.value() == 0)
}

proof fn a_gain_rounds(
  steps: StepCount,
  shift: Int,
  gain: Int,
  rounding: Fraction,
  exact: Fraction,
  step: Fraction,
) {
  spec per = steps.per.value()

  require gain == per * shift - steps.rest.value()

  require step.top > 0 and step.bottom > 0 and -per < gain < per
  require steps.measures(exact, step) and is_worth(times(step, gain, per), rounding)

  claim rounds(rounding, exact, step)

  spec before = times(step, steps.nearest.value() * per + steps.rest.value(), per)
  spec after = times(step, steps.nearest.value() + shift, 1)
  prove is_worth(after, added(times(step, gain, per), before))
  prove is_worth(added(times(step, gain, per), before), added(rounding, before))
  prove is_worth(added(rounding, before), added(rounding, exact))
  worth_is_transitive(after, added(rounding, before), added(rounding, exact))

  // The same argument holds in each direction.
  part_of_a_step_is_less(step, gain, per, rounding)
  part_of_a_step_is_less(step, -gain, per, opposite(rounding))
}

proof fn part_of_a_step_is_less(step: Fraction, part: Int, per: Int, amount: Fraction) {
  require step.top > 0
    and step.bottom > 0
    and part < per
    and is_worth(times(step, part, per), amount)
  claim not is_at_most(step, amount)
}
