// An amount that's been measured in steps. It takes one division, and is left unreduced, since
// reducing fractions would take most of a split's time.
import big { Integer }
import ./amount { Amount, reduced }

// The amount is `nearest` steps plus `rest`. That and the step are fractions over `denominator`.
internal type Steps {
  internal readonly nearest: Integer,
  rest: Integer,
  step: Integer,
  denominator: Integer,
}
  claim @step.value() > 0 and @denominator.value() > 0

// A tie goes to the even number of steps.
internal fn Steps.new(amount: Amount, step: Amount) -> Steps {
  proved require step.value().top > 0

  top = amount.numerator.mul(step.denominator)
  size = step.numerator.mul(amount.denominator)
  nearest = top.div_rounded(size, :half_even) else panic("a step isn't zero")
  rest = top.sub(nearest.mul(size))
  Steps { nearest, rest, step: size, denominator: amount.denominator.mul(step.denominator) }
}

// Returns -1, 0 or 1, as the amount is below, at or above its nearest step.
internal fn Steps.side(self) -> Int { @rest.sign() }

// How far it is from its nearest step, in steps, as the nearest float.
internal fn Steps.rough_distance(self) -> F64 {
  (@rest.divide_to_float(@step) else panic("it's at most a half")).abs()
}

// Whether it's further from its nearest step than the other is from its own.
internal fn Steps.is_further_than(self, other: Steps) -> Bool {
  if @step == other.step { return @rest.magnitude.compare(other.rest.magnitude) > 0 }
  @rest.magnitude.mul(other.step.magnitude).compare(other.rest.magnitude.mul(@step.magnitude)) > 0
}

internal fn Steps.exact(self) -> Amount { reduced(@nearest.mul(@step).add(@rest), @step) }

// What takes the amount to its nearest step, or else to the one on its other side.
internal fn Steps.rounding(self, to_other_side: Bool) -> Amount {
  gain = if to_other_side { @step.mul_int(@side()).sub(@rest) } else { @rest.neg() }
  reduced(gain, @denominator)
}
