// The arithmetic that the claims are written in. None of it runs.

// A fraction as it's taught at school, which the claims use to say what an Amount is worth.
internal spec data Fraction { top: Int, bottom: Int }

internal spec fn are_equal(a: Fraction, b: Fraction) -> Bool {
  a.top * b.bottom == b.top * a.bottom
}

internal spec fn added(a: Fraction, b: Fraction) -> Fraction {
  Fraction { top: a.top * b.bottom + b.top * a.bottom, bottom: a.bottom * b.bottom }
}

internal spec fn whole_number(top: Int) -> Fraction { Fraction { top, bottom: 1 } }

internal spec fn times(a: Fraction, part: Int, whole: Int) -> Fraction {
  Fraction { top: a.top * part, bottom: a.bottom * whole }
}

internal spec fn multiplied(a: Fraction, b: Fraction) -> Fraction { times(a, b.top, b.bottom) }

internal spec fn opposite(a: Fraction) -> Fraction { Fraction { top: -a.top, bottom: a.bottom } }

// This and the next are for fractions whose bottoms are positive.
internal spec fn is_at_most(a: Fraction, b: Fraction) -> Bool {
  a.top * b.bottom <= b.top * a.bottom
}

internal spec fn is_within_one(a: Fraction) -> Bool { -a.bottom <= a.top <= a.bottom }

// Proofs about shares use this in place of `are_equal`, and leave the algebra to the lemmas below.
internal spec fn is_worth(a: Fraction, b: Fraction) -> Bool {
  opaque

  a.bottom > 0 and b.bottom > 0 and are_equal(a, b)
}

internal proof fn equal_fractions_are_alike(a: Fraction, b: Fraction) {
  about is_worth(a, b)
  claim if is_worth(a, b) {
    is_within_one(a) == is_within_one(b) and (a.top == 0) == (b.top == 0)
  }
}

internal proof fn additions_reorder(a: Fraction, b: Fraction, c: Fraction) {
  claim added(added(a, b), c) == added(a, added(b, c))
  claim added(added(a, b), c) == added(added(a, c), b)
}

internal proof fn products_add_up(
  a: Fraction,
  b: Fraction,
  factor: Fraction,
  first: Fraction,
  second: Fraction,
) {
  require a.bottom > 0 and b.bottom > 0 and factor.bottom > 0
  require is_worth(multiplied(a, factor), first) and is_worth(multiplied(b, factor), second)
  claim is_worth(multiplied(added(a, b), factor), added(first, second))

  spec left = multiplied(a, factor)
  spec right = multiplied(b, factor)
  prove is_worth(multiplied(added(a, b), factor), added(left, right))
  prove is_worth(added(left, right), added(first, right))
  prove is_worth(added(first, right), added(first, second))
}

internal proof fn worth_is_transitive(a: Fraction, b: Fraction, c: Fraction) {
  require is_worth(a, b) and is_worth(b, c)
  claim is_worth(a, c)
}

internal proof fn equals_add_alike(a: Fraction, same: Fraction, more: Fraction, total: Fraction) {
  require more.bottom > 0 and is_worth(a, same) and is_worth(added(same, more), total)
  claim is_worth(added(a, more), total)
}

internal proof fn equals_multiply_alike(
  a: Fraction,
  same_a: Fraction,
  b: Fraction,
  same_b: Fraction,
  product: Fraction,
) {
  require is_worth(a, same_a)
    and is_worth(b, same_b)
    and is_worth(multiplied(same_a, same_b), product)
  claim is_worth(multiplied(a, b), product)

  prove is_worth(multiplied(a, b), multiplied(same_a, b))
  prove is_worth(multiplied(same_a, b), multiplied(same_a, same_b))
}

internal proof fn sums_regroup(
  a: Fraction,
  b: Fraction,
  c: Fraction,
  first_two: Fraction,
  all_three: Fraction,
) {
  require a.bottom > 0 and b.bottom > 0 and c.bottom > 0
  require is_worth(added(a, b), first_two) and is_worth(added(first_two, c), all_three)
  claim is_worth(added(a, added(b, c)), all_three)
}

internal proof fn a_sum_may_replace_its_parts(
  a: Fraction,
  b: Fraction,
  c: Fraction,
  last_two: Fraction,
  all_three: Fraction,
) {
  require a.bottom > 0 and b.bottom > 0 and c.bottom > 0
  require is_worth(added(b, c), last_two) and is_worth(added(a, last_two), all_three)
  claim is_worth(added(a, added(b, c)), all_three)

  equals_add_alike(added(b, c), last_two, a, all_three)
}

internal proof fn only_zero_adds_nothing(a: Fraction, b: Fraction, c: Fraction, total: Fraction) {
  require a.bottom > 0 and b.bottom > 0 and c.bottom > 0
  require is_worth(added(a, b), total) and is_worth(added(a, added(b, c)), total)
  claim c.top == 0

  worth_is_transitive(added(added(a, b), c), total, added(a, b))
}

internal proof fn adding_keeps_order(
  low: Fraction,
  high: Fraction,
  more: Fraction,
  limit: Fraction,
) {
  require low.bottom > 0 and high.bottom > 0 and more.bottom > 0 and limit.bottom > 0
  require is_at_most(low, high) and is_at_most(added(high, more), limit)
  claim is_at_most(added(low, more), limit)
}
