type Divisor = Int where 1 <= it <= 1000

fn fraction(top: Int, bottom: Int) -> Amount { Amount(top).scaled(1, bottom) }

expect fraction(2, 4) == fraction(1, 2)
expect fraction(0, 7) == Amount(0)
expect Amount.sum([fraction(100, 3), fraction(100, 3), fraction(100, 3)]) == Amount(100)
expect Amount.sum([]) == Amount(0)

test "arithmetic agrees with school fractions" (a: i16, b: Divisor, c: i16, d: Divisor) {
  left = fraction(a, b)
  right = fraction(c, d)
  expect left.plus(right) == fraction(a * d + c * b, b * d)
  expect left.minus(right) == fraction(a * d - c * b, b * d)
  expect left.minus(left) == Amount(0)
  expect left.compare(right) == (a * d - c * b).sign()
}

test "a sum can outgrow an Int" {
  extreme = Amount(each(Int.min_value(), Int.max_value()))
  expect extreme.plus(extreme).scaled(1, 2) == extreme
}
