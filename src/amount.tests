type Divisor = Int where 1 <= it <= 1000

fn fraction(top: Int, bottom: Int) -> Amount { Amount(top).scaled(1, bottom) }

expect fraction(2, 4) == fraction(1, 2)
expect fraction(0, 7) == Amount(0)
expect Amount.sum([fraction(100, 3), fraction(100, 3), fraction(100, 3)]) == Amount(100)
expect Amount.sum([]) == Amount(0)

test "arithmetic agrees with school fractions" (a: i16, b: Divisor, c: i16, d: Divisor) {
  left = fraction(a, b)
  right = fraction(c, d)
  expect left.plus(right) == fraction(a * d + c * b, b * d)
  expect left.minus(right) == fraction(a * d - c * b, b * d)
  expect left.minus(left) == Amount(0)
  expect left.compare(right) == (a * d - c * b).sign()
}

test "a sum can outgrow an Int" {
  extreme = Amount(each(Int.min_value(), Int.max_value()))
  expect extreme.plus(extreme).scaled(1, 2) == extreme
}

expect "{Amount(0)} {Amount(1200)} {fraction(-1, 4)} {fraction(100, 3)}" == "0 1200 -0.25 100/3"
expect "{fraction(1, 1024)}" == "0.0009765625"
expect Amount.read("12.50") == fraction(25, 2)
expect Amount.read("-.5") == fraction(-1, 2)
expect Amount.read("+4/6") == fraction(2, 3)

test "an amount's text reads back exactly" (top: Int, bottom: Divisor) {
  expect Amount.read("{fraction(top, bottom)}") == fraction(top, bottom)
}

test "what isn't a number is refused" {
  text = each("", ".", "-", "1/0", "1/-2", "1/2/3", "1.5/2", ".-5", "1.2.3", "1,000", " 1", "1e3")
  expect Amount.read(text) is none
}

expect fraction(200, 3).to_fixed(2) == "66.67"
expect fraction(200, 3).to_fixed(2, :down) == "66.66"
expect fraction(5, 2).to_fixed(0) == "2"
expect fraction(-1, 20).to_fixed(2) == "-0.05"
expect fraction(-1, 1000).to_fixed(2) == "0.00"
expect fraction(1, 4).to_float() == 0.25

type Usd = Decimal(2)

expect fraction(200, 3).to_decimal<Usd>(:half_up) == Usd.units(6667)
expect Amount(Int.max_value()).to_decimal<Usd>(:half_up) is none

test "money converts exactly, both ways" (price: Usd, rounding: Round) {
  expect Amount.from_decimal(price) == fraction(price.units, 100)
  expect Amount.from_decimal(price).to_decimal<Usd>(rounding) == price
}
