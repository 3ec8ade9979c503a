// Exact numbers. They're fractions of any size, so that no sum overflows, and a flow that's cut in
// three adds up to what it was.
import big { Integer }
import ./fraction {
  Fraction, added, additions_reorder, are_equal, is_at_most, is_within_one, multiplied, times,
}

// It's kept in lowest terms, so that == compares values.
pub type Amount { numerator: Integer, denominator: Integer }
  claim @denominator.value() > 0

Amount is Equal

internal spec fn Amount.value(self) -> Fraction {
  Fraction { top: @numerator.value(), bottom: @denominator.value() }
}

internal spec fn exact_sum(amounts: [Amount]) -> Fraction {
  claim result.bottom > 0

  last = amounts.last() else return Fraction { top: 0, bottom: 1 }
  added(exact_sum(amounts[..amounts.size - 1]), last.value())
}

// Whether a + b is exactly the total.
internal spec fn add_up_to(a: Amount, b: Amount, total: Amount) -> Bool {
  are_equal(added(a.value(), b.value()), total.value())
}

pub fn Amount.new(whole: Int) -> Amount {
  claim result.value() == Fraction { top: whole, bottom: 1 }

  Amount { numerator: Integer.from_int(whole), denominator: Integer.from_int(1) }
}

pub fn Amount.is_zero(self) -> Bool {
  claim result == (@value().top == 0)

  @numerator.is_zero()
}

// Whether it's greater than 1, or less than -1.
internal fn Amount.is_beyond_one(self) -> Bool {
  claim result == not is_within_one(@value())

  @numerator.magnitude.compare(@denominator.magnitude) > 0
}

internal fn Amount.at_least_zero(self) -> Amount {
  claim if @value().top < 0 { result.value().top == 0 } else { result == self }

  zero = Amount(0)
  if @compare(zero) < 0 { zero } else { self }
}

// Returns -1, 0 or 1, as this amount is less than, equal to or greater than the other.
pub fn Amount.compare(self, other: Amount) -> Int {
  claim (result == 0) == are_equal(@value(), other.value())
  claim (result <= 0) == is_at_most(@value(), other.value())

  @numerator.mul(other.denominator).compare(other.numerator.mul(@denominator))
}

pub fn Amount.negated(self) -> Amount {
  claim result.value() == Fraction { top: -@value().top, bottom: @value().bottom }

  Amount { numerator: @numerator.neg(), denominator: @denominator }
}

pub fn Amount.plus(self, other: Amount) -> Amount {
  claim add_up_to(self, other, result)

  if @is_zero() { return other }

  // Only a factor that the denominators share can cancel (Knuth, 4.5.1). Looking for it there, and
  // not in the whole product, keeps a long sum of unlike fractions fast.
  (mine, theirs, shared) = cancel(@denominator, other.denominator)
  (numerator, rest, _) = cancel(@numerator.mul(theirs).add(other.numerator.mul(mine)), shared)
  Amount { numerator, denominator: mine.mul(theirs).mul(rest) }
}

pub fn Amount.minus(self, other: Amount) -> Amount {
  claim add_up_to(other, result, self)

  @plus(other.negated())
}

pub fn Amount.sum(amounts: [Amount]) -> Amount {
  claim are_equal(result.value(), exact_sum(amounts))
  decreases amounts.size

  if amounts.size <= 1 { return amounts.first() else Amount(0) }

  // Unlike denominators make a running total longer with each amount. Adding halves keeps all but
  // a few of the sums short.
  half = amounts.size / 2
  proof sums_join(amounts[..half], amounts[half..])
  Amount.sum(amounts[..half]).plus(Amount.sum(amounts[half..]))
}

// Returns this amount times part / whole.
pub fn Amount.scaled(self, part: Int, whole: Int) -> Amount {
  require whole > 0
  spec product = Fraction { top: @value().top * part, bottom: @value().bottom * whole }
  claim are_equal(result.value(), product)

  reduced(@numerator.mul_int(part), @denominator.mul_int(whole))
}

internal fn Amount.times(self, other: Amount) -> Amount {
  claim are_equal(result.value(), multiplied(@value(), other.value()))

  reduced(@numerator.mul(other.numerator), @denominator.mul(other.denominator))
}

internal fn Amount.is_positive(self) -> Bool { @numerator.sign() > 0 }

internal fn Amount.is_negative(self) -> Bool { @numerator.negative }

// Returns the top and the bottom of this amount divided by another. They aren't reduced, since that
// takes much longer than dividing does.
internal fn Amount.ratio_to(self, other: Amount) -> (Integer, Integer) {
  claim result.0.value() == @value().top * other.value().bottom
  claim result.1.value() == other.value().top * @value().bottom

  (@numerator.mul(other.denominator), other.numerator.mul(@denominator))
}

// Like `scaled`, for a part and a whole of any size.
internal fn Amount.scaled_by_ratio(self, part: Integer, whole: Integer) -> Amount {
  proved require whole.value() > 0
  claim are_equal(result.value(), times(@value(), part.value(), whole.value()))

  reduced(part.mul(@numerator), whole.mul(@denominator))
}

internal fn reduced(top: Integer, bottom: Integer) -> Amount {
  proved require bottom.value() > 0
  claim are_equal(result.value(), Fraction { top: top.value(), bottom: bottom.value() })

  (numerator, denominator, _) = cancel(top, bottom)
  Amount { numerator, denominator }
}

// Divides two numbers by their greatest common divisor, and returns both quotients and the divisor.
fn cancel(a: Integer, b: Integer) -> (Integer, Integer, Integer) {
  proved require b.value() > 0
  claim result.0.value() * result.2.value() == a.value()
  claim result.1.value() * result.2.value() == b.value()
  claim result.1.value() > 0 and result.2.value() > 0

  divisor = a.magnitude.gcd(b.magnitude).to_integer()
  if divisor.to_int() == 1 { return (copy a, copy b, divisor) }
  (exact_quotient(a, divisor), exact_quotient(b, divisor), divisor)
}

fn exact_quotient(number: Integer, divisor: Integer) -> Integer {
  claim result.value() * divisor.value() == number.value()

  division = number.div_rem_floor(divisor) else panic("a denominator's divisor isn't zero")
  if not division.remainder.is_zero() { panic("a common divisor leaves no remainder") }
  division.quotient
}

pub fn Amount.from_decimal<D: Decimal>(number: D) -> Amount {
  reduced(Integer.from_int(number.units), power_of_ten(D.places))
}

// Returns none if the amount is too large for the type.
pub fn Amount.to_decimal<D: Decimal>(self, rounding: Round) -> D? {
  D.units(try @rounded_units(D.places, rounding).to_int())
}

// Returns the nearest float, or none if the amount is too large for one.
pub fn Amount.to_float(self) -> F64? { @numerator.divide_to_float(@denominator) }

// Writes the amount for people to read, rounded to a number of decimal places.
pub fn Amount.to_fixed(self, places: Size, rounding: Round = :half_even) -> Text {
  units = @rounded_units(places, rounding)
  var text = units.magnitude.decimal().pad_start(places + 1, '0')
  if places > 0 { text.insert(text.size - places, ".") }
  if units.negative { "-{text}" } else { text }
}

// The text is exact: "12", "-0.25", or "100/3" if no decimal will do.
pub Amount is Shown, FromText {
  fn text(self) -> Text {
    // If the decimal ends at all, it has fewer places than the denominator has bits.
    places = @denominator.magnitude.bit_length()
    if power_of_ten(places).div_rem_floor(@denominator)?.remainder.is_zero() == true {
      @to_fixed(places).without_trailing_zeros()
    } else {
      "{@numerator}/{@denominator}"
    }
  }

  fn read(text: Str) -> Amount? {
    if text.cut('/') is (top, some(bottom)) {
      read_fraction(top, bottom)
    } else {
      read_decimal(text)
    }
  }
}

fn read_fraction(top: Str, bottom: Str) -> Amount? {
  denominator = try read_integer(bottom)
  if denominator.sign() <= 0 { return none }
  reduced(try read_integer(top), denominator)
}

fn read_decimal(text: Str) -> Amount? {
  (whole, after_point) = text.cut('.')
  decimals = after_point else ""
  if not decimals.bytes.all(byte => byte.is_digit()) { return none }
  reduced(try read_integer(whole + decimals), power_of_ten(decimals.size))
}

fn read_integer(text: Str) -> Integer? { Integer.parse_decimal(text, max_digits: text.size) }

internal fn Amount.rounded_units(self, places: Size, rounding: Round) -> Integer {
  @numerator.mul(power_of_ten(places)).div_rounded(@denominator, rounding)
    else panic("a denominator isn't zero")
}

fn power_of_ten(exponent: Size) -> Integer {
  claim result.value() > 0

  Integer.from_int(10).pow(exponent)
}

internal proof fn sums_join(a: [Amount], b: [Amount]) {
  claim exact_sum(a + b) == added(exact_sum(a), exact_sum(b))

  if b.last() is some(last) {
    sums_join(a, b[..b.size - 1])
    additions_reorder(exact_sum(a), exact_sum(b[..b.size - 1]), last.value())
  }
}

internal proof fn sums_ignore_order(a: [Amount], b: [Amount]) {
  require is_permutation(a, b)
  claim exact_sum(a) == exact_sum(b)

  if a.last() is some(last) and b.find(last) is some(at) {
    sums_ignore_order(a[..a.size - 1], b.without(at))
    any_amount_may_come_last(b, at)
  }
}

proof fn any_amount_may_come_last(amounts: [Amount], at: Int) {
  require 0 <= at < amounts.size
  claim exact_sum(amounts) == added(exact_sum(amounts.without(at)), amounts[at].value())

  spec earlier = amounts[..amounts.size - 1]
  if at < earlier.size { any_amount_may_come_last(earlier, at) }
}
