// Exact fractions of any size. A group whose size varies from 1 to 43 already needs a denominator
// that doesn't fit in an Int.

part proofs/fraction

import big { Integer, is_rounded_quotient }
import system

// Always in lowest terms, so `==` compares values.
pub type Fraction { pub readonly numerator: Integer, pub readonly denominator: Integer }
  claim @denominator.value() > 0

pub Fraction is Equal

// Returns numerator/denominator, as in `Fraction(-2, 3)` or `Fraction(5)`.
pub fn Fraction.new(numerator: Int, denominator: Int = 1) -> Fraction {
  require denominator > 0

  claim result.is_ratio(numerator, denominator)

  ratio(Integer.from_int(numerator), Integer.from_int(denominator))
}

// Returns numerator/denominator in lowest terms.
pub fn ratio(numerator: Integer, denominator: Integer) -> Fraction {
  proved require denominator.value() > 0

  claim result.is_ratio(numerator.value(), denominator.value())
  claim denominator.value() % result.denominator.value() == 0
  claim result.in_parts(denominator.value()) == numerator.value()

  common = numerator.magnitude.gcd(denominator.magnitude).to_integer()
  above = divide_exactly(numerator, common)
  below = divide_exactly(denominator, common)
  Fraction { numerator: above, denominator: below }
}

// Divides by a number that's known to leave no remainder.
pub fn divide_exactly(dividend: Integer, divisor: Integer) -> Integer {
  claim divisor.value() != 0 and result.value() * divisor.value() == dividend.value()

  division = dividend.div_rem_floor(divisor) else panic("the divisor is never zero")
  if not division.remainder.is_zero() { panic("the division leaves no remainder") }
  division.quotient
}

pub fn Fraction.add(self, other: Fraction) -> Fraction {
  claim result.is_ratio(
    @numerator.value() * other.denominator.value() + other.numerator.value() * @denominator.value(),
    @denominator.value() * other.denominator.value(),
  )

  ratio(
    @numerator.mul(other.denominator).add(other.numerator.mul(@denominator)),
    @denominator.mul(other.denominator),
  )
}

pub fn Fraction.mul(self, other: Fraction) -> Fraction {
  claim result.is_ratio(
    @numerator.value() * other.numerator.value(),
    @denominator.value() * other.denominator.value(),
  )

  ratio(@numerator.mul(other.numerator), @denominator.mul(other.denominator))
}

// Returns -1, 0 or 1, as this fraction is less than, equal to or greater than the other.
pub fn Fraction.compare(self, other: Fraction) -> Int {
  claim (result == 0) == @is_ratio(other.numerator.value(), other.denominator.value())
  claim -1 <= result <= 1
  claim (result < 0)
    == (@numerator.value() * other.denominator.value()
      < other.numerator.value() * @denominator.value())

  @numerator.mul(other.denominator).compare(other.numerator.mul(@denominator))
}

// Returns -1, 0 or 1, as this fraction is negative, zero or positive.
pub fn Fraction.sign(self) -> Int {
  claim result == @numerator.value().clamp(-1, 1)

  @numerator.sign()
}

// Returns a whole number, such as the cents to hand over.
pub fn Fraction.rounded(self, rounding: Round = :half_even) -> Integer {
  claim is_rounded_quotient(result.value(), @numerator.value(), @denominator.value(), rounding)

  @numerator.div_rounded(@denominator, rounding) else panic("a denominator is never zero")
}

// The text is like "-2/3", or "5" for a whole number.
pub Fraction is Shown, FromText {
  misfit = "must be a fraction, such as 2/3"

  fn text(self) -> Text {
    if @denominator.to_int() == 1 { "{@numerator}" } else { "{@numerator}/{@denominator}" }
  }

  // There's no limit on the digits, since whatever was written has to read back.
  fn read(text: Str) -> Fraction? {
    (above, below) = text.cut('/')
    numerator = try Integer.parse_decimal(above, system.no_limit)
    denominator = try Integer.parse_decimal(below else "1", system.no_limit)
    if denominator.sign() > 0 { ratio(numerator, denominator) } else { none }
  }
}

// This fraction times `scale`, for a scale that's a multiple of its denominator.
pub spec fn Fraction.in_parts(self, scale: Int) -> Int {
  scale / @denominator.value() * @numerator.value()
}

// Whether this fraction has the same value as numerator/denominator.
pub spec fn Fraction.is_ratio(self, numerator: Int, denominator: Int) -> Bool {
  @numerator.value() * denominator == numerator * @denominator.value()
}
