// A lemma about fractions, for the claims in other files.

part of fraction

// Fractions that stand for equal ratios are equal.
pub proof fn equal_ratios(x: Fraction, a: Int, b: Int, y: Fraction, c: Int, d: Int) {
  require b > 0, d > 0, x.is_ratio(a, b), y.is_ratio(c, d), a * d == c * b

  claim x.is_ratio(y.numerator.value(), y.denominator.value())
}
