type Top = Int where -1000 <= it <= 1000
type Bottom = Int where 1 <= it <= 1000

expect "{Fraction(-4, 6)}" == "-2/3"
expect "{Fraction(10, 2)}" == "5"
expect "{Fraction(0, 7)}" == "0"
expect "{Fraction(Int.min_value(), 2)}" == "-4611686018427387904"

expect Fraction.read("4/6") == Fraction(2, 3)
expect Fraction.read(each("", "/", "1/", "/2", "1/0", "1/-2", "1/2/3", "0.5", " 1")) is none

expect Fraction(5, 2).rounded().to_int() == 2
expect Fraction(7, 2).rounded().to_int() == 4
expect Fraction(-5, 3).rounded().to_int() == -2
expect Fraction(1, 3).rounded(:up).to_int() == 1

test "a fraction is in lowest terms, and its text reads back" (a: Top, b: Bottom) {
  fraction = Fraction(a, b)
  expect fraction.numerator.to_int() == a / a.gcd(b)
  expect fraction.denominator.to_int() == b / a.gcd(b)
  expect Fraction.read("{fraction}") == fraction
}

test "arithmetic follows the school rules" (a: Top, b: Bottom, c: Top, d: Bottom) {
  expect Fraction(a, b).add(Fraction(c, d)) == Fraction(a * d + c * b, b * d)
  expect Fraction(a, b).mul(Fraction(c, d)) == Fraction(a * c, b * d)
  expect Fraction(a, b).compare(Fraction(c, d)) == (a * d - c * b).sign()
  expect Fraction(a, b).sign() == a.sign()
}

test "a sum stays exact when it outgrows an Int" {
  var sum = Fraction(0)
  for n in 1..=50 { sum = sum.add(Fraction(1, n)) }
  expect "{sum}" == "13943237577224054960759/3099044504245996706400"
}

test "a fraction is in lowest terms and compares exactly, however long its parts" {
  zeros = "0".repeat(each(19, 40, 100))
  third = Fraction.read("1{zeros}/3{zeros}") else panic("it's a fraction")
  just_over = Fraction.read("1{zeros}1/3{zeros}0") else panic("it's a fraction")
  expect third == Fraction(1, 3)
  expect just_over.compare(third) == 1 and third.compare(just_over) == -1
  expect "{just_over.add(Fraction(-1, 3))}" == "1/3{zeros}0"
  expect just_over.mul(Fraction(-1)).sign() == -1
}
