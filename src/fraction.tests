type Top = Int where -60 <= it <= 60 and it != 0
type Bottom = Int where 1 <= it <= 60

expect "{Fraction(12, 36)}" == "1/3"
expect "{Fraction(-36, 12)}" == "-3"
expect "{Fraction(-10, 4).abs()}" == "5/2"
expect "{Fraction(-10, 4).inverse()}" == "-2/5"

test "a sum is in lowest terms" (a: Bottom, b: Bottom, c: Bottom, d: Bottom) {
  sum = Fraction(a, b).plus(Fraction(c, d))
  factor = (a * d + c * b).gcd(b * d)
  expect sum.numerator.to_int() == (a * d + c * b) / factor
  expect sum.denominator.to_int() == b * d / factor
}

test "a product is in lowest terms" (a: Top, b: Bottom, c: Top, d: Bottom) {
  product = Fraction(a, b).times(Fraction(c, d))
  factor = (a * c).abs().gcd(b * d)
  expect product.numerator.to_int() == a * c / factor
  expect product.denominator.to_int() == b * d / factor
}

test "a whole multiple is in lowest terms" (a: Top, b: Bottom, count: Top) {
  expect Fraction(a, b).times_whole(count) == Fraction(a * count, b)
}

test "a fraction times its inverse is 1" (top: NonZero, bottom: Positive) {
  fraction = Fraction(top, bottom)
  expect fraction.times(fraction.inverse()) == Fraction(1)
}

test "a product stays exact beyond 64 bits" {
  var product = Fraction(1)
  for _ in 0..50 { product = product.times(Fraction(-10, 30)) }
  expect "{product}" == "1/717897987691852588770249"
}
