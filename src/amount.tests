test "a decimal is read exactly" {
  expect Amount.read("5330")?.value == Fraction(5330)
  expect Amount.read("0.80")?.value == Fraction(4, 5)
  expect Amount.read(".5")?.value == Fraction(1, 2)
}

test "only a number above zero is read" {
  expect Amount.read(each("", ".", "0", "0.0", "-1", "+1", "1.2.3", "1e3", "1,000", " 1")) is none
}

test "a value is written exactly, and a rounded one says so" {
  expect with_unit(Fraction(100), " mm") == "100 mm"
  expect with_unit(Fraction(75, 2), " mm") == "37.5 mm"
  expect with_unit(Fraction(1, 16), " in") == "0.0625 in"
  expect with_unit(Fraction(13, 24), " in") == "13/24 in (about 0.5417)"
  expect with_unit(Fraction(299_999, 300_000), "") == "299999/300000 (about 1.0000)"
  expect with_unit(Fraction(1, 30_000), "") == "1/30000"
}

test "a decimal is rounded to the nearest, and a tie to the even one" {
  expect to_decimal(Fraction(2, 3)) == :rounded("0.6667")
  expect to_decimal(Fraction(1, 32)) == :rounded("0.0312")
  expect to_decimal(Fraction(3, 32)) == :rounded("0.0938")
  expect to_decimal(Fraction(1, 10_000)) == :exact("0.0001")
  expect to_decimal(Fraction(1, 19_999)) == :rounded("0.0001")
  expect to_decimal(Fraction(1, 20_000)) == :too_small
}

test "a tooth size with many places is shown as a fraction, and not rounded" {
  expect exact_text(Fraction(127, 100)) == "1.27"
  expect exact_text(Fraction(123_457, 100_000)) == "123457/100000"
}
