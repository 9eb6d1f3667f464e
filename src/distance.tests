fn with_shaft(half_modules: i128) -> Distance { Distance { half_modules, has_shaft: true } }

test "a length is so many half modules, and half of any shaft" {
  metric = Ruler(:metric(Fraction(4, 5)), Fraction(5))
  expect metric.length(Distance { half_modules: 47 }) == Fraction(94, 5)
  expect metric.length(with_shaft(47)) == Fraction(213, 10)
  expect Ruler(:diametral(Fraction(24)), Fraction(1, 4)).length(with_shaft(14)) == Fraction(5, 12)
  expect Ruler(:metric(Fraction(1)), none).length(with_shaft(86)) == Fraction(43)
}

test "a shaft's radius is compared exactly" {
  // At 20 DP, the radius of a 0.6 in shaft is 12 half modules.
  extra = each(-1, 0, 1)
  ruler = Ruler(:diametral(Fraction(20)), Fraction(600_000_000_000_000 + extra, 10.pow(15)))
  expect ruler.is_longer(with_shaft(52), Distance { half_modules: 64 }) == (extra > 0)
  expect ruler.is_longer(Distance { half_modules: 64 }, with_shaft(52)) == (extra < 0)
}
