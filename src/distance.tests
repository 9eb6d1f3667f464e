fn with_shaft(half_modules: i128) -> Distance { Distance { half_modules, has_shaft: true } }

test "a length is so many half modules, and half of any shaft" {
  metric = Ruler(:metric(Fraction(4, 5)), Fraction(5))
  expect metric.length(Distance { half_modules: 47 }) == Fraction(94, 5)
  expect metric.length(with_shaft(47)) == Fraction(213, 10)
  expect Ruler(:diametral(Fraction(24)), Fraction(1, 4)).length(with_shaft(14)) == Fraction(5, 12)
  expect Ruler(:metric(Fraction(1)), none).length(with_shaft(86)) == Fraction(43)
}

test "a shaft's radius is compared exactly" {
  // At 20 DP, the radius of a 0.6 in shaft is 12 half modules.
  extra = each(-1, 0, 1)
  ruler = Ruler(:diametral(Fraction(20)), Fraction(600_000_000_000_000 + extra, 10.pow(15)))
  expect ruler.is_longer(with_shaft(52), Distance { half_modules: 64 }) == (extra > 0)
  expect ruler.is_longer(Distance { half_modules: 64 }, with_shaft(52)) == (extra < 0)
}

test "a shaft with no diameter is thicker than nothing, and thinner than any length" {
  ruler = Ruler(:metric(Fraction(1)), none, Fraction(1, 10.pow(18)))
  tip = Distance { half_modules: 62 }
  expect ruler.is_longer(with_shaft(62), tip) and not ruler.is_longer(tip, with_shaft(62))
  expect not ruler.is_longer(with_shaft(62), with_shaft(62))
  expect ruler.is_longer(Distance { ..tip, slacks: 1 }, with_shaft(62))
}

test "a length has the slack once for each mesh, whatever the tooth size" {
  two_meshes = Distance { half_modules: 74, slacks: 2 }
  expect Ruler(:metric(Fraction(1)), none).length(two_meshes) == Fraction(37)
  expect Ruler(:metric(Fraction(2)), none, Fraction(1, 5)).length(two_meshes) == Fraction(372, 5)

  inches = Ruler(:diametral(Fraction(24)), Fraction(1, 4), Fraction(3, 1000))
  expect inches.length(two_meshes) == Fraction(4643, 3000)
  expect inches.length(with_shaft(14)) == Fraction(5, 12)
}

test "slack is compared exactly" {
  // At 20 DP, two slacks of 0.0125 in are one half module.
  extra = each(-1, 0, 1)
  ruler = Ruler(:diametral(Fraction(20)), none, Fraction(12_500_000_000_000 + extra, 10.pow(15)))
  three_meshes = Distance { half_modules: 63, slacks: 3 }
  one_mesh = Distance { half_modules: 64, slacks: 1 }
  expect ruler.is_longer(three_meshes, one_mesh) == (extra > 0)
  expect ruler.is_longer(one_mesh, three_meshes) == (extra < 0)
}
