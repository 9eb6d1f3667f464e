import ./fraction { Fraction }
import ./samples { link }

fn rooms(links: [Link], start: Int, reach: i128 = i128.max_value()) -> List<(Int, i128)> {
  ruler = Ruler(:metric(Fraction(1)), none)
  found = Routes(links).rooms_from(start, Distance { half_modules: reach }, ruler)
  found.map((line, room) => (line, room.half_modules)).sorted()
}

test "the room is the smallest sum of spacings along any route, up or down" {
  links = [
    link(:mesh, (0, 170), (2, 10)),
    link(:mesh, (0, 10), (3, 10)),
    link(:mesh, (2, 10), (3, 11)),
    link(:mesh, (1, 5), (2, 5)),
  ]

  expect rooms(links, 0) == [(0, 0), (1, 51), (2, 41), (3, 20)]
  expect rooms(links, 1) == [(0, 51), (1, 0), (2, 10), (3, 31)]
  expect rooms(links, 0, 51) == [(0, 0), (2, 41), (3, 20)]
}

test "each mesh of a route has the slack, so that fewer meshes may be the shorter way" {
  links = [
    link(:mesh, (0, 10), (1, 10)),
    link(:mesh, (1, 10), (2, 10)),
    link(:mesh, (0, 31), (2, 10)),
  ]
  (slack, expected) = each((Fraction(2, 5), Fraction(104, 5)), (Fraction(3, 5), Fraction(211, 10)))
  ruler = Ruler(:metric(Fraction(1)), none, slack)
  found = Routes(links).rooms_from(0, Distance { half_modules: 100 }, ruler)
  expect ruler.length(found[2]) == expected
}

test "of several meshes between two lines, a route takes the tightest" {
  links = [30, 10, 20].map(teeth => link(:mesh, (0, teeth), (1, 10)))
  expect rooms(links, 1) == [(0, 20), (1, 0)]
}

test "a chain sets no distance" {
  expect rooms([link(each(:chain, :crossed_chain), (0, 10), (1, 10))], 0) == [(0, 0)]
}

test "a route of the largest gears doesn't overflow" {
  most = Int.max_value()
  links = [link(:mesh, (0, most), (1, most)), link(:mesh, (1, most), (2, most))]
  expect rooms(links, 0).last() == (2, i128(most) * 4)
}
