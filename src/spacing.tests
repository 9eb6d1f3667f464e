import ./samples { link }

fn length_of(mesh: Link, size: ToothSize) -> Fraction { Ruler(size, none).length(of_mesh(mesh)) }

test "the spacing is half the sum of the two diameters" {
  mesh = link(:mesh, (0, 12), (1, 35))
  expect length_of(mesh, :metric(Fraction(1))) == Fraction(47, 2)
  expect length_of(mesh, :metric(Fraction(4, 5))) == Fraction(94, 5)
  expect length_of(mesh, :diametral(Fraction(20))) == Fraction(47, 40)
}

test "the largest tooth counts don't overflow" {
  most = Int.max_value()
  mesh = link(:mesh, (0, most), (1, most))
  expect length_of(mesh, :metric(Fraction(1))) == Fraction(most)
  expect find_misfits([mesh, link(:mesh, (0, most), (1, most - 1))]).size == 1
}

test "only meshes between the same two lines have to agree" {
  first = link(:mesh, (0, 12), (1, 36))
  fitting = [
    first,
    link(:mesh, (0, 24), (1, 24)),
    link(:chain, (0, 10), (1, 10)),
    link(:mesh, (1, 10), (2, 10)),
  ]

  expect find_misfits(fitting).is_empty()

  second = link(:mesh, (1, 24), (0, 25))
  expect find_misfits(fitting[..] + [second]) == [Misfit { first, second }]
}

test "each mesh that doesn't fit is reported, between every two lines" {
  upper = [12, 13, 12, 14].map(teeth => link(:mesh, (0, teeth), (1, 36)))
  lower = [20, 21].map(teeth => link(:mesh, (1, teeth), (2, 10)))
  expect find_misfits([upper[0], lower[0], upper[1], upper[2], lower[1], upper[3]]) == [
    Misfit { first: upper[0], second: upper[1] },
    Misfit { first: lower[0], second: lower[1] },
    Misfit { first: upper[0], second: upper[3] },
  ]
}
