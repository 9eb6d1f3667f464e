import ./samples { gearbox_of, link }

fn speeds(part_count: Size, links: [Link], motor: Size = 0) -> Text {
  words = solve(gearbox_of(part_count, links, motor)).movements.map(movement => match movement {
    :driven(speed) => "{speed}"
    :not_driven => "still"
    :locked => "locked"
  })

  words.join(" ")
}

test "a mesh reverses, and a chain doesn't" {
  expect speeds(2, [link(:mesh, (0, 12), (1, 36))]) == "1 -1/3"
  expect speeds(2, [link(:chain, (0, 12), (1, 36))]) == "1 1/3"
}

test "stages multiply, whichever shaft has the motor" {
  stages = [link(:mesh, (0, 12), (1, 36)), link(:mesh, (1, 14), (2, 40))]
  expect speeds(3, stages) == "1 -1/3 7/60"
  expect speeds(3, stages, motor: 2) == "60/7 -20/7 1"
}

test "a loop that agrees with itself turns" {
  expect speeds(2, [link(:mesh, (0, 12), (1, 36)), link(:mesh, (0, 10), (1, 30))]) == "1 -1/3"
}

test "a loop locks its whole train, and no other" {
  links = [
    link(:mesh, (0, 12), (1, 36)),
    link(:chain, (0, 12), (1, 36)),
    link(:mesh, (1, 10), (2, 10)),
  ]

  expect speeds(4, links) == "locked locked locked still"
  expect speeds(4, links, motor: 3) == "locked locked locked 1"
}

test "ratios that differ by less than a float can tell still lock" {
  n = 1_000_000_000_000
  links = [link(:mesh, (0, n), (1, n + 1)), link(:mesh, (0, n + 1), (1, n + 2))]
  expect speeds(2, links) == "locked locked"
}
