import ./gearbox { Coupling }
import ./samples { gearbox_of, link }

fn speeds(parts: Size, links: [Link], motor: Size = 0) -> Text {
  words = solve(gearbox_of(parts, links, motor)).movements.map(movement => match movement {
    :driven(speed) => "{speed}"
    :not_driven => "still"
    :locked => "locked"
  })

  words.join(" ")
}

test "a mesh reverses, and a chain doesn't unless it's crossed" {
  expect speeds(2, [link(:mesh, (0, 12), (1, 36))]) == "1 -1/3"
  expect speeds(2, [link(:chain, (0, 12), (1, 36))]) == "1 1/3"
  expect speeds(2, [link(:crossed_chain, (0, 12), (1, 36))]) == "1 -1/3"
}

test "stages multiply, whichever shaft has the motor" {
  stages = [link(:mesh, (0, 12), (1, 36)), link(:mesh, (1, 14), (2, 40))]
  expect speeds(3, stages) == "1 -1/3 7/60"
  expect speeds(3, stages, motor: 2) == "60/7 -20/7 1"
}

test "a loop that agrees with itself turns" {
  expect speeds(2, [link(:mesh, (0, 12), (1, 36)), link(:mesh, (0, 10), (1, 30))]) == "1 -1/3"
}

test "a loop locks its whole train, and no other" {
  links = [
    link(:mesh, (0, 12), (1, 36)),
    link(:chain, (0, 12), (1, 36)),
    link(:mesh, (1, 10), (2, 10)),
  ]

  expect speeds(4, links) == "locked locked locked still"
  expect speeds(4, links, motor: 3) == "locked locked locked 1"
}

test "ratios that differ by less than a float can tell still lock" {
  n = 1_000_000_000_000
  links = [link(:mesh, (0, n), (1, n + 1)), link(:mesh, (0, n + 1), (1, n + 2))]
  expect speeds(2, links) == "locked locked"
}

test "a lock names the gears of its loop, and not those that lead to it" {
  lead_in = link(:mesh, (0, 10), (1, 50))
  ring = [link(:mesh, (1, 12), (2, 24)), link(:mesh, (2, 20), (3, 20)), link(:mesh, (3, 8), (1, 4))]
  expect solve(gearbox_of(4, [lead_in, ring[0], ring[1], ring[2]])).locks == [
    Lock {
      fork: 1,
      meeting: 3,
      first: DrivePath { links: [ring[2].flipped()], speed: Fraction(-1, 2) },
      second: DrivePath { links: [ring[0], ring[1]], speed: Fraction(1, 2) },
    },
  ]
}

test "each locked train has its own report, whichever has the motor" {
  links = [
    link(:mesh, (0, 12), (1, 36)),
    link(:chain, (2, 10), (3, 10)),
    link(:mesh, (0, 24), (1, 24)),
    link(:crossed_chain, (2, 10), (3, 10)),
  ]

  locks = solve(gearbox_of(5, links, motor: each(0, 2, 4))).locks
  expect locks.map(lock => (lock.fork, lock.meeting)) == [(0, 1), (2, 3)]
}

// Few parts and few sizes, so that loops are common and some of them agree.
const part_count = 5
type SmallPart = Size where it < part_count
type SmallTeeth = Int where 1 <= it <= 3
type SmallLink { coupling: Coupling, from: (SmallPart, SmallTeeth), to: (SmallPart, SmallTeeth) }

fn links_of(drawn: [SmallLink]) -> List<Link> {
  drawn.first_items(9).map(
    each_link => link(
      each_link.coupling,
      (each_link.from.0, each_link.from.1),
      (each_link.to.0, each_link.to.1),
    )
  )
}

// The model gives `start` a speed that every path can divide, and passes it on until nothing
// changes. It returns each part's speed, or none if some part is asked for two.
fn model_speeds(links: [Link], start: Size) -> List<Int>? {
  var turns = List.filled(part_count, 0)
  turns[start] = 6.pow(part_count)
  for _ in 0..=part_count {
    for joined in links {
      sign = if joined.coupling == :chain { 1 } else { -1 }
      for (driver, follower) in [(joined.from, joined.to), (joined.to, joined.from)] {
        if turns[driver.part] == 0 { continue }
        asked = sign * turns[driver.part] * driver.teeth / follower.teeth
        if turns[follower.part] != 0 and turns[follower.part] != asked { return none }
        turns[follower.part] = asked
      }
    }
  }

  turns
}

test "movements match a simple model" (drawn: List<SmallLink>, motor: SmallPart) {
  links = links_of(drawn)
  for part, movement in solve(gearbox_of(part_count, links, motor)).movements {
    turns = model_speeds(links, part) else {
      expect movement == :locked
      continue
    }

    if turns[motor] == 0 {
      expect movement == :not_driven
    } else {
      expect movement == :driven(Fraction(turns[part] * turns[motor].sign(), turns[motor].abs()))
    }
  }
}

test "each lock is a real loop that can't turn" (drawn: List<SmallLink>, motor: SmallPart) {
  links = links_of(drawn)
  for lock in solve(gearbox_of(part_count, links, motor)).locks {
    expect lock.first.speed != lock.second.speed
    expect model_speeds(lock.first.links + lock.second.links, lock.fork) is none

    var passed = List<Size>()
    for path in [lock.first, lock.second] {
      var at = lock.fork
      for step in path.links {
        expect step.from.part == at and (links.has(step) or links.has(step.flipped()))
        at = step.to.part
        expect at == lock.meeting or not passed.has(at)
        passed.push(at)
      }

      expect at == lock.meeting
    }
  }
}

test "taking out each loop's last link frees everything" (
  drawn: List<SmallLink>,
  motor: SmallPart,
) {
  var links = links_of(drawn)
  for lock in solve(gearbox_of(part_count, links, motor)).locks {
    closing = lock.second.links.last() else panic("a loop has a link")
    links.retain(other => other != closing and other != closing.flipped())
  }

  for part in 0..part_count { expect model_speeds(links, part) is not none }
}
