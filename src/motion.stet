// Follows the motor's motion through a gearbox.
//
// Parts that are linked, directly or through others, make a train. One part of each train is its
// leader, and the speeds of the rest are given in turns for each turn of the leader.
import ./fraction { Fraction }
import ./gearbox { Gearbox, Link }

// How a part moves. A speed is in turns for each turn of the motor, and negative if it's reversed.
pub type Movement = driven(Fraction) | not_driven | locked

// Links that each drive the next, and the turns of the last gear for each turn of the first.
pub data Route { links: List<Link>, speed: Fraction }

// A loop that can't turn. Two routes lead from the part `fork` to the part `meeting`, and ask for
// different speeds. The second one ends with the link that closes the loop.
pub data Lock { fork: Size, meeting: Size, first: Route, second: Route }

pub data Motion { movements: List<Movement>, locks: List<Lock> }

// A part's place in its train. It's `depth` links from the leader, and `via` is the last of those.
data Place { leader: Size, speed: Fraction, depth: Int = 0, via: Link? = none }

pub fn solve(gearbox: Gearbox) -> Motion {
  places = find_places(gearbox)
  conflicts = gearbox.links.filter(link => not agrees(link, places))

  var is_locked = List.filled(gearbox.parts.size, false)
  for link in conflicts { is_locked[places[link.from.part].leader] = true }

  movements = places.map(place => {
    if is_locked[place.leader] {
      Movement.locked
    } else if place.leader == gearbox.motor {
      Movement.driven(place.speed)
    } else {
      Movement.not_driven
    }
  })

  Motion { movements, locks: conflicts.map(link => trace_lock(link, places)) }
}

// Whether a link's two gears can turn at the speeds that their parts have been given.
fn agrees(link: Link, places: [Place]) -> Bool {
  places[link.from.part].speed.times(link.speed_factor()) == places[link.to.part].speed
}

// Gives every part the speed that its shortest route from a leader asks for. The motor leads its
// own train. The others are followed too, since they can lock without being driven.
fn find_places(gearbox: Gearbox) -> List<Place> {
  outgoing = outgoing_links(gearbox)
  var places = List<Place?>.filled(gearbox.parts.size, none)
  follow_train(gearbox.motor, outgoing, edit places)
  for part in 0..gearbox.parts.size {
    if places[part] is none { follow_train(part, outgoing, edit places) }
  }

  places.map(place => place else panic("every part leads a train or follows one"))
}

// For each part, its links, turned so that they start from it.
fn outgoing_links(gearbox: Gearbox) -> List<List<Link>> {
  var outgoing = List.filled(gearbox.parts.size, List<Link>())
  for link in gearbox.links {
    outgoing[link.from.part].push(link)
    outgoing[link.to.part].push(link.flipped())
  }

  outgoing
}

fn follow_train(leader: Size, outgoing: [List<Link>], edit places: [Place?]) {
  places[leader] = Place { leader, speed: Fraction(1) }
  var waiting = Deque<Size>()
  waiting.push_back(leader)
  while waiting.pop_front() is some(part) {
    driver = places[part] else panic("a part is placed before it waits")
    for link in outgoing[part] {
      if places[link.to.part] is not none { continue }
      speed = driver.speed.times(link.speed_factor())
      places[link.to.part] = Place { leader, speed, depth: driver.depth + 1, via: link }
      waiting.push_back(link.to.part)
    }
  }
}

// Finds the loop that a conflicting link closes, by walking back from both of its ends until they
// meet. The links between the leader and the fork aren't at fault, so they're left out.
fn trace_lock(conflict: Link, places: [Place]) -> Lock {
  is_backward = places[conflict.from.part].depth > places[conflict.to.part].depth
  closing = if is_backward { conflict.flipped() } else { conflict }

  var first = List<Link>(), second: List<Link> = [closing]
  var first_start = closing.to.part, second_start = closing.from.part
  while first_start != second_start {
    if places[first_start].depth >= places[second_start].depth {
      first_start = step_back(places[first_start], edit first)
    } else {
      second_start = step_back(places[second_start], edit second)
    }
  }

  Lock {
    fork: first_start,
    meeting: closing.to.part,
    first: route_along(first.reversed()),
    second: route_along(second.reversed()),
  }
}

// Adds the link that drives a part to `walked`, and returns the part at its other end.
fn step_back(place: Place, edit walked: List<Link>) -> Size {
  link = place.via else panic("two parts of a train meet at its leader, if not before")
  walked.push(link)
  link.from.part
}

fn route_along(take links: List<Link>) -> Route {
  var speed = Fraction(1)
  for link in links { speed = speed.times(link.speed_factor()) }
  Route { links, speed }
}
