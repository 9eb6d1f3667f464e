// Follows the motor's motion through a gearbox.
//
// Parts that are linked, directly or through others, make a train. One part of each train is its
// leader, and the speeds of the rest are given in turns for each turn of the leader.
import ./fraction { Fraction }
import ./gearbox { Gearbox, Link }

// How a part moves. A speed is in turns for each turn of the motor, and negative if it's reversed.
pub type Movement = driven(Fraction) | not_driven | locked

pub data Motion { movements: List<Movement> }

// A part's place in its train.
data Place { leader: Size, speed: Fraction }

pub fn solve(gearbox: Gearbox) -> Motion {
  places = find_places(gearbox)
  conflicts = gearbox.links.filter(link => not agrees(link, places))

  var is_locked = List.filled(gearbox.parts.size, false)
  for link in conflicts { is_locked[places[link.from.part].leader] = true }

  movements = places.map(place => {
    if is_locked[place.leader] {
      Movement.locked
    } else if place.leader == gearbox.motor {
      Movement.driven(place.speed)
    } else {
      Movement.not_driven
    }
  })

  Motion { movements }
}

// Whether a link's two gears can turn at the speeds that their parts have been given.
fn agrees(link: Link, places: [Place]) -> Bool {
  places[link.from.part].speed.times(link.speed_factor()) == places[link.to.part].speed
}

// Gives every part the speed that its shortest route from a leader asks for. The motor leads its
// own train. The others are followed too, since they can lock without being driven.
fn find_places(gearbox: Gearbox) -> List<Place> {
  outgoing = outgoing_links(gearbox)
  var places = List<Place?>.filled(gearbox.parts.size, none)
  follow_train(gearbox.motor, outgoing, edit places)
  for part in 0..gearbox.parts.size {
    if places[part] is none { follow_train(part, outgoing, edit places) }
  }

  places.map(place => place else panic("every part leads a train or follows one"))
}

// For each part, its links, turned so that they start from it.
fn outgoing_links(gearbox: Gearbox) -> List<List<Link>> {
  var outgoing = List.filled(gearbox.parts.size, List<Link>())
  for link in gearbox.links {
    outgoing[link.from.part].push(link)
    outgoing[link.to.part].push(link.flipped())
  }

  outgoing
}

fn follow_train(leader: Size, outgoing: [List<Link>], edit places: [Place?]) {
  places[leader] = Place { leader, speed: Fraction(1) }
  var waiting = Deque<Size>()
  waiting.push_back(leader)
  while waiting.pop_front() is some(part) {
    driver = places[part] else panic("a part is placed before it waits")
    for link in outgoing[part] {
      if places[link.to.part] is not none { continue }
      places[link.to.part] = Place { leader, speed: driver.speed.times(link.speed_factor()) }
      waiting.push_back(link.to.part)
    }
  }
}
