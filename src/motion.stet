// Follows the motor's motion through a gearbox.
//
// Parts that are linked, directly or through others, make a train. One part of each train is its
// leader, and the speeds of the rest are given in turns for each turn of the leader.
part proofs/motion

import ./fraction { Fraction }
import ./gearbox { Gearbox, Link }

// How a part moves. A speed is in turns for each turn of the motor, and negative if it's reversed.
pub type Movement = driven(Fraction) | not_driven | locked

// Links that each drive the next, and the turns of the last gear for each turn of the first.
pub data DrivePath { links: List<Link>, speed: Fraction }

// A loop that can't turn. Two paths lead from the part `fork` to the part `meeting`, and ask for
// different speeds. The second one ends with the link that closes the loop.
pub data Lock { fork: Size, meeting: Size, first: DrivePath, second: DrivePath }

pub data Motion { movements: List<Movement>, locks: List<Lock> }

// A part's place in its train. It's `depth` links from the leader, and `via` is the last of those.
data Place { leader: Size, speed: Fraction, depth: Int = 0, via: Link? = none }

// How far someone tries to turn each part, in any one unit of angle.
spec data Attempt { turns: List<Int> }

// The law of gears: as many teeth pass on one side of a link as on the other, and only an uncrossed
// chain keeps the direction. It's written apart from `Link.speed_factor`, so as to check that.
spec fn obeys(link: Link, from_turns: Int, to_turns: Int) -> Bool {
  to_turns * link.to.teeth == direction_sign(link) * from_turns * link.from.teeth
}

spec fn direction_sign(link: Link) -> Int {
  if link.coupling == :chain { 1 } else { -1 }
}

// The same law for fractions, which are put over a common denominator.
pub spec fn speeds_obey(link: Link, from: Fraction, to: Fraction) -> Bool {
  obeys(link, from.top() * to.bottom(), to.top() * from.bottom())
}

spec fn is_possible(gearbox: Gearbox, attempt: Attempt) -> Bool {
  attempt.turns.size == gearbox.parts.size and every link in gearbox.links {
    obeys(link, attempt.turns[link.from.part], attempt.turns[link.to.part])
  }
}

// A speed for each part. Since they're fractions, none is zero.
spec data Speeds { of_part: List<Fraction> }

spec fn all_turn(gearbox: Gearbox, movements: [Movement], speeds: Speeds) -> Bool {
  movements.size == gearbox.parts.size
    and speeds.of_part.size == gearbox.parts.size
    and every link in gearbox.links {
      movements[link.from.part] is :locked
        or speeds_obey(link, speeds.of_part[link.from.part], speeds.of_part[link.to.part])
    }
}

// Parts that no link joins to any other part: a train, or several whole trains.
spec data Group { has: List<Bool> }

spec fn is_apart(gearbox: Gearbox, group: Group) -> Bool {
  group.has.size == gearbox.parts.size
    and every link in gearbox.links { group.has[link.from.part] == group.has[link.to.part] }
}

// A link that the gearbox has, either way round.
spec fn is_link_of(gearbox: Gearbox, link: Link) -> Bool {
  link.from.part < gearbox.parts.size
    and link.to.part < gearbox.parts.size
    and (gearbox.links.has(link) or gearbox.links.has(link.flipped()))
}

// The links are in the gearbox, and lead one after another from `start` to `end`.
spec fn is_path(gearbox: Gearbox, links: [Link], start: Int, end: Int) -> Bool {
  if links.is_empty() { return start == end }
  links[0].from.part == start
    and links[links.size - 1].to.part == end
    and (every link in links { is_link_of(gearbox, link) })
    and every at in 1..links.size { links[at - 1].to.part == links[at].from.part }
}

// The product of the driving gears' tooth counts, with its sign changed by each link that reverses.
spec fn driving_teeth(links: [Link]) -> Int {
  last = links.last() else return 1
  driving_teeth(links[..links.size - 1]) * direction_sign(last) * last.from.teeth
}

spec fn driven_teeth(links: [Link]) -> Int {
  claim result > 0

  last = links.last() else return 1
  driven_teeth(links[..links.size - 1]) * last.to.teeth
}

spec fn is_drive_path(gearbox: Gearbox, path: DrivePath, start: Int, end: Int) -> Bool {
  is_path(gearbox, path.links, start, end)
    and path.speed.equals(driving_teeth(path.links), driven_teeth(path.links))
}

// Going out by one path and back by the other passes no part twice, so every link is in the loop.
spec fn is_one_loop(first: [Link], second: [Link]) -> Bool {
  (every a in 0..first.size {
    every b in 0..a { first[a].from.part != first[b].from.part }
  })
    and (every a in 0..second.size {
      every b in 0..a { second[a].to.part != second[b].to.part }
    })
    and every out in first {
      every back in second { out.from.part != back.to.part }
    }
}

spec fn is_real_lock(gearbox: Gearbox, lock: Lock) -> Bool {
  is_drive_path(gearbox, lock.first, lock.fork, lock.meeting)
    and is_drive_path(gearbox, lock.second, lock.fork, lock.meeting)
    and is_one_loop(lock.first.links, lock.second.links)
    and not lock.first.speed.equals(lock.second.speed.top(), lock.second.speed.bottom())
}

spec fn closes(lock: Lock, link: Link) -> Bool {
  lock.second.links.last() is some(last) and (last == link or last == link.flipped())
}

spec fn turns_once_opened(gearbox: Gearbox, locks: [Lock], speeds: Speeds) -> Bool {
  speeds.of_part.size == gearbox.parts.size and every link in gearbox.links {
    speeds_obey(link, speeds.of_part[link.from.part], speeds.of_part[link.to.part])
      or any lock in locks { closes(lock, link) }
  }
}

pub fn solve(gearbox: Gearbox) -> Motion {
  claim result.movements.size == gearbox.parts.size
  claim match result.movements[gearbox.motor] {
    :driven(speed) => speed.equals(1, 1)
    :not_driven => false
    :locked => true
  }

  // No lock is missed: the speeds satisfy every link, and linked parts share their fate.
  claim every link in gearbox.links {
    match (result.movements[link.from.part], result.movements[link.to.part]) {
      (:driven(from), :driven(to)) => speeds_obey(link, from, to)
      (:not_driven, :not_driven) | (:locked, :locked) => true
      else => false
    }
  }

  // That goes for trains without the motor too: all that isn't locked can turn at once.
  claim any speeds: Speeds { all_turn(gearbox, result.movements, speeds) }

  // Nothing is made up: whatever is tried, a driven part turns at just that speed, and a locked
  // part doesn't turn at all.
  claim every attempt: Attempt {
    if is_possible(gearbox, attempt) {
      every part, movement in result.movements {
        match movement {
          :driven(speed) => speed.equals(attempt.turns[part], attempt.turns[gearbox.motor])
          :not_driven => true
          :locked => attempt.turns[part] == 0
        }
      }
    }
  }

  claim result.locks.is_empty() == not result.movements.has(:locked)

  // Each report is of a loop in the gearbox, whose tooth counts give two different speeds.
  claim every lock in result.locks { is_real_lock(gearbox, lock) }

  // Each locked train gets a report of its own, and no other train gets one.
  claim every group: Group {
    if is_apart(gearbox, group) {
      every part, movement in result.movements {
        if group.has[part] and movement is :locked {
          any lock in result.locks { lock.meeting < group.has.size and group.has[lock.meeting] }
        }
      }
    }
  }

  claim every lock in result.locks { result.movements.get(lock.meeting) is some(:locked) }

  // No fault is left out: without the last link of each reported loop, everything can turn.
  claim any speeds: Speeds { turns_once_opened(gearbox, result.locks, speeds) }

  places = find_places(gearbox)
  conflicts = gearbox.links.filter(link => not agrees(link, places))
  prove every link in conflicts { is_stuck(gearbox, places[link.from.part].leader) } by {
    conflict_stops_leader(gearbox, link, places[link.from.part], places[link.to.part])
  }

  is_locked = locked_leaders(conflicts, places)
  prove every part, place in places {
    if is_locked[place.leader] { is_stuck(gearbox, part) }
  } by {
    stuck_with_leader(gearbox, part, place)
  }

  movements = places.map(place => {
    if is_locked[place.leader] {
      Movement.locked
    } else if place.leader == gearbox.motor {
      Movement.driven(place.speed)
    } else {
      Movement.not_driven
    }
  })

  locks = conflicts.map(link => trace_lock(gearbox, link, places))
  spec speeds = Speeds { of_part: places.map(place => place.speed) }
  prove all_turn(gearbox, movements, speeds)
  prove turns_once_opened(gearbox, locks, speeds)
  prove every group: Group {
    if is_apart(gearbox, group) {
      every part, place in places { group.has[part] == group.has[place.leader] }
    }
  } by {
    groups_keep_trains(gearbox, places, group)
  }

  Motion { movements, locks }
}

// For each part, whether it leads a train that has a conflict.
fn locked_leaders(conflicts: [Link], places: [Place]) -> List<Bool> {
  claim result.size == places.size
  claim every leader, is_locked in result {
    is_locked == conflicts.any(link => places[link.from.part].leader == leader)
  }

  var is_locked = List.filled(places.size, false)
  for link in conflicts { is_locked[places[link.from.part].leader] = true }
  is_locked
}

// Whether a link's two gears can turn at the speeds that their parts have been given.
fn agrees(link: Link, places: [Place]) -> Bool {
  claim result == speeds_obey(link, places[link.from.part].speed, places[link.to.part].speed)

  driver = places[link.from.part].speed
  follower = places[link.to.part].speed
  asked = pass_on(link, driver)
  proof only_one_speed_obeys(link, driver, asked, follower)
  asked.is_same(follower)
}

// The speed that a link gives its second gear, when the first has this one.
fn pass_on(link: Link, speed: Fraction) -> Fraction {
  claim speeds_obey(link, speed, result)

  speed.times(link.speed_factor())
}

// Gives every part the speed that its shortest path from a leader asks for. The motor leads its
// own train. The others are followed too, since they can lock without being driven.
fn find_places(gearbox: Gearbox) -> List<Place> {
  claim result.size == gearbox.parts.size
  claim result[gearbox.motor].leader == gearbox.motor and result[gearbox.motor].speed.equals(1, 1)
  claim every part, place in result { is_forced(gearbox, part, place) }
  claim every link in gearbox.links { result[link.from.part].leader == result[link.to.part].leader }
  claim are_traced(gearbox, result)

  outgoing = outgoing_links(gearbox)
  var places = List<Place?>.filled(gearbox.parts.size, none)
  follow_train(gearbox, gearbox.motor, outgoing, edit places)
  spec motor_place = places[gearbox.motor]
  for part in 0..gearbox.parts.size {
    invariant places[gearbox.motor] == motor_place

    if places[part] is none { follow_train(gearbox, part, outgoing, edit places) }
  }

  places.map(place => place else panic("every part leads a train or follows one"))
}

// For each part, its links, turned so that they start from it.
fn outgoing_links(gearbox: Gearbox) -> List<List<Link>> {
  claim are_outgoing(gearbox, result)

  var outgoing = List.filled(gearbox.parts.size, List<Link>())
  for at, link in gearbox.links {
    invariant start_from_their_parts(gearbox, outgoing)
    invariant every done in gearbox.links[..at] { is_listed(done, outgoing) }

    outgoing[link.from.part].push(link)
    outgoing[link.to.part].push(link.flipped())
  }

  outgoing
}

// Places every part of a leader's train, nearest first.
fn follow_train(gearbox: Gearbox, leader: Size, outgoing: [List<Link>], edit places: [Place?]) {
  proved require are_outgoing(gearbox, outgoing)
  proved require are_forced(gearbox, places), are_whole_trains(gearbox, places)
  proved require leader < places.size, places[leader] is none
  proved require are_traced_so_far(gearbox, places)
  claim are_traced_so_far(gearbox, places)
  claim are_forced(gearbox, places), are_whole_trains(gearbox, places)
  claim keeps_places(old places, places)
  claim places[leader] is some(place) and place.leader == leader and place.speed.equals(1, 1)

  places[leader] = Place { leader, speed: Fraction(1) }

  var train: List<Size> = [leader], done = 0
  while done < train.size {
    // `train` has just the parts that this call has placed, and those that are done have had all
    // their neighbors placed. So once all are done, no link leaves the train.
    invariant has_grown(old places, places, train, leader)
    invariant every part in train[..done] { has_placed(outgoing[part], places) }

    part = train[done]
    driver = places[part] else panic("a part is placed before it joins a train")
    train.append(drive_neighbors(gearbox, driver, outgoing[part], edit places))
    done += 1
  }

  proof train_is_whole(gearbox, outgoing, old places, places, train, leader)
}

// Places the parts that a part's links reach for the first time, and returns them.
fn drive_neighbors(
  gearbox: Gearbox,
  driver: Place,
  links: [Link],
  edit places: [Place?],
) -> List<Size> {
  proved require are_forced(gearbox, places), are_traced_so_far(gearbox, places)
  proved require every link in links {
    is_link_of(gearbox, link) and places[link.from.part] == driver
  }

  claim are_forced(gearbox, places), are_traced_so_far(gearbox, places), has_placed(links, places)
  claim has_grown(old places, places, result, driver.leader)

  var reached = List<Size>()
  for link in links {
    if places[link.to.part] is not none { continue }
    speed = pass_on(link, driver.speed)
    place = Place { leader: driver.leader, speed, depth: driver.depth + 1, via: link }
    proof follower_is_forced(gearbox, link, driver, place)
    places[link.to.part] = place
    reached.push(link.to.part)
  }

  reached
}

// Finds the loop that a conflicting link closes, by walking back from both of its ends until they
// meet. The links between the leader and the fork aren't at fault, so they're left out.
fn trace_lock(gearbox: Gearbox, conflict: Link, places: [Place]) -> Lock {
  proved require are_traced(gearbox, places), is_link_of(gearbox, conflict)
  proved require not places_agree(conflict, places)
  claim is_real_lock(gearbox, result), closes(result, conflict)
  claim result.meeting == conflict.from.part or result.meeting == conflict.to.part

  is_backward = places[conflict.from.part].depth > places[conflict.to.part].depth
  closing = if is_backward { conflict.flipped() } else { conflict }

  var first = List<Link>(), second = List<Link>()
  var first_start = closing.to.part, second_start = closing.from.part
  while first_start != second_start {
    // Each list leads back from one end of the closing link.
    invariant has_walked(places, first, closing.to.part, first_start)
    invariant has_walked(places, second, closing.from.part, second_start)
    invariant keeps_clear(places, first, second_start), keeps_clear(places, second, first_start)

    // The deeper end always steps first, so the two walks never share a part before they meet.
    invariant every a in first {
      every b in second { a.to.part != b.to.part }
    }

    if places[first_start].depth >= places[second_start].depth {
      first_start = step_back(places[first_start], edit first)
    } else {
      second_start = step_back(places[second_start], edit second)
    }
  }

  proof walks_make_a_loop(gearbox, places, first, second, closing, first_start)
  lock = Lock {
    fork: first_start,
    meeting: closing.to.part,
    first: path_along(first.reversed()),
    second: path_along(second.reversed() + [closing]),
  }

  proof paths_disagree(gearbox, places, lock)
  lock
}

// Adds the link that drives a part to `walked`, and returns the part at its other end.
fn step_back(place: Place, edit walked: List<Link>) -> Size {
  link = place.via else panic("two parts of a train meet at its leader, if not before")
  walked.push(link)
  link.from.part
}

fn path_along(take links: List<Link>) -> DrivePath {
  claim result.links == links
  claim result.speed.equals(driving_teeth(links), driven_teeth(links))

  var speed = Fraction(1)
  for at, link in links {
    invariant speed.equals(driving_teeth(links[..at]), driven_teeth(links[..at]))

    speed = pass_on(link, speed)
  }

  DrivePath { links, speed }
}
