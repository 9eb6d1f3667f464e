// The terms and lemmas that the proofs in motion.stet use.
part of motion

// However the gearbox is turned, the part goes at the place's speed, compared with its leader.
spec fn is_forced(gearbox: Gearbox, part: Int, place: Place) -> Bool {
  0 <= part < gearbox.parts.size and place.leader < gearbox.parts.size and every attempt: Attempt {
    if is_possible(gearbox, attempt) {
      place.speed.equals(attempt.turns[part], attempt.turns[place.leader])
    }
  }
}

spec fn are_forced(gearbox: Gearbox, places: [Place?]) -> Bool {
  places.size == gearbox.parts.size and every part, slot in places {
    if slot is some(place) { is_forced(gearbox, part, place) }
  }
}

spec fn is_stuck(gearbox: Gearbox, part: Int) -> Bool {
  0 <= part < gearbox.parts.size and every attempt: Attempt {
    if is_possible(gearbox, attempt) { attempt.turns[part] == 0 }
  }
}

// A part got its place from its driver's, through this link.
spec fn follows(gearbox: Gearbox, link: Link, driver: Place, follower: Place) -> Bool {
  is_link_of(gearbox, link)
    and follower.leader == driver.leader
    and 0 <= driver.depth == follower.depth - 1
    and speeds_obey(link, driver.speed, follower.speed)
}

// From every part, `via` leads back to its leader, one level at a time.
spec fn are_traced(gearbox: Gearbox, places: [Place]) -> Bool {
  places.size == gearbox.parts.size and every part, place in places {
    match place.via {
      none => place.leader == part and place.depth == 0
      some(link) => link.to.part == part
        and places.get(link.from.part) is some(driver)
        and follows(gearbox, link, driver, place)
    }
  }
}

// The same, while some parts have no place yet.
spec fn are_traced_so_far(gearbox: Gearbox, places: [Place?]) -> Bool {
  every part, slot in places {
    if slot is some(place) {
      match place.via {
        none => place.leader == part and place.depth == 0
        some(link) => link.to.part == part
          and link.from.part < places.size
          and places[link.from.part] is some(driver)
          and follows(gearbox, link, driver, place)
      }
    }
  }
}

spec fn start_from_their_parts(gearbox: Gearbox, outgoing: [List<Link>]) -> Bool {
  outgoing.size == gearbox.parts.size and every part, links in outgoing {
    every link in links { link.from.part == part and is_link_of(gearbox, link) }
  }
}

spec fn is_listed(link: Link, outgoing: [List<Link>]) -> Bool {
  link.from.part < outgoing.size
    and link.to.part < outgoing.size
    and outgoing[link.from.part].has(link)
    and outgoing[link.to.part].has(link.flipped())
}

spec fn are_outgoing(gearbox: Gearbox, outgoing: [List<Link>]) -> Bool {
  start_from_their_parts(gearbox, outgoing)
    and every link in gearbox.links { is_listed(link, outgoing) }
}

spec fn leader_of(places: [Place?], part: Int) -> Int {
  if 0 <= part < places.size and places[part] is some(place) { place.leader } else { -1 }
}

// No train has been followed only part of the way.
spec fn are_whole_trains(gearbox: Gearbox, places: [Place?]) -> Bool {
  every link in gearbox.links {
    leader_of(places, link.from.part) == leader_of(places, link.to.part)
  }
}

spec fn has_placed(links: [Link], places: [Place?]) -> Bool {
  every link in links { leader_of(places, link.to.part) >= 0 }
}

spec fn keeps_places(before: [Place?], after: [Place?]) -> Bool {
  before.size == after.size and every part, slot in before { slot is none or after[part] == slot }
}

// The only change is that the parts in `added` have been given places under `leader`.
spec fn has_grown(before: [Place?], after: [Place?], added: [Size], leader: Int) -> Bool {
  keeps_places(before, after)
    and (every part in added {
      part < after.size and before[part] is none and leader_of(after, part) == leader
    })
    and every part, slot in after { before[part] is not none or slot is none or added.has(part) }
}

proof fn train_is_whole(
  gearbox: Gearbox,
  outgoing: [List<Link>],
  before: [Place?],
  after: [Place?],
  train: [Size],
  leader: Size,
) {
  require are_outgoing(gearbox, outgoing), before.size == gearbox.parts.size
  require are_whole_trains(gearbox, before), has_grown(before, after, train, leader)
  require every part in train { has_placed(outgoing[part], after) }
  claim are_whole_trains(gearbox, after)
}

proof fn only_one_speed_obeys(link: Link, from: Fraction, to: Fraction, other: Fraction) {
  require speeds_obey(link, from, to)
  claim speeds_obey(link, from, other) == to.equals(other.top(), other.bottom())

  link_keeps_ratio(
    link,
    from,
    other,
    from.top() * to.bottom(),
    to.top() * from.bottom(),
    from.bottom() * to.bottom(),
  )
}

proof fn link_keeps_ratio(
  link: Link,
  from: Fraction,
  to: Fraction,
  from_turns: Int,
  to_turns: Int,
  lead: Int,
) {
  require obeys(link, from_turns, to_turns), from.equals(from_turns, lead)
  claim to.equals(to_turns, lead) == (lead == 0 or speeds_obey(link, from, to))
}

proof fn follower_is_forced(gearbox: Gearbox, link: Link, driver: Place, follower: Place) {
  require is_link_of(gearbox, link), is_forced(gearbox, link.from.part, driver)
  require follower.leader == driver.leader, speeds_obey(link, driver.speed, follower.speed)
  claim is_forced(gearbox, link.to.part, follower)

  prove every attempt: Attempt {
    if is_possible(gearbox, attempt) {
      follower.speed.equals(attempt.turns[link.to.part], attempt.turns[driver.leader])
    }
  } by {
    turns = attempt.turns
    link_keeps_ratio(
      link,
      driver.speed,
      follower.speed,
      turns[link.from.part],
      turns[link.to.part],
      turns[driver.leader],
    )
  }
}

proof fn conflict_stops_leader(gearbox: Gearbox, link: Link, from: Place, to: Place) {
  require gearbox.links.has(link), from.leader == to.leader
  require is_forced(gearbox, link.from.part, from), is_forced(gearbox, link.to.part, to)
  require not speeds_obey(link, from.speed, to.speed)
  claim is_stuck(gearbox, from.leader)

  prove every attempt: Attempt {
    if is_possible(gearbox, attempt) { attempt.turns[from.leader] == 0 }
  } by {
    turns = attempt.turns
    link_keeps_ratio(
      link,
      from.speed,
      to.speed,
      turns[link.from.part],
      turns[link.to.part],
      turns[from.leader],
    )
  }
}

proof fn stuck_with_leader(gearbox: Gearbox, part: Int, place: Place) {
  require is_forced(gearbox, part, place), is_stuck(gearbox, place.leader)
  claim is_stuck(gearbox, part)
}

proof fn groups_keep_trains(gearbox: Gearbox, places: [Place], group: Group) {
  require are_traced(gearbox, places), is_apart(gearbox, group)
  claim every part, place in places { group.has.get(place.leader) == group.has[part] } by {
    grouped_with_leader(gearbox, places, group, part)
  }
}

proof fn grouped_with_leader(gearbox: Gearbox, places: [Place], group: Group, part: Int) {
  require are_traced(gearbox, places), is_apart(gearbox, group), 0 <= part < places.size
  claim group.has.get(places[part].leader) == group.has[part]
  decreases places[part].depth

  if places[part].via is some(link) { grouped_with_leader(gearbox, places, group, link.from.part) }
}
