// The terms and lemmas that the proofs in motion.stet use.
part of motion

// However the gearbox is turned, the part goes at the place's speed, compared with its leader.
spec fn is_forced(gearbox: Gearbox, part: Int, place: Place) -> Bool {
  0 <= part < gearbox.parts.size and place.leader < gearbox.parts.size and every attempt: Attempt {
    if is_possible(gearbox, attempt) {
      place.speed.equals(attempt.turns[part], attempt.turns[place.leader])
    }
  }
}

spec fn are_forced(gearbox: Gearbox, places: [Place?]) -> Bool {
  places.size == gearbox.parts.size and every part, slot in places {
    if slot is some(place) { is_forced(gearbox, part, place) }
  }
}

spec fn is_stuck(gearbox: Gearbox, part: Int) -> Bool {
  0 <= part < gearbox.parts.size and every attempt: Attempt {
    if is_possible(gearbox, attempt) { attempt.turns[part] == 0 }
  }
}

// A part got its place from its driver's, through this link.
spec fn follows(gearbox: Gearbox, link: Link, driver: Place, follower: Place) -> Bool {
  is_link_of(gearbox, link)
    and follower.leader == driver.leader
    and 0 <= driver.depth == follower.depth - 1
    and speeds_obey(link, driver.speed, follower.speed)
}

// From every part, `via` leads back to its leader, one level at a time.
spec fn are_traced(gearbox: Gearbox, places: [Place]) -> Bool {
  places.size == gearbox.parts.size and every part, place in places {
    match place.via {
      none => place.leader == part and place.depth == 0
      some(link) => link.to.part == part
        and places.get(link.from.part) is some(driver)
        and follows(gearbox, link, driver, place)
    }
  }
}

// The same, while some parts have no place yet.
spec fn are_traced_so_far(gearbox: Gearbox, places: [Place?]) -> Bool {
  every part, slot in places {
    if slot is some(place) {
      match place.via {
        none => place.leader == part and place.depth == 0
        some(link) => link.to.part == part
          and link.from.part < places.size
          and places[link.from.part] is some(driver)
          and follows(gearbox, link, driver, place)
      }
    }
  }
}

spec fn start_from_their_parts(gearbox: Gearbox, outgoing: [List<Link>]) -> Bool {
  outgoing.size == gearbox.parts.size and every part, links in outgoing {
    every link in links { link.from.part == part and is_link_of(gearbox, link) }
  }
}

spec fn is_listed(link: Link, outgoing: [List<Link>]) -> Bool {
  link.from.part < outgoing.size
    and link.to.part < outgoing.size
    and outgoing[link.from.part].has(link)
    and outgoing[link.to.part].has(link.flipped())
}

spec fn are_outgoing(gearbox: Gearbox, outgoing: [List<Link>]) -> Bool {
  start_from_their_parts(gearbox, outgoing)
    and every link in gearbox.links { is_listed(link, outgoing) }
}

spec fn leader_of(places: [Place?], part: Int) -> Int {
  if 0 <= part < places.size and places[part] is some(place) { place.leader } else { -1 }
}

// No train has been followed only part of the way.
spec fn are_whole_trains(gearbox: Gearbox, places: [Place?]) -> Bool {
  every link in gearbox.links {
    leader_of(places, link.from.part) == leader_of(places, link.to.part)
  }
}

spec fn has_placed(links: [Link], places: [Place?]) -> Bool {
  every link in links { leader_of(places, link.to.part) >= 0 }
}

spec fn keeps_places(before: [Place?], after: [Place?]) -> Bool {
  before.size == after.size and every part, slot in before { slot is none or after[part] == slot }
}

// The only change is that the parts in `added` have been given places under `leader`.
spec fn has_grown(before: [Place?], after: [Place?], added: [Size], leader: Int) -> Bool {
  keeps_places(before, after)
    and (every part in added {
      part < after.size and before[part] is none and leader_of(after, part) == leader
    })
    and every part, slot in after { before[part] is not none or slot is none or added.has(part) }
}

proof fn train_is_whole(
  gearbox: Gearbox,
  outgoing: [List<Link>],
  before: [Place?],
  after: [Place?],
  train: [Size],
  leader: Size,
) {
  require are_outgoing(gearbox, outgoing), before.size == gearbox.parts.size
  require are_whole_trains(gearbox, before), has_grown(before, after, train, leader)
  require every part in train { has_placed(outgoing[part], after) }
  claim are_whole_trains(gearbox, after)
}

proof fn only_one_speed_obeys(link: Link, from: Fraction, to: Fraction, other: Fraction) {
  require speeds_obey(link, from, to)
  claim speeds_obey(link, from, other) == to.equals(other.top(), other.bottom())

  link_keeps_ratio(
    link,
    from,
    other,
    from.top() * to.bottom(),
    to.top() * from.bottom(),
    from.bottom() * to.bottom(),
  )
}

proof fn link_keeps_ratio(
  link: Link,
  from: Fraction,
  to: Fraction,
  from_turns: Int,
  to_turns: Int,
  lead: Int,
) {
  require obeys(link, from_turns, to_turns), from.equals(from_turns, lead)
  claim to.equals(to_turns, lead) == (lead == 0 or speeds_obey(link, from, to))
}

proof fn follower_is_forced(gearbox: Gearbox, link: Link, driver: Place, follower: Place) {
  require is_link_of(gearbox, link), is_forced(gearbox, link.from.part, driver)
  require follower.leader == driver.leader, speeds_obey(link, driver.speed, follower.speed)
  claim is_forced(gearbox, link.to.part, follower)

  prove every attempt: Attempt {
    if is_possible(gearbox, attempt) {
      follower.speed.equals(attempt.turns[link.to.part], attempt.turns[driver.leader])
    }
  } by {
    turns = attempt.turns
    link_keeps_ratio(
      link,
      driver.speed,
      follower.speed,
      turns[link.from.part],
      turns[link.to.part],
      turns[driver.leader],
    )
  }
}

proof fn conflict_stops_leader(gearbox: Gearbox, link: Link, from: Place, to: Place) {
  require gearbox.links.has(link), from.leader == to.leader
  require is_forced(gearbox, link.from.part, from), is_forced(gearbox, link.to.part, to)
  require not speeds_obey(link, from.speed, to.speed)
  claim is_stuck(gearbox, from.leader)

  prove every attempt: Attempt {
    if is_possible(gearbox, attempt) { attempt.turns[from.leader] == 0 }
  } by {
    turns = attempt.turns
    link_keeps_ratio(
      link,
      from.speed,
      to.speed,
      turns[link.from.part],
      turns[link.to.part],
      turns[from.leader],
    )
  }
}

proof fn stuck_with_leader(gearbox: Gearbox, part: Int, place: Place) {
  require is_forced(gearbox, part, place), is_stuck(gearbox, place.leader)
  claim is_stuck(gearbox, part)
}

proof fn groups_keep_trains(gearbox: Gearbox, places: [Place], group: Group) {
  require are_traced(gearbox, places), is_apart(gearbox, group)
  claim every part, place in places { group.has.get(place.leader) == group.has[part] } by {
    grouped_with_leader(gearbox, places, group, part)
  }
}

proof fn grouped_with_leader(gearbox: Gearbox, places: [Place], group: Group, part: Int) {
  require are_traced(gearbox, places), is_apart(gearbox, group), 0 <= part < places.size
  claim group.has.get(places[part].leader) == group.has[part]
  decreases places[part].depth

  if places[part].via is some(link) { grouped_with_leader(gearbox, places, group, link.from.part) }
}

spec fn places_agree(link: Link, places: [Place]) -> Bool {
  places.get(link.from.part) is some(from)
    and places.get(link.to.part) is some(to)
    and speeds_obey(link, from.speed, to.speed)
}

// `walked` has the links that were passed in going back from `start` toward its leader, to `end`.
spec fn has_walked(places: [Place], walked: [Link], start: Size, end: Size) -> Bool {
  start < places.size
    and end < places.size
    and places[end].depth == places[start].depth - walked.size
    and end == (if walked.is_empty() { start } else { walked[walked.size - 1].from.part })
    and every at, link in walked {
      link.to.part == (if at == 0 { start } else { walked[at - 1].from.part })
        and link.to.part < places.size
        and places[link.to.part].via == link
        and places[link.to.part].depth == places[start].depth - at
    }
}

// A walk back from `part` can't reach a part that this walk has left.
spec fn keeps_clear(places: [Place], walked: [Link], part: Size) -> Bool {
  part < places.size and every link in walked {
    link.to.part < places.size
      and link.to.part != part
      and places[link.to.part].depth >= places[part].depth
  }
}

proof fn walk_is_a_path(gearbox: Gearbox, places: [Place], walked: [Link], start: Size, end: Size) {
  require are_traced(gearbox, places), has_walked(places, walked, start, end)
  claim is_path(gearbox, walked.reversed(), end, start)
  claim every at, link in walked.reversed() {
    places_agree(link, places)
      and places[link.from.part].depth == places[end].depth + at
      and places[link.to.part].depth == places[end].depth + at + 1
  }
}

proof fn walks_make_a_loop(
  gearbox: Gearbox,
  places: [Place],
  first: [Link],
  second: [Link],
  closing: Link,
  fork: Size,
) {
  require are_traced(gearbox, places), is_link_of(gearbox, closing)
  require places[closing.from.part].depth <= places[closing.to.part].depth
  require has_walked(places, first, closing.to.part, fork)
  require has_walked(places, second, closing.from.part, fork)
  require every a in first {
    every b in second { a.to.part != b.to.part }
  }

  spec out = first.reversed()
  spec back = second.reversed() + [closing]
  claim is_path(gearbox, out, fork, closing.to.part), is_path(gearbox, back, fork, closing.to.part)
  claim every link in out { places_agree(link, places) }
  claim every link in back[..back.size - 1] { places_agree(link, places) }
  claim is_one_loop(out, back)

  walk_is_a_path(gearbox, places, first, closing.to.part, fork)
  walk_is_a_path(gearbox, places, second, closing.from.part, fork)
}

proof fn one_more_link(link: Link, from: Fraction, to: Fraction, over: Int, under: Int) {
  require from.equals(over, under), under > 0
  claim to.equals(over * direction_sign(link) * link.from.teeth, under * link.to.teeth)
    == speeds_obey(link, from, to)
}

// The tooth counts along these links take the speed `from` to the speed `to`.
spec fn leads_to(links: [Link], from: Fraction, to: Fraction) -> Bool {
  to.equals(from.top() * driving_teeth(links), from.bottom() * driven_teeth(links))
}

proof fn last_link_decides(
  gearbox: Gearbox,
  places: [Place],
  links: [Link],
  start: Size,
  end: Size,
) {
  require is_path(gearbox, links, start, end), places.size == gearbox.parts.size
  require start < places.size, end < places.size
  require every at in 0..links.size - 1 { places_agree(links[at], places) }
  claim leads_to(links, places[start].speed, places[end].speed)
    == (links.is_empty() or places_agree(links[links.size - 1], places))
  decreases links.size

  if links.last() is some(last) {
    before = links[..links.size - 1]
    last_link_decides(gearbox, places, before, start, last.from.part)
    one_more_link(
      last,
      places[last.from.part].speed,
      places[end].speed,
      places[start].speed.top() * driving_teeth(before),
      places[start].speed.bottom() * driven_teeth(before),
    )
  }
}

proof fn same_speed_leads_alike(first: DrivePath, second: DrivePath, from: Fraction, to: Fraction) {
  require first.speed.equals(driving_teeth(first.links), driven_teeth(first.links))
  require second.speed.equals(driving_teeth(second.links), driven_teeth(second.links))
  require leads_to(first.links, from, to), not leads_to(second.links, from, to)
  claim not first.speed.equals(second.speed.top(), second.speed.bottom())

  (over, under) = (driving_teeth(first.links), driven_teeth(first.links))
  (other_over, other_under) = (driving_teeth(second.links), driven_teeth(second.links))
  fraction.in_other_terms(
    to,
    from.top() * over,
    from.bottom() * under,
    from.top() * other_over,
    from.bottom() * other_under,
  )
  prove over * other_under != other_over * under
}

proof fn paths_disagree(gearbox: Gearbox, places: [Place], lock: Lock) {
  require places.size == gearbox.parts.size, lock.fork < places.size, lock.meeting < places.size
  require is_drive_path(gearbox, lock.first, lock.fork, lock.meeting)
  require is_drive_path(gearbox, lock.second, lock.fork, lock.meeting)
  require every link in lock.first.links { places_agree(link, places) }
  require lock.second.links.last() is some(last) and not places_agree(last, places)
  require every at in 0..lock.second.links.size - 1 { places_agree(lock.second.links[at], places) }
  claim not lock.first.speed.equals(lock.second.speed.top(), lock.second.speed.bottom())

  // The first path leads to the speed that the meeting part was given, and the second doesn't.
  last_link_decides(gearbox, places, lock.first.links, lock.fork, lock.meeting)
  last_link_decides(gearbox, places, lock.second.links, lock.fork, lock.meeting)
  same_speed_leads_alike(
    lock.first,
    lock.second,
    places[lock.fork].speed,
    places[lock.meeting].speed,
  )
}
