// The terms and lemmas that the proofs in room.stet use.
part of room

spec fn spacing_at(spacings: Map<Int, Map<Int, i128>>, from: Int, to: Int) -> i128? {
  (try spacings.get(from)).get(to)
}

spec fn has_only_legs(links: [Link], spacings: Map<Int, Map<Int, i128>>) -> Bool {
  every from: Int {
    every to: Int {
      if spacing_at(spacings, from, to) is some(spacing) {
        is_leg(links, Leg { from, to, spacing })
      }
    }
  }
}

spec fn has_all_legs(links: [Link], spacings: Map<Int, Map<Int, i128>>) -> Bool {
  every leg: Leg {
    if is_leg(links, leg) {
      spacing_at(spacings, leg.from, leg.to) is some(least) and least <= leg.spacing
    }
  }
}

// Each room so far is the length of a real route.
spec fn are_reached(
  links: [Link],
  rooms: Map<Int, Distance>,
  start: Int,
  reach: Distance,
  ruler: Ruler,
) -> Bool {
  rooms.get(start) == Distance { half_modules: 0 } and every line, room in rooms {
    ruler.steps(room) >= 0
      and has_route(links, ruler, start, line, ruler.steps(room))
      and (line == start or is_within(ruler.steps(room), reach, ruler))
  }
}

// No mesh from this line would bring another any nearer, within the reach.
spec fn is_followed(
  spacings: Map<Int, Map<Int, i128>>,
  rooms: Map<Int, Distance>,
  line: Int,
  room: Distance,
  reach: Distance,
  ruler: Ruler,
) -> Bool {
  opaque
  every to: Int {
    if spacing_at(spacings, line, to) is some(spacing)
        and is_within(ruler.steps(room) + ruler.mesh_steps(spacing), reach, ruler) {
      rooms.get(to) is some(known)
        and ruler.steps(known) <= ruler.steps(room) + ruler.mesh_steps(spacing)
    }
  }
}

// Rooms have only shrunk, and the queue has gained just those that did.
spec fn has_improved(
  old_rooms: Map<Int, Distance>,
  old_queue: [Stop],
  rooms: Map<Int, Distance>,
  queue: [Stop],
  ruler: Ruler,
) -> Bool {
  (every line, was in old_rooms {
    rooms.get(line) is some(room) and ruler.steps(room) <= ruler.steps(was)
  })
    and (every line, room in rooms {
      old_rooms.get(line) == room or queue.has(Stop { line, room })
    })
    and (every stop in old_queue { queue.has(stop) })
    and every stop in queue {
      old_queue.has(stop)
        or (rooms.get(stop.line) is some(room) and ruler.steps(room) <= ruler.steps(stop.room))
    }
}

proof fn route_goes_on(links: [Link], ruler: Ruler, start: Int, length: Int, leg: Leg) {
  require has_route(links, ruler, start, leg.from, length), is_leg(links, leg)
  claim has_route(links, ruler, start, leg.to, length + ruler.mesh_steps(leg.spacing))

  prove every route: Route {
    if is_route(links, route, start, leg.from) and route.length(ruler) == length {
      has_route(links, ruler, start, leg.to, length + ruler.mesh_steps(leg.spacing))
    }
  } by {
    longer = Route { legs: route.legs + [leg] }
    prove is_route(links, longer, start, leg.to)
      and longer.length(ruler) == length + ruler.mesh_steps(leg.spacing)
  }
}

proof fn routes_are_followed(
  links: [Link],
  spacings: Map<Int, Map<Int, i128>>,
  rooms: Map<Int, Distance>,
  route: Route,
  start: Int,
  end: Int,
  reach: Distance,
  ruler: Ruler,
) {
  require has_all_legs(links, spacings), rooms.get(start) == Distance { half_modules: 0 }
  require every line, room in rooms { is_followed(spacings, rooms, line, room, reach, ruler) }
  require is_route(links, route, start, end), is_within(route.length(ruler), reach, ruler)
  claim rooms.get(end) is some(room) and ruler.steps(room) <= route.length(ruler)
  decreases route.legs.size

  if route.legs.last() is some(leg) {
    shorter = Route { legs: route.legs[..route.legs.size - 1] }
    prove is_leg(links, leg)
      and route.length(ruler) == shorter.length(ruler) + ruler.mesh_steps(leg.spacing)
    routes_are_followed(links, spacings, rooms, shorter, start, leg.from, reach, ruler)

    // The last leg is no shorter than the tightest mesh between its lines, which was followed.
    prove spacing_at(spacings, leg.from, leg.to) is some(least)
      and ruler.mesh_steps(least) <= ruler.mesh_steps(leg.spacing)
  }
}

pub proof fn route_goes_back(links: [Link], ruler: Ruler, route: Route, start: Int, end: Int) {
  require is_route(links, route, start, end)
  claim has_route(links, ruler, end, start, route.length(ruler))
  decreases route.legs.size

  if route.legs.first() is some(leg) {
    rest = Route { legs: route.legs[1..] }
    route_goes_back(links, ruler, rest, leg.to, end)
    route_goes_on(links, ruler, end, rest.length(ruler), Leg {
      from: leg.to,
      to: leg.from,
      spacing: leg.spacing,
    })
  }
}

pub proof fn room_is_mutual(links: [Link], ruler: Ruler, start: Int, end: Int, room: Distance) {
  require is_room(links, ruler, start, end, room)
  claim is_room(links, ruler, end, start, room)

  prove every route: Route {
    if is_route(links, route, start, end) {
      has_route(links, ruler, end, start, route.length(ruler))
    }
  } by {
    route_goes_back(links, ruler, route, start, end)
  }

  // A shorter route back would give a shorter one there.
  prove every route: Route {
    if is_route(links, route, end, start) { ruler.steps(room) <= route.length(ruler) }
  } by {
    route_goes_back(links, ruler, route, end, start)  // That shorter one is its reverse.
  }
}
