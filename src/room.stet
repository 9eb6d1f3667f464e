// How far apart the meshes let two lines be. All spacings here are in half modules.
part proofs/room

import ./distance { Distance, Ruler }
import ./gearbox { Link }

// One mesh of a route, which goes from line to line.
pub data Leg { from: Int, to: Int, spacing: i128 }

pub spec data Route { legs: List<Leg> }

pub spec fn Route.length(self) -> Int { @legs.sum(leg => leg.spacing) }

// The link is a mesh between the leg's two lines, either way round, and has the leg's spacing.
pub spec fn carries(link: Link, leg: Leg) -> Bool {
  link.coupling == :mesh
    and leg.spacing == link.from.teeth + link.to.teeth
    and ((leg.from == link.from.position.line and leg.to == link.to.position.line)
      or (leg.from == link.to.position.line and leg.to == link.from.position.line))
}

pub spec fn is_leg(links: [Link], leg: Leg) -> Bool {
  any link in links { carries(link, leg) }
}

pub spec fn is_route(links: [Link], route: Route, start: Int, end: Int) -> Bool {
  legs = route.legs
  if legs.is_empty() { return start == end }
  legs[0].from == start
    and legs[legs.size - 1].to == end
    and (every leg in legs { is_leg(links, leg) })
    and every at in 1..legs.size { legs[at - 1].to == legs[at].from }
}

pub spec fn has_route(links: [Link], start: Int, end: Int, length: Int) -> Bool {
  any route: Route {
    is_route(links, route, start, end) and route.length() == length
  }
}

// Some route between the two lines has this length, and none is shorter.
pub spec fn is_room(links: [Link], start: Int, end: Int, room: Int) -> Bool {
  has_route(links, start, end, room) and every route: Route {
    if is_route(links, route, start, end) { room <= route.length() }
  }
}

pub spec fn is_within(length: Int, reach: Distance, ruler: Ruler) -> Bool {
  length * ruler.half_module.value() < ruler.marks(reach)
}

// For each line, the smallest spacing of its meshes with each other line.
pub type Routes { pub readonly links: [Link], spacings: Map<Int, Map<Int, i128>> }
  claim has_only_legs(@links, @spacings), has_all_legs(@links, @spacings)

// A line that a search has come to, by meshes whose spacings add up to `room`.
data Stop { line: Int, room: i128 }

pub fn Routes.new(links: [Link]) -> Routes {
  claim result.links == links

  var spacings = Map<Int, Map<Int, i128>>()
  for at, link in links {
    invariant has_only_legs(links, spacings), has_all_legs(links[..at], spacings)

    if link.coupling != :mesh { continue }
    spacing = i128(link.from.teeth) + link.to.teeth
    (from, to) = (link.from.position.line, link.to.position.line)
    add_leg(edit spacings, Leg { from, to, spacing })
    add_leg(edit spacings, Leg { from: to, to: from, spacing })
  }

  Routes { links, spacings }
}

fn add_leg(edit spacings: Map<Int, Map<Int, i128>>, leg: Leg) {
  claim every from: Int {
    every to: Int {
      known = spacing_at(old spacings, from, to)
      spacing_at(spacings, from, to)
        == if from == leg.from and to == leg.to {
          some(min(known else leg.spacing, leg.spacing))
        } else {
          known
        }
    }
  }

  edit least = spacings.get_or_insert(leg.from, Map()).get_or_insert(leg.to, leg.spacing)
  least = min(least, leg.spacing)
}

// The room between `start` and each line that the meshes hold nearer to it than `reach`. This is
// Dijkstra's search. Stopping at `reach` keeps it short, however long the train.
pub fn Routes.rooms_from(self, start: Int, reach: Distance, ruler: Ruler) -> Map<Int, i128> {
  claim every line, room in result { is_room(@links, start, line, room) }
  claim every line: Int {
    every route: Route {
      if is_route(@links, route, start, line) and is_within(route.length(), reach, ruler) {
        result.has(line)
      }
    }
  }

  var rooms = Map<Int, i128>(), queue = Heap<Stop>()
  prove is_route(@links, Route { legs: [] }, start, start)
  rooms[start] = 0
  queue.push(Stop { line: start, room: 0 }, is_nearer)
  while queue.pop(is_nearer) is some(stop) {
    invariant are_reached(@links, rooms, start, reach, ruler)
    invariant every queued in queue.items() {
      rooms.get(queued.line) is some(room) and room <= queued.room
    }

    invariant every line, room in rooms {
      queue.items().has(Stop { line, room })
        or is_followed(@spacings, rooms, line, room, reach, ruler)
    }

    prove every line, room in rooms {
      Stop { line, room } == stop
        or queue.items().has(Stop { line, room })
        or is_followed(@spacings, rooms, line, room, reach, ruler)
    }

    if stop.room > rooms[stop.line] { continue }  // A shorter route was found since.
    spec earlier = rooms
    @follow(start, stop, reach, ruler, edit rooms, edit queue)
    prove every line, room in earlier {
      if is_followed(@spacings, earlier, line, room, reach, ruler) {
        is_followed(@spacings, rooms, line, room, reach, ruler)
      }
    }
  }

  prove every line: Int {
    every route: Route {
      if is_route(@links, route, start, line) and is_within(route.length(), reach, ruler) {
        rooms.get(line) is some(room) and room <= route.length()
      }
    }
  } by {
    routes_are_followed(@links, @spacings, rooms, route, start, line, reach, ruler)
  }

  rooms
}

// Queues each line that the meshes from a stop bring nearer than it was.
fn Routes.follow(
  self,
  start: Int,
  stop: Stop,
  reach: Distance,
  ruler: Ruler,
  edit rooms: Map<Int, i128>,
  edit queue: Heap<Stop>,
) {
  proved require are_reached(@links, rooms, start, reach, ruler), rooms.get(stop.line) == stop.room
  claim are_reached(@links, rooms, start, reach, ruler)
  claim is_followed(@spacings, rooms, stop.line, stop.room, reach, ruler)
  claim has_improved(old rooms, (old queue).items(), rooms, queue.items())

  spacings = @spacings.get(stop.line) else return
  for line, spacing in spacings {
    invariant are_reached(@links, rooms, start, reach, ruler)
    invariant has_improved(old rooms, (old queue).items(), rooms, queue.items())
    invariant every done, step in spacings {
      if not _rest.has(done) and is_within(stop.room + step, reach, ruler) {
        rooms.get(done) is some(known) and known <= stop.room + step
      }
    }

    room = stop.room + spacing
    if rooms.get(line) is some(known) and known <= room { continue }
    if not ruler.is_longer(reach, Distance { half_modules: room }) { continue }
    proof route_goes_on(@links, start, stop.room, Leg { from: stop.line, to: line, spacing })
    rooms[line] = room
    queue.push(Stop { line, room }, is_nearer)
  }
}

fn is_nearer(a: Stop, b: Stop) -> Bool { a.room < b.room }
