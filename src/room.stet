// How far apart the meshes let two lines be.
part proofs/room

import ./distance { Distance, Ruler }
import ./gearbox { Link }
import ./spacing { of_mesh }

// One mesh of a route, which goes from line to line. `spacing` is in half modules, without the
// slack.
pub data Leg { from: Int, to: Int, spacing: i128 }

pub spec data Route { legs: List<Leg> }

// In the ruler's steps, with the slack of each mesh.
pub spec fn Route.length(self, ruler: Ruler) -> Int {
  @legs.sum(leg => ruler.mesh_steps(leg.spacing))
}

// The link is a mesh between the leg's two lines, either way round, and has the leg's spacing.
pub spec fn carries(link: Link, leg: Leg) -> Bool {
  link.coupling == :mesh
    and leg.spacing == link.from.teeth + link.to.teeth
    and ((leg.from == link.from.position.line and leg.to == link.to.position.line)
      or (leg.from == link.to.position.line and leg.to == link.from.position.line))
}

pub spec fn is_leg(links: [Link], leg: Leg) -> Bool {
  any link in links { carries(link, leg) }
}

pub spec fn is_route(links: [Link], route: Route, start: Int, end: Int) -> Bool {
  legs = route.legs
  if legs.is_empty() { return start == end }
  legs[0].from == start
    and legs[legs.size - 1].to == end
    and (every leg in legs { is_leg(links, leg) })
    and every at in 1..legs.size { legs[at - 1].to == legs[at].from }
}

pub spec fn has_route(links: [Link], ruler: Ruler, start: Int, end: Int, length: Int) -> Bool {
  any route: Route {
    is_route(links, route, start, end) and route.length(ruler) == length
  }
}

// Some route between the two lines has this length, and none is shorter.
pub spec fn is_room(links: [Link], ruler: Ruler, start: Int, end: Int, room: Distance) -> Bool {
  has_route(links, ruler, start, end, ruler.steps(room)) and every route: Route {
    if is_route(links, route, start, end) { ruler.steps(room) <= route.length(ruler) }
  }
}

pub spec fn is_within(length: Int, reach: Distance, ruler: Ruler) -> Bool {
  length < ruler.steps(reach)
}

// For each line, the smallest spacing of its meshes with each other line.
pub type Routes { pub readonly links: [Link], spacings: Map<Int, Map<Int, i128>> }
  claim has_only_legs(@links, @spacings), has_all_legs(@links, @spacings)

// A line that a search has come to, by meshes whose spacings add up to `room`.
data Stop { line: Int, room: Distance }

pub fn Routes.new(links: [Link]) -> Routes {
  claim result.links == links

  var spacings = Map<Int, Map<Int, i128>>()
  for at, link in links {
    invariant has_only_legs(links, spacings), has_all_legs(links[..at], spacings)

    if link.coupling != :mesh { continue }
    spacing = of_mesh(link).half_modules
    (from, to) = (link.from.position.line, link.to.position.line)
    add_leg(edit spacings, Leg { from, to, spacing })
    add_leg(edit spacings, Leg { from: to, to: from, spacing })
  }

  Routes { links, spacings }
}

fn add_leg(edit spacings: Map<Int, Map<Int, i128>>, leg: Leg) {
  claim every from: Int {
    every to: Int {
      known = spacing_at(old spacings, from, to)
      spacing_at(spacings, from, to)
        == if from == leg.from and to == leg.to {
          some(min(known else leg.spacing, leg.spacing))
        } else {
          known
        }
    }
  }

  edit least = spacings.get_or_insert(leg.from, Map()).get_or_insert(leg.to, leg.spacing)
  least = min(least, leg.spacing)
}

// The room between `start` and each line that the meshes hold nearer to it than `reach`. This is
// Dijkstra's search. Stopping at `reach` keeps it short, however long the train.
pub fn Routes.rooms_from(self, start: Int, reach: Distance, ruler: Ruler) -> Map<Int, Distance> {
  claim every line, room in result { is_room(@links, ruler, start, line, room) }
  claim every line: Int {
    every route: Route {
      if is_route(@links, route, start, line) and is_within(route.length(ruler), reach, ruler) {
        result.has(line)
      }
    }
  }

  var rooms = Map<Int, Distance>(), queue = Heap<Stop>()
  prove is_route(@links, Route { legs: [] }, start, start)
  rooms[start] = Distance { half_modules: 0 }
  queue.push(Stop { line: start, room: rooms[start] }, (a, b) => is_nearer(a, b, ruler))
  while queue.pop((a, b) => is_nearer(a, b, ruler)) is some(stop) {
    invariant are_reached(@links, rooms, start, reach, ruler)
    invariant every queued in queue.items() {
      rooms.get(queued.line) is some(room) and ruler.steps(room) <= ruler.steps(queued.room)
    }

    invariant every line, room in rooms {
      queue.items().has(Stop { line, room })
        or is_followed(@spacings, rooms, line, room, reach, ruler)
    }

    prove every line, room in rooms {
      Stop { line, room } == stop
        or queue.items().has(Stop { line, room })
        or is_followed(@spacings, rooms, line, room, reach, ruler)
    }

    // A shorter route was found since.
    if ruler.is_longer(stop.room, rooms[stop.line]) { continue }
    spec earlier = rooms
    @follow(start, stop, reach, ruler, edit rooms, edit queue)
    prove every line, room in earlier {
      if is_followed(@spacings, earlier, line, room, reach, ruler) {
        is_followed(@spacings, rooms, line, room, reach, ruler)
      }
    }

    prove every line, room in rooms {
      queue.items().has(Stop { line, room })
        or Stop { line, room } == stop
        or (earlier.get(line) == room and is_followed(@spacings, earlier, line, room, reach, ruler))
    }
  }

  prove every line: Int {
    every route: Route {
      if is_route(@links, route, start, line) and is_within(route.length(ruler), reach, ruler) {
        rooms.get(line) is some(room) and ruler.steps(room) <= route.length(ruler)
      }
    }
  } by {
    routes_are_followed(@links, @spacings, rooms, route, start, line, reach, ruler)
  }

  prove every route: Route {
    if is_route(@links, route, start, start) { route.length(ruler) >= 0 }
  } by {
    prove every leg in route.legs { ruler.mesh_steps(leg.spacing) >= 0 }
  }

  rooms
}

// Queues each line that the meshes from a stop bring nearer than it was.
fn Routes.follow(
  self,
  start: Int,
  stop: Stop,
  reach: Distance,
  ruler: Ruler,
  edit rooms: Map<Int, Distance>,
  edit queue: Heap<Stop>,
) {
  proved require are_reached(@links, rooms, start, reach, ruler)
  proved require rooms.get(stop.line) is some(room) and ruler.steps(room) == ruler.steps(stop.room)
  claim are_reached(@links, rooms, start, reach, ruler)
  claim is_followed(@spacings, rooms, stop.line, stop.room, reach, ruler)
  claim has_improved(old rooms, (old queue).items(), rooms, queue.items(), ruler)

  spacings = @spacings.get(stop.line) else return
  for line, spacing in spacings {
    invariant are_reached(@links, rooms, start, reach, ruler)
    invariant has_improved(old rooms, (old queue).items(), rooms, queue.items(), ruler)
    invariant every done, step in spacings {
      length = ruler.steps(stop.room) + ruler.mesh_steps(step)
      if not _rest.has(done) and is_within(length, reach, ruler) {
        rooms.get(done) is some(known) and ruler.steps(known) <= length
      }
    }

    room = stop.room.plus_mesh(spacing)
    if rooms.get(line) is some(known) and not ruler.is_longer(known, room) { continue }
    if not ruler.is_longer(reach, room) { continue }
    proof route_goes_on(@links, ruler, start, ruler.steps(stop.room), Leg {
      from: stop.line,
      to: line,
      spacing,
    })

    rooms[line] = room
    queue.push(Stop { line, room }, (a, b) => is_nearer(a, b, ruler))
  }
}

fn is_nearer(a: Stop, b: Stop, ruler: Ruler) -> Bool { ruler.is_longer(b.room, a.room) }
