// How far apart the meshes let two lines be. All spacings here are in half modules.
import ./distance { Distance, Ruler }
import ./gearbox { Link }

// For each line, the smallest spacing of its meshes with each other line.
pub type Routes { spacings: Map<Int, Map<Int, i128>> }

// A line that a search has come to, by meshes whose spacings add up to `room`.
data Stop { line: Int, room: i128 }

pub fn Routes.new(links: [Link]) -> Routes {
  var spacings = Map<Int, Map<Int, i128>>()
  for link in links {
    if link.coupling != :mesh { continue }
    spacing = i128(link.from.teeth) + link.to.teeth
    add_spacing(edit spacings, link.from.position.line, link.to.position.line, spacing)
    add_spacing(edit spacings, link.to.position.line, link.from.position.line, spacing)
  }

  Routes { spacings }
}

fn add_spacing(edit spacings: Map<Int, Map<Int, i128>>, from: Int, to: Int, spacing: i128) {
  edit least = spacings.get_or_insert(from, Map()).get_or_insert(to, spacing)
  least = min(least, spacing)
}

// The room between `start` and each line that the meshes hold nearer to it than `reach`. This is
// Dijkstra's search. Stopping at `reach` keeps it short, however long the train.
pub fn Routes.rooms_from(self, start: Int, reach: Distance, ruler: Ruler) -> Map<Int, i128> {
  var rooms = Map<Int, i128>(), queue = Heap<Stop>()
  rooms[start] = 0
  queue.push(Stop { line: start, room: 0 }, is_nearer)
  while queue.pop(is_nearer) is some(stop) {
    if stop.room > rooms[stop.line] { continue }  // A shorter route was found since.
    spacings = @spacings.get(stop.line) else continue
    for line, spacing in spacings {
      room = stop.room + spacing
      if rooms.get(line) is some(known) and known <= room { continue }
      if not ruler.is_longer(reach, Distance { half_modules: room }) { continue }
      rooms[line] = room
      queue.push(Stop { line, room }, is_nearer)
    }
  }

  rooms
}

fn is_nearer(a: Stop, b: Stop) -> Bool { a.room < b.room }
