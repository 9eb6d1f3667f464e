// A slow model of clearances, which tries every column and every route. It shares no code with
// needs, room and clearance, and has to stay that way, or one slip would change both.
import random
import ./distance { Ruler }
import ./fraction { Fraction }
import ./gearbox { Axis, Coupling, Gear, Gearbox, Link, Part, Position, Stretch }
import ./needs { Obstacle }

// Distances are in quarters of a millimeter at module 1, so that they're whole. With
// `is_more`, exactly that many isn't enough.
data Plain { upper: Int, lower: Int, gear: Gear, obstacle: Obstacle, quarters: Int, is_more: Bool }

fn stretch_at(gearbox: Gearbox, line: Int, column: Int) -> Stretch? {
  gearbox.axes[line - 1].stretches.first_where(stretch => stretch.first <= column <= stretch.last)
}

fn sized_gear(gearbox: Gearbox, stretch: Stretch) -> Gear? {
  gear = try stretch.gear
  links = gearbox.links.filter(link => link.from == gear or link.to == gear)
  if links.is_empty() or links.any(link => link.coupling == :mesh) { gear } else { none }
}

fn meshes_between(gearbox: Gearbox, upper: Int, lower: Int) -> List<Link> {
  gearbox.links.filter(link => {
    link.coupling == :mesh and link.from.position.line == upper and link.to.position.line == lower
  })
}

fn spacing_of(mesh: Link, slack: Int) -> Int { 2 * (mesh.from.teeth + mesh.to.teeth) + slack }

fn tip_of(gear: Gear) -> Int { 2 * (gear.teeth + 2) }

fn plain_need(gearbox: Gearbox, upper: Int, lower: Int, half_shaft: Int, slack: Int) -> Plain? {
  var all = List<Plain>()
  for column in 1..=width {
    above = stretch_at(gearbox, upper, column) else continue
    below = stretch_at(gearbox, lower, column) else continue
    if sized_gear(gearbox, above) is some(gear) and sized_gear(gearbox, below) is some(other) {
      mesh = Link { coupling: :mesh, from: gear, to: other }
      quarters = if gearbox.links.has(mesh) {
        spacing_of(mesh, slack)
      } else {
        tip_of(gear) + tip_of(other)
      }

      all.push(Plain { upper, lower, gear, obstacle: :gear(other), quarters, is_more: false })
    }

    for (own, faced) in [(above, below), (below, above)] {
      gear = sized_gear(gearbox, own) else continue
      quarters = tip_of(gear) + half_shaft
      is_more = half_shaft == 0
      all.push(Plain { upper, lower, gear, obstacle: :shaft(faced.shaft), quarters, is_more })
    }
  }

  all.sorted_by(need => (-need.quarters, not need.is_more)).first()
}

// The rooms by Floyd and Warshall's method, for each two lines that have a route.
fn plain_rooms(gearbox: Gearbox, slack: Int) -> Map<(Int, Int), Int> {
  var rooms = Map<(Int, Int), Int>()
  for a in 1..=line_count {
    for b in 1..=line_count {
      meshes = meshes_between(gearbox, min(a, b), max(a, b))
      direct = meshes.map(mesh => spacing_of(mesh, slack)).min() else continue
      rooms[(a, b)] = direct
    }
  }

  for via in 1..=line_count {
    for a in 1..=line_count {
      for b in 1..=line_count {
        first = rooms.get((a, via)) else continue
        second = rooms.get((via, b)) else continue
        rooms[(a, b)] = min(first + second, rooms.get((a, b)) else first + second)
      }
    }
  }

  rooms
}

const line_count = 6
const width = 12

// Short shafts and few sizes of gear, so that ties and near things are common. Any two counts that
// share a column may be linked.
fn random_gearbox(edit rng: random.Rng) -> Gearbox {
  var parts: List<Part> = [:shaft("motor")], axes = List<Axis>()
  for line in 1..=line_count {
    var stretches = List<Stretch>(), first = 1
    while first <= width {
      last = min(first + rng.below(3), width)
      if rng.below(4) == 0 {
        parts.push(:shaft("s{parts.size}"))
      } else {
        shaft = parts.size - 1
        teeth = [1, 2, 3, 4, 6, 8, 12, 30][rng.below(8)]
        gear = Gear { part: shaft, teeth, position: Position { line, column: first } }
        stretches.push(Stretch {
          first,
          last,
          shaft,
          gear: if rng.below(2) == 0 { gear } else { none },
        })
      }

      first = last + 1
    }

    axes.push(Axis { stretches })
  }

  var links = List<Link>()
  stretches = axes.flat_map(axis => axis.stretches)
  for at, above in stretches {
    for below in stretches[at + 1..] {
      (some(from), some(to)) = (above.gear, below.gear) else continue
      if above.first > below.last or below.first > above.last or rng.below(3) > 0 { continue }
      coupling = [Coupling.mesh, :mesh, :mesh, :chain, :crossed_chain][rng.below(5)]
      links.push(Link { coupling, from, to })
    }
  }

  Gearbox { parts, links, motor: 0, axes }
}

fn ruler_of(half_shaft: Int, slack: Int) -> Ruler {
  Ruler(
    :metric(Fraction(1)),
    if half_shaft > 0 { Fraction(half_shaft, 2) } else { none },
    if slack > 0 { Fraction(slack, 4) } else { none },
  )
}

fn quarters_of(ruler: Ruler, distance: Distance) -> Int {
  "{ruler.length(distance).times(Fraction(4))}".to_int() else panic("it's a whole number")
}

fn plainly(ruler: Ruler, need: Need) -> Plain {
  Need { upper, lower, gear, obstacle, distance } = need
  is_more = ruler.exceeds_length(distance)
  Plain { upper, lower, gear, obstacle, quarters: quarters_of(ruler, distance), is_more }
}

fn expect_plain_clearances(gearbox: Gearbox, half_shaft: Int, slack: Int) {
  rooms = plain_rooms(gearbox, slack)
  var rows = List<Plain>(), hits = List<(Plain, Int)>()
  for upper in 1..=line_count {
    for lower in upper + 1..=line_count {
      need = plain_need(gearbox, upper, lower, half_shaft, slack) else continue
      spacings = Set.of(meshes_between(gearbox, upper, lower).map(mesh => spacing_of(mesh, slack)))
      if spacings.size == 0 { rows.push(need) }
      room = rooms.get((upper, lower)) else continue
      is_short = need.quarters > room or (need.quarters == room and need.is_more)
      if is_short and spacings.size <= 1 { hits.push((need, room)) }
    }
  }

  ruler = ruler_of(half_shaft, slack)
  survey = Survey(gearbox, ruler)
  found = find_hits(survey, spacing.find_misfits(gearbox.links))
  expect found.map(hit => (plainly(ruler, hit.need), quarters_of(ruler, hit.room))) == hits
  expect least_spacings(survey).map(need => plainly(ruler, need)) == rows
}

test "hits and least spacings are those of the plain model" (seed: u64) {
  var rng = random.new(seed)
  for half_shaft in [0, 1, 6, 8, 11, 12, 20, 99] {
    gearbox = random_gearbox(edit rng)
    expect_plain_clearances(gearbox, half_shaft, 0)
    expect_plain_clearances(gearbox, half_shaft, 1 + rng.below(12))
  }
}

fn lines_that_hit(gearbox: Gearbox, ruler: Ruler) -> Set<(Int, Int)> {
  hits = find_hits(Survey(gearbox, ruler), spacing.find_misfits(gearbox.links))
  Set.of(hits.map(hit => (hit.need.upper, hit.need.lower)))
}

test "slack never makes two lines hit that had room without it" (seed: u64) {
  var rng = random.new(seed)
  gearbox = random_gearbox(edit rng)
  half_shaft = rng.below(13)
  tight = lines_that_hit(gearbox, ruler_of(half_shaft, 0))
  expect tight.has_all(lines_that_hit(gearbox, ruler_of(half_shaft, 1 + rng.below(12))))
}
