// How far apart the shafts of meshing gears have to be.
import big { Integer }
import ./fraction { Fraction }
import ./gearbox { Link }

// The two ways that makers give the size of a tooth.
pub type ToothSize =
  | metric(Fraction)     // The module: millimeters of diameter for each tooth.
  | diametral(Fraction)  // The diametral pitch: teeth for each inch of diameter.

pub fn ToothSize.unit(self) -> Str {
  match self {
    :metric(_) => "mm"
    :diametral(_) => "in"
  }
}

// The module, in the tooth size's unit.
pub fn ToothSize.diameter_per_tooth(self) -> Fraction {
  match self {
    :metric(millimeters) => millimeters
    :diametral(pitch) => pitch.inverse()
  }
}

// The distance between the centers of two meshing gears, in the tooth size's unit.
pub fn center_distance(mesh: Link, size: ToothSize) -> Fraction {
  // It's the sum of the two gears' radii.
  spec total = mesh.from.teeth + mesh.to.teeth
  claim match size {
    :metric(millimeters) => result.equals(total * millimeters.top(), 2 * millimeters.bottom())
    :diametral(pitch) => result.equals(total * pitch.bottom(), 2 * pitch.top())
  }

  diameter_per_tooth = size.diameter_per_tooth()
  teeth = Integer.from_int(mesh.from.teeth).add_int(mesh.to.teeth)
  half_teeth = Fraction.of(teeth, Integer.from_int(2))
  distance = half_teeth.times(diameter_per_tooth)
  proof fraction.product_equals(half_teeth, total, 2, diameter_per_tooth, distance)
  distance
}

// How far apart to set a mesh's shafts. `slack` is in the tooth size's unit too.
pub fn with_slack(mesh: Link, size: ToothSize, slack: Fraction?) -> Fraction {
  spec tight = center_distance(mesh, size)
  claim match slack {
    none => result == tight
    some(extra) => result.equals(
      tight.top() * extra.bottom() + extra.top() * tight.bottom(),
      tight.bottom() * extra.bottom(),
    )
  }

  extra = slack else return center_distance(mesh, size)
  center_distance(mesh, size).plus(extra)
}

// Two meshes that need different spacings between the same two lines of the drawing.
pub data Misfit { first: Link, second: Link }

pub spec fn clash(a: Link, b: Link) -> Bool {
  a_lines = (a.from.position.line, a.to.position.line)
  b_lines = (b.from.position.line, b.to.position.line)
  a.coupling == :mesh
    and b.coupling == :mesh
    and (a_lines == b_lines or a_lines == (b_lines.1, b_lines.0))
    and a.from.teeth + a.to.teeth != b.from.teeth + b.to.teeth
}

spec fn is_reported(mesh: Link, misfits: [Misfit]) -> Bool {
  any misfit in misfits { misfit.second == mesh }
}

// Compares each mesh with the first one between its two lines. It goes by lines and not by parts,
// since free gears and shafts that are drawn end to end all share one axis.
pub fn find_misfits(links: [Link]) -> List<Misfit> {
  // No clash is missed: of any two meshes that clash, at least one is reported.
  claim every a in links {
    every b in links {
      if clash(a, b) { is_reported(a, result) or is_reported(b, result) }
    }
  }

  // None is made up.
  claim every misfit in result {
    links.has(misfit.first) and links.has(misfit.second) and clash(misfit.first, misfit.second)
  }

  var first_meshes = Map<(Int, Int), Link>(), misfits = List<Misfit>()
  for at, link in links {
    invariant every lines, mesh in first_meshes {
      links.has(mesh) and mesh.coupling == :mesh and lines_of(mesh) == lines
    }

    invariant every seen in links[..at] {
      if seen.coupling == :mesh and not is_reported(seen, misfits) {
        first_meshes.get(lines_of(seen)) is some(mesh) and total_teeth(mesh) == total_teeth(seen)
      }
    }

    if link.coupling != :mesh { continue }
    first = first_meshes.get_or_insert(lines_of(link), link)
    if total_teeth(first) != total_teeth(link) { misfits.push(Misfit { first, second: link }) }
  }

  misfits
}

// The upper line comes first.
pub fn lines_of(link: Link) -> (Int, Int) {
  from = link.from.position.line
  to = link.to.position.line
  (min(from, to), max(from, to))
}

fn total_teeth(link: Link) -> i128 { i128(link.from.teeth) + link.to.teeth }
