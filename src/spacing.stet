// How far apart the shafts of meshing gears have to be.
part proofs/spacing

import ./distance { Distance, Ruler, ToothSize }
import ./fraction { Fraction }
import ./gearbox { Gear, Link }

// The spacing of two gears that mesh, which is both their pitch radii and the slack. This is what's
// printed, and what clearances are checked at.
pub fn between(a: Gear, b: Gear) -> Distance {
  Distance { half_modules: i128(a.teeth) + b.teeth, slacks: 1 }
}

pub fn of_mesh(mesh: Link) -> Distance { between(mesh.from, mesh.to) }

// The length is `over / under`, and any slack.
spec fn is_with_slack(length: Fraction, over: Int, under: Int, slack: Fraction?) -> Bool {
  extra = slack else return length.equals(over, under)
  length.equals(over * extra.bottom() + extra.top() * under, under * extra.bottom())
}

// In millimeters or inches, a mesh's spacing is the sum of its gears' pitch radii, plus exactly the
// slack, whatever the shafts' diameter.
pub proof fn is_radii_and_slack(mesh: Link, size: ToothSize, shaft: Fraction?, slack: Fraction?) {
  teeth = mesh.from.teeth + mesh.to.teeth
  claim if Ruler(size, shaft, slack) returns ruler and ruler.length(of_mesh(mesh)) returns length {
    match size {
      :metric(millimeters) =>
        is_with_slack(length, teeth * millimeters.top(), 2 * millimeters.bottom(), slack)
      :diametral(pitch) => is_with_slack(length, teeth * pitch.bottom(), 2 * pitch.top(), slack)
    }
  }

  if Ruler(size, shaft, slack) returns ruler and ruler.length(of_mesh(mesh)) returns length {
    match size {
      :metric(millimeters) =>
        steps_add_up(length, ruler, teeth, millimeters.top(), millimeters.bottom(), slack)
      :diametral(pitch) => steps_add_up(length, ruler, teeth, pitch.bottom(), pitch.top(), slack)
    }
  }
}

// Two meshes that need different spacings between the same two lines of the drawing.
pub data Misfit { first: Link, second: Link }

pub spec fn clash(a: Link, b: Link) -> Bool {
  a_lines = (a.from.position.line, a.to.position.line)
  b_lines = (b.from.position.line, b.to.position.line)
  a.coupling == :mesh
    and b.coupling == :mesh
    and (a_lines == b_lines or a_lines == (b_lines.1, b_lines.0))
    and a.from.teeth + a.to.teeth != b.from.teeth + b.to.teeth
}

spec fn is_reported(mesh: Link, misfits: [Misfit]) -> Bool {
  any misfit in misfits { misfit.second == mesh }
}

// Compares each mesh with the first one between its two lines. It goes by lines and not by parts,
// since free gears and shafts that are drawn end to end all share one axis.
pub fn find_misfits(links: [Link]) -> List<Misfit> {
  // No clash is missed: of any two meshes that clash, at least one is reported.
  claim every a in links {
    every b in links {
      if clash(a, b) { is_reported(a, result) or is_reported(b, result) }
    }
  }

  // None is made up.
  claim every misfit in result {
    links.has(misfit.first) and links.has(misfit.second) and clash(misfit.first, misfit.second)
  }

  var first_meshes = Map<(Int, Int), Link>(), misfits = List<Misfit>()
  for at, link in links {
    invariant every lines, mesh in first_meshes {
      links.has(mesh) and mesh.coupling == :mesh and lines_of(mesh) == lines
    }

    invariant every seen in links[..at] {
      if seen.coupling == :mesh and not is_reported(seen, misfits) {
        first_meshes.get(lines_of(seen)) is some(mesh) and of_mesh(mesh) == of_mesh(seen)
      }
    }

    if link.coupling != :mesh { continue }
    first = first_meshes.get_or_insert(lines_of(link), link)
    if of_mesh(first) != of_mesh(link) { misfits.push(Misfit { first, second: link }) }
  }

  misfits
}

// The upper line comes first.
pub fn lines_of(link: Link) -> (Int, Int) {
  from = link.from.position.line
  to = link.to.position.line
  (min(from, to), max(from, to))
}
