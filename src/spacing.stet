// How far apart the shafts of meshing gears have to be.
import big { Integer }
import ./fraction { Fraction }
import ./gearbox { Link }

// The two ways that makers give the size of a tooth.
pub type ToothSize =
  | metric(Fraction)     // The module: millimeters of diameter for each tooth.
  | diametral(Fraction)  // The diametral pitch: teeth for each inch of diameter.

pub fn ToothSize.unit(self) -> Str {
  match self {
    :metric(_) => "mm"
    :diametral(_) => "in"
  }
}

// The distance between the centers of two meshing gears, in the tooth size's unit.
pub fn center_distance(mesh: Link, size: ToothSize) -> Fraction {
  diameter_per_tooth = match size {
    :metric(millimeters) => millimeters
    :diametral(pitch) => pitch.inverse()
  }

  teeth = Integer.from_int(mesh.from.teeth).add_int(mesh.to.teeth)
  Fraction.of(teeth, Integer.from_int(2)).times(diameter_per_tooth)
}

// Two meshes that need different spacings between the same two lines of the drawing.
pub data Misfit { first: Link, second: Link }

// Compares each mesh with the first one between its two lines. It goes by lines and not by parts,
// since free gears and shafts that are drawn end to end all share one axis.
pub fn find_misfits(links: [Link]) -> List<Misfit> {
  var first_meshes = Map<(Int, Int), Link>(), misfits = List<Misfit>()
  for link in links {
    if link.coupling != :mesh { continue }
    first = first_meshes.get_or_insert(lines_of(link), link)
    if total_teeth(first) != total_teeth(link) { misfits.push(Misfit { first, second: link }) }
  }

  misfits
}

fn lines_of(link: Link) -> (Int, Int) {
  from = link.from.position.line
  to = link.to.position.line
  (min(from, to), max(from, to))
}

fn total_teeth(link: Link) -> i128 { i128(link.from.teeth) + link.to.teeth }
