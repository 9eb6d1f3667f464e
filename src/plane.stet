// Gears that mesh lie in one plane, however long the run of meshes between them.
part proofs/plane

import ./distance { Distance }
import ./gearbox { Gear, Gearbox, Link, Position }
import ./mistakes { Mistake }
import ./needs { Need, is_need, meshes_with }

// The columns from `first` to `last`.
data Columns { first: Int, last: Int }

// A run's gears from the top down, of which each meshes with the next.
spec data Run { gears: List<Gear> }

spec fn Run.is_in(self, links: [Link]) -> Bool {
  every at in 1..@gears.size { meshes_with(links, @gears[at - 1], @gears[at]) }
}

// The two gears have a need of their own, so the claims on clearances keep them apart.
spec fn are_compared(gearbox: Gearbox, upper: Gear, lower: Gear) -> Bool {
  any need: Need {
    is_need(gearbox, need) and need.gear == upper and need.obstacle == :gear(lower)
  }
}

// All the gears of a run are checked against each other.
pub spec fn are_runs_compared(gearbox: Gearbox) -> Bool {
  every run: Run {
    if run.is_in(gearbox.links) {
      every lower in 0..run.gears.size {
        every upper in 0..lower { are_compared(gearbox, run.gears[upper], run.gears[lower]) }
      }
    }
  }
}

// Gears are compared only if their counts share a column, so all the counts in a run have to.
pub fn check_runs(gearbox: Gearbox) {
  require gearbox.links.all(link => link.from.position.line < link.to.position.line)
  claim if succeeds { are_runs_compared(gearbox) }

  // In this order, each run is followed downward, and the highest mistake is the first one found.
  var meshes = gearbox.links.filter(link => link.coupling == :mesh)
  meshes.sort_by(mesh => (mesh.to.position.line, mesh.to.position.column))

  // The columns that a count shares with all those above it in its run, if that isn't all its own.
  var narrowed = Map<Gear, Columns>()
  for at, mesh in meshes {
    invariant are_own_columns(gearbox, narrowed)
    invariant are_narrowed(gearbox, narrowed, meshes[..at])

    above = narrowed.get(mesh.from) else count_columns(gearbox, mesh.from)

    // No gear of a drawing has two meshes above it, so this finds nothing in `narrowed`. But that's
    // only tested, and the lookup makes the claim true of any gearbox.
    own = narrowed.get(mesh.to) else count_columns(gearbox, mesh.to)
    both = Columns { first: max(above.first, own.first), last: min(above.last, own.last) }
    if both.first > both.last {
      fail Mistake { problem: :out_of_plane, position: mesh.to.position }
    }

    if both != own { narrowed[mesh.to] = both }
  }

  proof narrowed_runs_are_compared(gearbox, narrowed)
}

fn count_columns(gearbox: Gearbox, gear: Gear) -> Columns {
  claim result == columns_at(gearbox, gear.position), is_in_count(gearbox, gear, result)

  stretches = gearbox.axes[gear.position.line - 1].stretches
  count = stretches[stretches.partition_point(stretch => stretch.last < gear.position.column)]
  if count.gear != gear { panic("a gear's position is in its count") }
  Columns { first: count.first, last: count.last }
}
