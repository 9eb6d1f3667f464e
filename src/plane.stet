// Gears that mesh lie in one plane, however long the run of meshes between them.
import ./gearbox { Gear, Gearbox, Link }
import ./needs { Need, is_need, meshes_with }

// Gears from the top down, of which each meshes with the next.
spec data GearRun { gears: List<Gear> }

spec fn GearRun.is_in(self, links: [Link]) -> Bool {
  every at in 1..@gears.size { meshes_with(links, @gears[at - 1], @gears[at]) }
}

// The two gears have a need of their own, so the claims on clearances keep them apart.
spec fn are_compared(gearbox: Gearbox, upper: Gear, lower: Gear) -> Bool {
  any need: Need {
    is_need(gearbox, need) and need.gear == upper and need.obstacle == :gear(lower)
  }
}

// All the gears of a run are checked against each other.
pub spec fn are_runs_compared(gearbox: Gearbox) -> Bool {
  every run: GearRun {
    if run.is_in(gearbox.links) {
      every lower in 0..run.gears.size {
        every upper in 0..lower { are_compared(gearbox, run.gears[upper], run.gears[lower]) }
      }
    }
  }
}
