// Decides whether a gearbox's slack is refused, and whether the gearbox is sound. The module report
// puts that into words.
import ./clearance { Hit }
import ./distance { Distance, Ruler }
import ./gearbox { Gearbox }
import ./motion { Motion }
import ./needs { Need, Survey }
import ./setup { Setup }
import ./spacing { Misfit }

// More than this would pull teeth out of mesh.
pub const most_slack = Distance { half_modules: 1 }

// No mesh's spacing is more than half a module beyond its gears' pitch radii.
pub spec fn teeth_stay_in_mesh(gearbox: Gearbox, ruler: Ruler) -> Bool {
  every link in gearbox.links {
    teeth = link.from.teeth + link.to.teeth
    if link.coupling == :mesh {
      ruler.mesh_steps(teeth) <= ruler.half_module_steps(teeth + 1)
    }
  }
}

pub fn has_too_much_slack(gearbox: Gearbox, setup: Setup) -> Bool {
  claim result == not teeth_stay_in_mesh(gearbox, setup.ruler())
  claim if setup.slack is none { not result }

  setup.ruler().is_longer(Distance { half_modules: 0, slacks: 1 }, most_slack)
    and gearbox.links.any(link => link.coupling == :mesh)
}

// All that's worked out about a gearbox.
pub data Findings {
  solved: Motion,
  misfits: List<Misfit>,
  hits: List<Hit>,
  least_spacings: List<Need>,
}

pub fn Findings.is_sound(self) -> Bool {
  @solved.locks.is_empty() and @misfits.is_empty() and @hits.is_empty()
}

// No two meshes clash, and no two lines need more than their room.
spec fn fits(gearbox: Gearbox, ruler: Ruler) -> Bool {
  (every a in gearbox.links {
    every b in gearbox.links { not spacing.clash(a, b) }
  }) and every need: Need { not clearance.is_unmet(gearbox, ruler, need) }
}

pub fn examine(gearbox: Gearbox, setup: Setup) -> Findings {
  claim result.solved == motion.solve(gearbox)
  claim result.misfits == spacing.find_misfits(gearbox.links)
  claim clearance.are_hits(gearbox, setup.ruler(), result.misfits, result.hits)
  claim (result.misfits.is_empty() and result.hits.is_empty()) == fits(gearbox, setup.ruler())
  claim if setup.shows_clearances {
    clearance.are_least_spacings(gearbox, setup.ruler(), result.least_spacings)
  } else {
    result.least_spacings.is_empty()
  }

  // A gearbox is sound just when nothing in it is locked, and it fits.
  claim result.is_sound()
    == (not motion.solve(gearbox).movements.has(:locked) and fits(gearbox, setup.ruler()))

  // However thin the shafts are, a sound gearbox leaves some room for them.
  claim if result.is_sound() { clearance.no_gear_reaches_a_center(gearbox, setup.ruler()) }

  ruler = setup.ruler()
  survey = Survey(gearbox, ruler)
  misfits = spacing.find_misfits(gearbox.links)
  hits = clearance.find_hits(survey, misfits)
  prove if misfits.first() is some(misfit) {
    spacing.clash(misfit.first, misfit.second) and not fits(gearbox, ruler)
  }

  prove if hits.first() is some(hit) { clearance.is_unmet(gearbox, ruler, hit.need) }
  proof clearance.met_needs_keep_centers_clear(gearbox, ruler)

  Findings {
    solved: motion.solve(gearbox),
    misfits,
    hits,
    least_spacings: if setup.shows_clearances { clearance.least_spacings(survey) } else { [] },
  }
}
