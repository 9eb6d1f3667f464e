// Which lines have to be kept apart, and where the meshes don't allow that.
import ./distance { Distance }
import ./needs { Need, Survey }
import ./room { Routes }
import ./spacing { Misfit }

// Two lines that need more than the room that they have.
pub data Hit { need: Need, room: Distance }

// Returns the hits by upper line and then lower line, apart from the lines that have a misfit. It
// looks only within each line's reach, since a long train has too many pairs of lines to try.
pub fn find_hits(survey: Survey, misfits: [Misfit]) -> List<Hit> {
  routes = Routes(survey.gearbox.links)
  clashing = Set.of(misfits.map(misfit => spacing.lines_of(misfit.second)))

  // A pair may be reached from both of its lines.
  var hits = Map<(Int, Int), Hit>()
  for start in 1..survey.gearbox.axes.size + 1 {
    reach = survey.reach(start) else continue
    for line, half_modules in routes.rooms_from(start, reach, survey.ruler) {
      (upper, lower) = (min(start, line), max(start, line))
      if upper == lower or clashing.has((upper, lower)) { continue }
      need = survey.largest_need(upper, lower) else continue
      room = Distance { half_modules }
      if survey.ruler.is_longer(need.distance, room) { hits[(upper, lower)] = Hit { need, room } }
    }
  }

  hits.values().sorted_by(hit => (hit.need.upper, hit.need.lower))
}

// The needs of the lines that no mesh holds apart directly, by upper line and then lower line.
pub fn least_spacings(survey: Survey) -> List<Need> {
  meshes = survey.gearbox.links.filter(link => link.coupling == :mesh)
  meshed = Set.of(meshes.map(mesh => spacing.lines_of(mesh)))
  axes = survey.gearbox.axes

  var found = List<Need>()
  for upper in 1..axes.size {
    if axes[upper - 1].stretches.is_empty() { continue }
    for lower in upper + 1..axes.size + 1 {
      need = survey.largest_need(upper, lower) else continue
      if not meshed.has((upper, lower)) { found.push(need) }
    }
  }

  found
}
