// Which lines have to be kept apart.
import ./needs { Need, Survey }
import ./spacing

// The needs of the lines that no mesh holds apart directly, by upper line and then lower line.
pub fn least_spacings(survey: Survey) -> List<Need> {
  meshes = survey.gearbox.links.filter(link => link.coupling == :mesh)
  meshed = Set.of(meshes.map(mesh => spacing.lines_of(mesh)))
  axes = survey.gearbox.axes

  var found = List<Need>()
  for upper in 1..axes.size {
    if axes[upper - 1].stretches.is_empty() { continue }
    for lower in upper + 1..axes.size + 1 {
      need = survey.largest_need(upper, lower) else continue
      if not meshed.has((upper, lower)) { found.push(need) }
    }
  }

  found
}
