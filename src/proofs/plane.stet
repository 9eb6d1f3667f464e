// The terms and lemmas that the proofs in plane.stet use.
part of plane

spec fn columns_at(gearbox: Gearbox, position: Position) -> Columns? {
  stretches = (try gearbox.axes.get(position.line - 1)).stretches
  count = try stretches.first_where(stretch => stretch.last >= position.column)
  Columns { first: count.first, last: count.last }
}

spec fn shared_columns(gearbox: Gearbox, narrowed: Map<Gear, Columns>, gear: Gear) -> Columns? {
  narrowed.get(gear) else columns_at(gearbox, gear.position)
}

spec fn is_in_count(gearbox: Gearbox, gear: Gear, columns: Columns) -> Bool {
  1 <= gear.position.line <= gearbox.axes.size
    and any count in gearbox.axes[gear.position.line - 1].stretches {
      count.gear == gear and count.first <= columns.first <= columns.last <= count.last
    }
}

spec fn are_own_columns(gearbox: Gearbox, narrowed: Map<Gear, Columns>) -> Bool {
  every gear, columns in narrowed { is_in_count(gearbox, gear, columns) }
}

// The lower gear shares only columns that the upper one does.
spec fn is_narrowed(
  gearbox: Gearbox,
  narrowed: Map<Gear, Columns>,
  upper: Gear,
  lower: Gear,
) -> Bool {
  upper.position.line < lower.position.line
    and shared_columns(gearbox, narrowed, upper) is some(above)
    and shared_columns(gearbox, narrowed, lower) is some(below)
    and is_in_count(gearbox, upper, above)
    and is_in_count(gearbox, lower, below)
    and above.first <= below.first
    and below.last <= above.last
}

spec fn are_narrowed(gearbox: Gearbox, narrowed: Map<Gear, Columns>, links: [Link]) -> Bool {
  every link in links {
    if link.coupling == :mesh { is_narrowed(gearbox, narrowed, link.from, link.to) }
  }
}

proof fn narrowed_runs_are_compared(gearbox: Gearbox, narrowed: Map<Gear, Columns>) {
  require are_narrowed(gearbox, narrowed, gearbox.links)
  claim are_runs_compared(gearbox)

  prove every run: Run {
    every lower in 0..run.gears.size {
      every upper in 0..lower {
        if run.is_in(gearbox.links) { are_compared(gearbox, run.gears[upper], run.gears[lower]) }
      }
    }
  } by {
    run_is_narrowed(gearbox, narrowed, run, upper, lower)
    gears_face(gearbox, narrowed, run.gears[upper], run.gears[lower])
  }
}

proof fn run_is_narrowed(
  gearbox: Gearbox,
  narrowed: Map<Gear, Columns>,
  run: Run,
  upper: Int,
  lower: Int,
) {
  require are_narrowed(gearbox, narrowed, gearbox.links)
  require run.is_in(gearbox.links), 0 <= upper < lower < run.gears.size
  claim is_narrowed(gearbox, narrowed, run.gears[upper], run.gears[lower])
  decreases lower

  if upper + 1 < lower { run_is_narrowed(gearbox, narrowed, run, upper, lower - 1) }
}

// Each of the two meshes with something, so neither is a sprocket.
proof fn gears_face(gearbox: Gearbox, narrowed: Map<Gear, Columns>, upper: Gear, lower: Gear) {
  require is_narrowed(gearbox, narrowed, upper, lower)
  require any link in gearbox.links { link.coupling == :mesh and link.from == upper }
  require any link in gearbox.links { link.coupling == :mesh and link.to == lower }
  claim are_compared(gearbox, upper, lower)

  teeth = upper.teeth + lower.teeth
  is_mesh = meshes_with(gearbox.links, upper, lower) or meshes_with(gearbox.links, lower, upper)
  distance = if is_mesh {
    Distance { half_modules: teeth, slacks: 1 }
  } else {
    Distance { half_modules: teeth + 4 }
  }

  prove is_need(gearbox, Need {
    upper: upper.position.line,
    lower: lower.position.line,
    gear: upper,
    obstacle: :gear(lower),
    distance,
  })
}
