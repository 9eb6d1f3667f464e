// How far apart two lines have to be, for the gears on each to clear what's on the other.
import ./distance { Distance, Ruler }
import ./gearbox { Axis, Gear, Gearbox, Link, Stretch }

pub type Obstacle = shaft(Size) | gear(Gear)

// `gear` clears `obstacle` if their lines are at least `distance` apart. Of two gears, `gear` is
// the upper one.
pub data Need { upper: Int, lower: Int, gear: Gear, obstacle: Obstacle, distance: Distance }

// A gearbox and its sizes, with its links arranged so as to be looked up quickly.
pub type Survey {
  pub readonly gearbox: read Gearbox,
  pub readonly ruler: read Ruler,
  meshes: Set<(Gear, Gear)>,
  sprockets: Set<Gear>,
}

pub fn Survey.new(gearbox: Gearbox, ruler: Ruler) -> Survey {
  var meshes = Set<(Gear, Gear)>(), sprockets = Set<Gear>()
  for link in gearbox.links {
    if link.coupling == :mesh { continue }
    sprockets.add(link.from)
    sprockets.add(link.to)
  }

  for link in gearbox.links {
    if link.coupling != :mesh { continue }
    meshes.add((link.from, link.to))
    sprockets.swap_remove(link.from)
    sprockets.swap_remove(link.to)
  }

  Survey { gearbox, ruler, meshes, sprockets }
}

// Goes along both lines from left to right, so that the leftmost need wins a tie.
pub fn Survey.largest_need(self, upper: Int, lower: Int) -> Need? {
  above = @gearbox.axes[upper - 1].stretches
  below = @gearbox.axes[lower - 1].stretches
  var largest: Need? = none, top = 0, bottom = 0
  while top < above.size and bottom < below.size {
    if above[top].first <= below[bottom].last and below[bottom].first <= above[top].last {
      for need in @needs_of(upper, lower, above[top], below[bottom]) {
        if need is some(found) and @is_larger(found, largest) { largest = found }
      }
    }

    if above[top].last <= below[bottom].last { top += 1 } else { bottom += 1 }
  }

  largest
}

// The most that a line's gears can need, against a shaft or a gear that's no larger. So no need is
// more than the reach of both its lines.
pub fn Survey.reach(self, line: Int) -> Distance? {
  gears = @gearbox.axes[line - 1].stretches.filter_map(stretch => @gear_on(stretch))
  radius = tip_radius(try gears.max_by(gear => gear.teeth))
  to_gear = Distance { half_modules: 2 * radius }
  to_shaft = Distance { half_modules: radius, has_shaft: true }
  if @ruler.is_longer(to_shaft, to_gear) { to_shaft } else { to_gear }
}

fn Survey.is_larger(self, need: Need, other: Need?) -> Bool {
  known = other else return true
  @ruler.is_longer(need.distance, known.distance)
}

// What two stretches that share a column may need, in the order that settles a tie.
fn Survey.needs_of(self, upper: Int, lower: Int, above: Stretch, below: Stretch) -> [Need?; 3] {
  top = @gear_on(above)
  bottom = @gear_on(below)
  two_gears: Need? = match (top, bottom) {
    (some(gear), some(other)) => Need {
      upper,
      lower,
      gear,
      obstacle: :gear(other),
      distance: @between(gear, other),
    }
    else => none
  }

  [
    two_gears,
    top.map(gear => shaft_need(upper, lower, gear, below.shaft)),
    bottom.map(gear => shaft_need(upper, lower, gear, above.shaft)),
  ]
}

// A sprocket's size isn't known, so it counts only as shaft.
fn Survey.gear_on(self, stretch: Stretch) -> Gear? {
  gear = try stretch.gear
  if @sprockets.has(gear) { none } else { gear }
}

fn Survey.between(self, a: Gear, b: Gear) -> Distance {
  if @meshes.has((a, b)) or @meshes.has((b, a)) {
    Distance { half_modules: i128(a.teeth) + b.teeth }
  } else {
    Distance { half_modules: tip_radius(a) + tip_radius(b) }
  }
}

fn shaft_need(upper: Int, lower: Int, gear: Gear, shaft: Size) -> Need {
  distance = Distance { half_modules: tip_radius(gear), has_shaft: true }
  Need { upper, lower, gear, obstacle: :shaft(shaft), distance }
}

// In half modules.
fn tip_radius(gear: Gear) -> i128 { i128(gear.teeth) + 2 }
