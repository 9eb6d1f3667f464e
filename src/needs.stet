// How far apart two lines have to be, for the gears on each to clear what's on the other.
part proofs/needs

import ./distance { Distance, Ruler }
import ./gearbox { Axis, Gear, Gearbox, Link, Stretch }
import ./spacing

pub type Obstacle = shaft(Size) | gear(Gear)

// `gear` clears `obstacle` if their lines are at least `distance` apart. Of two gears, `gear` is
// the upper one.
pub data Need { upper: Int, lower: Int, gear: Gear, obstacle: Obstacle, distance: Distance }

spec fn touches(link: Link, gear: Gear) -> Bool { link.from == gear or link.to == gear }

// It carries a chain, and meshes with nothing.
spec fn is_sprocket(links: [Link], gear: Gear) -> Bool {
  (any link in links { link.coupling != :mesh and touches(link, gear) })
    and every link in links { not (link.coupling == :mesh and touches(link, gear)) }
}

pub spec fn meshes_with(links: [Link], from: Gear, to: Gear) -> Bool {
  any link in links {
    link.coupling == :mesh and link.from == from and link.to == to
  }
}

spec fn has_gear(links: [Link], stretch: Stretch, gear: Gear) -> Bool {
  stretch.gear == gear and not is_sprocket(links, gear)
}

spec fn share_a_column(a: Stretch, b: Stretch) -> Bool { a.first <= b.last and b.first <= a.last }

// A gear's tip radius is its teeth and 2 more, in half modules. Only gears that mesh may overlap,
// and only they get the slack.
spec fn asks_for(links: [Link], above: Stretch, below: Stretch, need: Need) -> Bool {
  gear = need.gear
  match need.obstacle {
    :gear(other) => has_gear(links, above, gear)
      and has_gear(links, below, other)
      and not need.distance.has_shaft
      and if meshes_with(links, gear, other) or meshes_with(links, other, gear) {
        need.distance.half_modules == gear.teeth + other.teeth and need.distance.slacks == 1
      } else {
        need.distance.half_modules == gear.teeth + other.teeth + 4 and need.distance.slacks == 0
      }
    :shaft(shaft) => need.distance.has_shaft
      and need.distance.slacks == 0
      and need.distance.half_modules == gear.teeth + 2
      and ((has_gear(links, above, gear) and shaft == below.shaft)
        or (has_gear(links, below, gear) and shaft == above.shaft))
  }
}

// The gear faces the obstacle in the drawing, and that's the distance that keeps them apart.
pub spec fn is_need(gearbox: Gearbox, need: Need) -> Bool {
  1 <= need.upper < need.lower <= gearbox.axes.size
    and any above in gearbox.axes[need.upper - 1].stretches {
      any below in gearbox.axes[need.lower - 1].stretches {
        share_a_column(above, below) and asks_for(gearbox.links, above, below, need)
      }
    }
}

pub spec fn Need.is_between(self, upper: Int, lower: Int) -> Bool {
  @upper == upper and @lower == lower
}

pub spec fn is_largest_need(gearbox: Gearbox, ruler: Ruler, need: Need) -> Bool {
  is_need(gearbox, need) and every other: Need {
    if is_need(gearbox, other) and other.is_between(need.upper, need.lower) {
      ruler.steps(other.distance) <= ruler.steps(need.distance)
    }
  }
}

// A gearbox and its sizes, with its links arranged so as to be looked up quickly.
pub type Survey {
  pub readonly gearbox: read Gearbox,
  pub readonly ruler: read Ruler,
  meshes: Set<(Gear, Gear)>,
  sprockets: Set<Gear>,
}
  claim every gear: Gear { @sprockets.has(gear) == is_sprocket(@gearbox.links, gear) }
  claim every from: Gear {
    every to: Gear {
      @meshes.has((from, to)) == meshes_with(@gearbox.links, from, to)
    }
  }

pub fn Survey.new(gearbox: Gearbox, ruler: Ruler) -> Survey {
  claim result.gearbox == gearbox, result.ruler == ruler

  var meshes = Set<(Gear, Gear)>(), sprockets = Set<Gear>()
  for at, link in gearbox.links {
    invariant every gear: Gear {
      sprockets.has(gear)
        == any done in gearbox.links[..at] { done.coupling != :mesh and touches(done, gear) }
    }

    if link.coupling == :mesh { continue }
    sprockets.add(link.from)
    sprockets.add(link.to)
  }

  spec chained = sprockets
  for at, link in gearbox.links {
    invariant every gear: Gear {
      sprockets.has(gear)
        == (chained.has(gear) and every done in gearbox.links[..at] {
          not (done.coupling == :mesh and touches(done, gear))
        })
    }

    invariant every from: Gear {
      every to: Gear {
        meshes.has((from, to)) == meshes_with(gearbox.links[..at], from, to)
      }
    }

    if link.coupling != :mesh { continue }
    meshes.add((link.from, link.to))
    sprockets.swap_remove(link.from)
    sprockets.swap_remove(link.to)
  }

  Survey { gearbox, ruler, meshes, sprockets }
}

// Goes along both lines from left to right, so that the leftmost need wins a tie.
pub fn Survey.largest_need(self, upper: Int, lower: Int) -> Need? {
  proved require upper < lower
  claim if result is some(need) {
    need.is_between(upper, lower) and is_largest_need(@gearbox, @ruler, need)
  }

  claim every need: Need {
    if is_need(@gearbox, need) and need.is_between(upper, lower) { result is not none }
  }

  above = @gearbox.axes[upper - 1].stretches
  below = @gearbox.axes[lower - 1].stretches

  // So a stretch that ends first shares no column with the other line's later ones.
  proof stretches_are_apart(@gearbox.axes[upper - 1])
  proof stretches_are_apart(@gearbox.axes[lower - 1])

  var largest: Need? = none, top = 0, bottom = 0
  while top < above.size and bottom < below.size {
    invariant if largest is some(need) { need.is_between(upper, lower) and is_need(@gearbox, need) }
    invariant every a in 0..above.size {
      every b in 0..below.size {
        if (a < top or b < bottom) and share_a_column(above[a], below[b]) {
          covers(@gearbox.links, @ruler, largest, above[a], below[b])
        }
      }
    }

    if above[top].first <= below[bottom].last and below[bottom].first <= above[top].last {
      largest = @larger(largest, @need_of(upper, lower, above[top], below[bottom]))
    }

    if above[top].last <= below[bottom].last { top += 1 } else { bottom += 1 }
  }

  largest
}

// It's one of the need's two lines, and has a gear as large as the need's largest.
pub spec fn answers_for(gearbox: Gearbox, need: Need, line: Int) -> Bool {
  teeth = match need.obstacle {
    :gear(other) => max(need.gear.teeth, other.teeth)
    :shaft(_) => need.gear.teeth
  }

  (line == need.upper or line == need.lower)
    and 1 <= line <= gearbox.axes.size
    and any stretch in gearbox.axes[line - 1].stretches {
      stretch.gear is some(gear) and gear.teeth == teeth and not is_sprocket(gearbox.links, gear)
    }
}

// At least what a line's gears can need, against a shaft or a gear that's no larger. So no need is
// more than the reach of both its lines.
pub fn Survey.reach(self, line: Int) -> Distance? {
  claim every need: Need {
    if is_need(@gearbox, need) and answers_for(@gearbox, need, line) {
      result is some(reach) and @ruler.steps(need.distance) <= @ruler.steps(reach)
    }
  }

  gears = @gearbox.axes[line - 1].stretches.filter_map(stretch => @gear_on(stretch))
  radius = tip_radius(try gears.max_by(gear => gear.teeth))
  to_gear = Distance { half_modules: 2 * radius, slacks: 1 }
  to_shaft = Distance { half_modules: radius, has_shaft: true }
  prove every need: Need {
    if is_need(@gearbox, need) and answers_for(@gearbox, need, line) {
      if need.distance.has_shaft {
        need.distance.half_modules <= radius and need.distance.slacks == 0
      } else {
        need.distance.half_modules <= 2 * radius and need.distance.slacks <= 1
      }
    }
  }

  if @ruler.is_longer(to_shaft, to_gear) { to_shaft } else { to_gear }
}

// The first wins a tie.
fn Survey.larger(self, first: Need?, second: Need?) -> Need? {
  (some(a), some(b)) = (first, second) else return first else second
  if @ruler.is_longer(b.distance, a.distance) { b } else { a }
}

// The largest need of two stretches that share a column. A tie goes to two gears, and then to the
// upper gear.
fn Survey.need_of(self, upper: Int, lower: Int, above: Stretch, below: Stretch) -> Need? {
  claim if result is some(need) {
    need.is_between(upper, lower) and asks_for(@gearbox.links, above, below, need)
  }

  claim covers(@gearbox.links, @ruler, result, above, below)

  top = @gear_on(above)
  bottom = @gear_on(below)
  to_shaft = @larger(
    top.map(gear => shaft_need(upper, lower, gear, below.shaft)),
    bottom.map(gear => shaft_need(upper, lower, gear, above.shaft)),
  )

  (some(gear), some(other)) = (top, bottom) else return to_shaft
  to_gear = Need { upper, lower, gear, obstacle: :gear(other), distance: @between(gear, other) }
  @larger(to_gear, to_shaft)
}

// A sprocket's size isn't known, so it counts only as shaft.
fn Survey.gear_on(self, stretch: Stretch) -> Gear? {
  claim every gear: Gear { (result == gear) == has_gear(@gearbox.links, stretch, gear) }

  gear = try stretch.gear
  if @sprockets.has(gear) { none } else { gear }
}

fn Survey.between(self, a: Gear, b: Gear) -> Distance {
  if @meshes.has((a, b)) or @meshes.has((b, a)) {
    spacing.between(a, b)
  } else {
    Distance { half_modules: tip_radius(a) + tip_radius(b) }
  }
}

fn shaft_need(upper: Int, lower: Int, gear: Gear, shaft: Size) -> Need {
  distance = Distance { half_modules: tip_radius(gear), has_shaft: true }
  Need { upper, lower, gear, obstacle: :shaft(shaft), distance }
}

// In half modules.
fn tip_radius(gear: Gear) -> i128 { i128(gear.teeth) + 2 }
