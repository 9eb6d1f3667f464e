// Which lines have to be kept apart, and where the meshes don't allow that.
part proofs/clearance

import ./distance { Distance, Ruler }
import ./gearbox { Gearbox, Link }
import ./needs { Need, Survey, is_largest_need, is_need }
import ./room { Route, Routes, is_room, is_route, is_within, room_is_mutual, route_goes_back }
import ./spacing { Misfit }

// Two lines that need more than the room that they have.
pub data Hit { need: Need, room: Distance }

// Some route of meshes holds the need's two lines nearer than it asks.
pub spec fn is_unmet(gearbox: Gearbox, ruler: Ruler, need: Need) -> Bool {
  is_need(gearbox, need) and any route: Route {
    is_route(gearbox.links, route, need.upper, need.lower)
      and is_within(route.length(ruler), need.distance, ruler)
  }
}

// Every route of meshes from a gear to a shaft that it faces is longer than the gear's tip radius.
// This goes by the teeth and not by the need's distance, so that it can't share a slip in that.
pub spec fn no_gear_reaches_a_center(gearbox: Gearbox, ruler: Ruler) -> Bool {
  every need: Need {
    every route: Route {
      if is_need(gearbox, need)
          and need.obstacle is :shaft(_)
          and is_route(gearbox.links, route, need.upper, need.lower) {
        route.length(ruler) > ruler.half_module_steps(need.gear.teeth + 2)
      }
    }
  }
}

spec fn spans(link: Link, need: Need) -> Bool {
  need.is_between(link.from.position.line, link.to.position.line)
    or need.is_between(link.to.position.line, link.from.position.line)
}

spec fn has_misfit(misfits: [Misfit], need: Need) -> Bool {
  any misfit in misfits { spans(misfit.second, need) }
}

spec fn has_mesh(links: [Link], need: Need) -> Bool {
  any link in links { link.coupling == :mesh and spans(link, need) }
}

spec fn is_real_hit(gearbox: Gearbox, ruler: Ruler, misfits: [Misfit], hit: Hit) -> Bool {
  is_largest_need(gearbox, ruler, hit.need)
    and is_room(gearbox.links, ruler, hit.need.upper, hit.need.lower, hit.room)
    and ruler.steps(hit.need.distance) > ruler.steps(hit.room)
    and not has_misfit(misfits, hit.need)
}

// No hit is made up, and none is missed.
pub spec fn are_hits(gearbox: Gearbox, ruler: Ruler, misfits: [Misfit], hits: [Hit]) -> Bool {
  (every hit in hits { is_real_hit(gearbox, ruler, misfits, hit) }) and every need: Need {
    if is_unmet(gearbox, ruler, need) and not has_misfit(misfits, need) {
      any hit in hits { hit.need.is_between(need.upper, need.lower) }
    }
  }
}

// Just the pairs of lines that have a need and no mesh are listed, each with its largest need.
pub spec fn are_least_spacings(gearbox: Gearbox, ruler: Ruler, listed: [Need]) -> Bool {
  (every need in listed {
    is_largest_need(gearbox, ruler, need) and not has_mesh(gearbox.links, need)
  })
    and every need: Need {
      if is_need(gearbox, need) and not has_mesh(gearbox.links, need) {
        any row in listed { row.is_between(need.upper, need.lower) }
      }
    }
}

// Returns the hits by upper line and then lower line, apart from the lines that have a misfit. It
// looks only within each line's reach, since a long train has too many pairs of lines to try.
pub fn find_hits(survey: Survey, misfits: [Misfit]) -> List<Hit> {
  claim are_hits(survey.gearbox, survey.ruler, misfits, result)

  routes = Routes(survey.gearbox.links)
  clashing = Set.of(misfits.map(misfit => spacing.lines_of(misfit.second)))

  // A pair may be reached from both of its lines.
  var hits = Map<(Int, Int), Hit>()
  for start in 1..survey.gearbox.axes.size + 1 {
    invariant every done in 1..start {
      is_searched(survey.gearbox, survey.ruler, misfits, hits, done)
    }

    reach = survey.reach(start) else continue
    rooms = routes.rooms_from(start, reach, survey.ruler)
    spec earlier = hits
    for line, room in rooms {
      invariant are_kept(survey.gearbox, survey.ruler, misfits, hits)
      invariant every lines, _ in earlier { hits.has(lines) }
      invariant every need: Need {
        other = if need.upper == start { need.lower } else { need.upper }
        if (need.upper == start or need.lower == start)
            and rooms.has(other)
            and not _rest.has(other)
            and is_unmet(survey.gearbox, survey.ruler, need)
            and not has_misfit(misfits, need) {
          hits.has((need.upper, need.lower))
        }
      }

      (upper, lower) = (min(start, line), max(start, line))
      if upper == lower or clashing.has((upper, lower)) { continue }

      // The search may have started from the lower line.
      proof room_is_mutual(survey.gearbox.links, survey.ruler, start, line, room)
      if find_hit(survey, upper, lower, room) is some(hit) { hits[(upper, lower)] = hit }
    }

    proof search_finds_needs(survey.gearbox, survey.ruler, start, reach, rooms)
  }

  proof needs_are_within_reach(survey.gearbox, survey.ruler, misfits, hits)
  hits.values().sorted_by(hit => (hit.need.upper, hit.need.lower))
}

fn find_hit(survey: Survey, upper: Int, lower: Int, room: Distance) -> Hit? {
  proved require upper < lower, is_room(survey.gearbox.links, survey.ruler, upper, lower, room)
  claim if result is some(hit) {
    hit.need.is_between(upper, lower) and is_real_hit(survey.gearbox, survey.ruler, [], hit)
  }

  claim every need: Need {
    if need.is_between(upper, lower) and is_unmet(survey.gearbox, survey.ruler, need) {
      result is not none
    }
  }

  need = try survey.largest_need(upper, lower)
  if survey.ruler.is_longer(need.distance, room) { Hit { need, room } } else { none }
}

// The needs of the lines that no mesh holds apart directly, by upper line and then lower line.
pub fn least_spacings(survey: Survey) -> List<Need> {
  claim are_least_spacings(survey.gearbox, survey.ruler, result)

  meshes = survey.gearbox.links.filter(link => link.coupling == :mesh)
  meshed = Set.of(meshes.map(mesh => spacing.lines_of(mesh)))
  axes = survey.gearbox.axes

  var found = List<Need>()
  for upper in 1..axes.size {
    invariant are_listed(survey.gearbox, survey.ruler, found, upper, 0)

    if axes[upper - 1].stretches.is_empty() { continue }
    for lower in upper + 1..axes.size + 1 {
      invariant are_listed(survey.gearbox, survey.ruler, found, upper, lower)

      need = survey.largest_need(upper, lower) else continue
      if not meshed.has((upper, lower)) { found.push(need) }
    }
  }

  found
}

// How far apart someone sets each two lines, in a ruler's steps. Rounding a real build's distances
// up to whole steps keeps all that's asked of it below.
pub spec data Build { distances: List<List<Int>> }

spec fn Build.has(self, line: Int) -> Bool { 0 <= line < @distances.size }

spec fn Build.between(self, a: Int, b: Int) -> Int {
  row = @distances.get(a) else return 0
  row.get(b) else 0
}

// What's true of any real lines, whether or not they lie in one plane.
spec fn Build.is_possible(self) -> Bool {
  every a in 0..@distances.size {
    @between(a, a) == 0 and every b in 0..@distances.size {
      every c in 0..@distances.size { @between(a, c) <= @between(a, b) + @between(b, c) }
    }
  }
}

// The two lines of each mesh are set at its spacing, slack included.
spec fn Build.lets_gears_mesh(self, links: [Link], ruler: Ruler) -> Bool {
  every link in links {
    (from, to) = (link.from.position.line, link.to.position.line)
    apart = ruler.mesh_steps(link.from.teeth + link.to.teeth)
    if link.coupling == :mesh {
      @has(from) and @has(to) and @between(from, to) == apart and @between(to, from) == apart
    }
  }
}

spec fn Build.meets(self, need: Need, ruler: Ruler) -> Bool {
  @between(need.upper, need.lower) >= ruler.steps(need.distance)
}

// No gear runs into another gear or a shaft.
spec fn Build.is_clear(self, gearbox: Gearbox, ruler: Ruler) -> Bool {
  every need: Need {
    if is_need(gearbox, need) { @meets(need, ruler) }
  }
}

// A gearbox that can be built is never said not to fit.
pub proof fn what_can_be_built_fits(gearbox: Gearbox, ruler: Ruler, hits: [Hit], build: Build) {
  require are_hits(gearbox, ruler, spacing.find_misfits(gearbox.links), hits)
  require build.is_possible(), build.lets_gears_mesh(gearbox.links, ruler)
  require build.is_clear(gearbox, ruler)
  claim spacing.find_misfits(gearbox.links).is_empty() and hits.is_empty()

  if hits.first() is some(hit) {
    prove every route: Route {
      if is_route(gearbox.links, route, hit.need.upper, hit.need.lower) {
        build.between(hit.need.upper, hit.need.lower) <= route.length(ruler)
      }
    } by {
      route_bounds_build(gearbox.links, ruler, build, route, hit.need.upper, hit.need.lower)
    }
  }
}

// If nothing is said not to fit, then whoever keeps to the spacings and the least spacings that
// they were given has no gear run into anything.
pub proof fn what_fits_is_clear(gearbox: Gearbox, ruler: Ruler, listed: [Need], build: Build) {
  require are_hits(gearbox, ruler, [], []), are_least_spacings(gearbox, ruler, listed)
  require build.lets_gears_mesh(gearbox.links, ruler)
  require every need in listed { build.meets(need, ruler) }
  claim build.is_clear(gearbox, ruler)

  prove every need: Need {
    every link in gearbox.links {
      if is_need(gearbox, need) and link.coupling == :mesh and spans(link, need) {
        build.meets(need, ruler)
      }
    }
  } by {
    leg = room.Leg { from: need.upper, to: need.lower, spacing: link.from.teeth + link.to.teeth }
    prove is_route(gearbox.links, Route { legs: [leg] }, need.upper, need.lower)
  }
}
