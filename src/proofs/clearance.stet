// The terms and lemmas that the proofs in clearance.stet use.
part of clearance

// Each hit so far is real, and is kept under its own two lines.
spec fn are_kept(
  gearbox: Gearbox,
  ruler: Ruler,
  misfits: [Misfit],
  hits: Map<(Int, Int), Hit>,
) -> Bool {
  every lines, hit in hits {
    hit.need.is_between(lines.0, lines.1) and is_real_hit(gearbox, ruler, misfits, hit)
  }
}

// There's a hit for each unmet need that this line answers for.
spec fn is_searched(
  gearbox: Gearbox,
  ruler: Ruler,
  misfits: [Misfit],
  hits: Map<(Int, Int), Hit>,
  line: Int,
) -> Bool {
  every need: Need {
    if is_unmet(gearbox, ruler, need)
        and not has_misfit(misfits, need)
        and needs.answers_for(gearbox, need, line) {
      hits.has((need.upper, need.lower))
    }
  }
}

proof fn search_finds_needs(
  gearbox: Gearbox,
  ruler: Ruler,
  start: Int,
  reach: Distance,
  rooms: Map<Int, Distance>,
) {
  require every need: Need {
    if is_need(gearbox, need) and needs.answers_for(gearbox, need, start) {
      ruler.steps(need.distance) <= ruler.steps(reach)
    }
  }

  require every line: Int {
    every route: Route {
      if is_route(gearbox.links, route, start, line)
          and is_within(route.length(ruler), reach, ruler) {
        rooms.has(line)
      }
    }
  }

  claim every need: Need {
    if is_unmet(gearbox, ruler, need) and needs.answers_for(gearbox, need, start) {
      rooms.has(if need.upper == start { need.lower } else { need.upper })
    }
  } by {
    prove every route: Route {
      if need.upper != start
          and is_route(gearbox.links, route, need.upper, need.lower)
          and is_within(route.length(ruler), need.distance, ruler) {
        rooms.has(need.upper)
      }
    } by {
      route_goes_back(gearbox.links, ruler, route, need.upper, need.lower)
    }
  }
}

proof fn needs_are_within_reach(
  gearbox: Gearbox,
  ruler: Ruler,
  misfits: [Misfit],
  hits: Map<(Int, Int), Hit>,
) {
  require every line in 1..gearbox.axes.size + 1 {
    is_searched(gearbox, ruler, misfits, hits, line)
  }

  claim every need: Need {
    if is_unmet(gearbox, ruler, need) and not has_misfit(misfits, need) {
      hits.has((need.upper, need.lower))
    }
  } by {
    // The search from the line with the larger gear found it.
    needs.a_line_answers(gearbox, need)
  }
}

// What least_spacings knows, once it has tried the pairs of lines before this one.
spec fn are_listed(gearbox: Gearbox, ruler: Ruler, listed: [Need], upper: Int, lower: Int) -> Bool {
  (every need in listed {
    is_largest_need(gearbox, ruler, need) and not has_mesh(gearbox.links, need)
  })
    and every need: Need {
      is_tried = need.upper < upper or (need.upper == upper and need.lower < lower)
      if is_tried and is_need(gearbox, need) and not has_mesh(gearbox.links, need) {
        any row in listed { row.is_between(need.upper, need.lower) }
      }
    }
}

// Two lines are never farther apart than a route of meshes between them is long.
proof fn route_bounds_build(
  links: [Link],
  ruler: Ruler,
  build: Build,
  route: Route,
  start: Int,
  end: Int,
) {
  require build.is_possible(), build.lets_gears_mesh(links, ruler)
  require is_route(links, route, start, end)
  claim build.between(start, end) <= route.length(ruler)
  decreases route.legs.size

  if route.legs.last() is some(leg) {
    shorter = Route { legs: route.legs[..route.legs.size - 1] }
    route_bounds_build(links, ruler, build, shorter, start, leg.from)
  }
}

pub proof fn met_needs_keep_centers_clear(gearbox: Gearbox, ruler: Ruler) {
  claim if (every need: Need { not is_unmet(gearbox, ruler, need) }) {
    no_gear_reaches_a_center(gearbox, ruler)
  }

  prove every need: Need {
    if is_need(gearbox, need) and need.obstacle is :shaft(_) {
      ruler.steps(need.distance) > ruler.half_module_steps(need.gear.teeth + 2)
    }
  }
}
