// Turns a drawing into a gearbox, by following its upright marks from one gear to the next.
part proofs/drawing

import ./comments { has_strand_beside, is_commented_out, no_comment_parts_gears }
import ./gearbox { Gearbox, Link, Position }
import ./mistakes { Mistake, NoMotor }
import ./plane
import ./sketch { Cell, Sketch }
import ./strands { Side, Span, Strand, covers_line, find_strands, is_whole_strand, span_of }

// For each side of a gear that has a strand, the far end of that strand.
type StrandEnds = Map<(Size, Side), Position>

// A bar that heads for this place leads to nothing, even if it's taken to go on behind a name.
spec fn is_dead_end(drawn: Sketch, line: Int, column: Int, onward: Int) -> Bool {
  (drawn.at(line, column), drawn.at(line + onward, column)) is (:blank | :comment, _)
    | (:name, :blank | :comment | :shaft)
}

// Bars that go from a tooth count to its gear's rim, where they touch nothing.
spec fn is_rim(drawn: Sketch, span: Span) -> Bool {
  span.is_unbroken(drawn)
    and span.coupling(drawn) == :mesh
    and ((drawn.at(span.above, span.column) is :gear(_)
        and is_dead_end(drawn, span.below, span.column, 1))
      or (drawn.at(span.below, span.column) is :gear(_)
        and is_dead_end(drawn, span.above, span.column, -1)))
}

// Bars that would join two gears, if names weren't written across them.
spec fn is_hidden_mesh(drawn: Sketch, span: Span) -> Bool {
  drawn.at(span.above, span.column) is :gear(_)
    and drawn.at(span.below, span.column) is :gear(_)
    and span.has(drawn, :bar)
    and span.has(drawn, :name)
    and every line in span.above + 1..span.below { drawn.at(line, span.column) is :bar | :name }
}

// A bar down from one gear and a bar up from another, and a column that their counts may share.
spec data BarPair { down: Span, up: Span, column: Int }

// One gear is above the other, and their bars leave no line clear between them, but join nothing.
spec fn BarPair.is_missed_mesh(self, drawn: Sketch) -> Bool {
  upper = drawn.at(@down.above, @column)
  lower = drawn.at(@up.below, @column)
  upper is :gear(_)
    and lower is :gear(_)
    and @down.above < @up.below
    and drawn.at(@down.above, @down.column) == upper
    and drawn.at(@up.below, @up.column) == lower
    and is_rim(drawn, @down)
    and is_rim(drawn, @up)
    and every line in @down.above + 1..@up.below {
      @down.covers(line, @down.column) or @up.covers(line, @up.column)
    }
}

spec fn is_used(drawn: Sketch, line: Int, column: Int) -> Bool {
  any span: Span {
    span.covers(line, column) and (span.joins_gears(drawn) or is_rim(drawn, span))
  }
}

// No link is made up, none is missed, and every upright mark is in a link or a gear's own bar.
spec fn are_drawn(drawn: Sketch, links: [Link]) -> Bool {
  (every link in links {
    any span: Span { span.shows(drawn, link) }
  })
    and (every span: Span {
      if span.joins_gears(drawn) {
        any link in links { span.shows(drawn, link) }
      }
    })
    and every row, cells in drawn.rows {
      every index, cell in cells {
        if cell is :bar | :dots | :cross { is_used(drawn, row + 1, index + 1) }
      }
    }
}

pub fn read(text: Str) -> Gearbox {
  claim if succeeds {
    sketch.read(text) returns drawn
      and result.parts == drawn.parts
      and result.axes == drawn.axes
      and are_drawn(drawn, result.links)
      and no_comment_parts_gears(drawn, result.links)
      and (every bars: BarPair { not bars.is_missed_mesh(drawn) })
      and every span: Span { not is_hidden_mesh(drawn, span) }
  }

  claim if succeeds { plane.are_runs_compared(result) }

  drawn = sketch.read(text)
  links = find_links(drawn)
  motor = drawn.find_shaft("motor") else fail NoMotor {}
  gearbox = Gearbox { parts: drawn.parts, links, motor, axes: drawn.axes }
  plane.check_runs(gearbox)  // This comes last, since any other mistake is shown first.
  gearbox
}

fn find_links(drawn: Sketch) -> List<Link> {
  claim if succeeds {
    are_drawn(drawn, result)
      and no_comment_parts_gears(drawn, result)
      and every bars: BarPair { not bars.is_missed_mesh(drawn) }
  }

  strands = find_strands(drawn)
  comments.check(drawn, strands)  // This comes first, since a comment can make a bar look stray.

  var links = List<Link>(), strand_ends = StrandEnds()
  for at, strand in strands {
    invariant every done in strands[..at] { are_ends_kept(drawn, strand_ends, span_of(done)) }

    if link_of(drawn, strand, edit strand_ends) is some(link) { links.push(link) }
  }

  check_missed_meshes(drawn, strand_ends)

  proof strands_give_all_links(drawn, strands, links)
  proof strands_beside_comments_are_links(drawn, strands, links)
  links
}

// Returns none if the strand is just one gear's bar.
fn link_of(drawn: Sketch, strand: Strand, edit strand_ends: StrandEnds) -> Link? {
  proved require is_whole_strand(drawn, strand)
  claim if succeeds {
    if result is some(link) {
      span_of(strand).shows(drawn, link)
    } else {
      is_rim(drawn, span_of(strand))
    }
  }

  claim if succeeds {
    are_ends_kept(drawn, strand_ends, span_of(strand))
      and every key, end in old strand_ends { strand_ends.get(key) == end }
  }

  coupling = strand.coupling()
  upper = gear_at_end(drawn, strand, :above, edit strand_ends)
  lower = gear_at_end(drawn, strand, :below, edit strand_ends)
  match (upper, lower) {
    (some(from), some(to)) => return Link { coupling, from: drawn.gears[from], to: drawn.gears[to] }
    (none, _) if strand.is_chain() => fail Mistake { problem: :loose_chain, position: strand.top }
    (_, none) if strand.is_chain() => fail Mistake {
      problem: :loose_chain,
      position: strand.end(:below),
    }
    (some(_), none) => check_rim(drawn, strand, :below)
    (none, some(_)) => check_rim(drawn, strand, :above)
    (none, none) => fail Mistake { problem: :stray_bar, position: strand.top }
  }

  none
}

// Returns the gear that's just past one end of a strand, if there is one. A gear stands in one
// column, so `strand_ends` keeps a wide tooth count from having two strands on the same side.
fn gear_at_end(drawn: Sketch, strand: Strand, side: Side, edit strand_ends: StrandEnds) -> Size? {
  position = strand.end(side)
  match drawn.cell(position.moved(side.lines)) {
    :gear(gear) => {
      away = side.opposite()
      if strand_ends.has((gear, away)) { fail Mistake { problem: :two_columns, position } }
      strand_ends[(gear, away)] = strand.end(away)
      gear
    }
    :shaft if not strand.is_chain() => fail Mistake { problem: :bar_hits_shaft, position }
    else => none
  }
}

// A bar that touches nothing ends at its gear's rim. If it's one column from touching, or only a
// name is in between, that's likely to be a slip, and reading it as a gap could hide a lock.
fn check_rim(drawn: Sketch, strand: Strand, side: Side) {
  position = strand.end(side)
  next = position.moved(side.lines)
  for columns in [-1, 1] {
    if drawn.cell(next.moved(0, columns)) is :bar | :gear(_) {
      fail Mistake { problem: :near_miss, position }
    }
  }

  beyond = drawn.cell(next.moved(side.lines))
  if drawn.cell(next) is :name and beyond is not :blank | :comment | :shaft {
    fail Mistake { problem: :name_in_the_way, position }
  }
}

// If two counts share a column, and their gears' own bars leave no line clear between them, the
// gears were likely meant to mesh, however many columns apart the bars are.
fn check_missed_meshes(drawn: Sketch, strand_ends: StrandEnds) {
  proved require every span: Span {
    if is_rim(drawn, span) { are_ends_kept(drawn, strand_ends, span) }
  }

  claim if succeeds {
    every bars: BarPair { not bars.is_missed_mesh(drawn) }
  }

  proof missed_bars_reach(drawn)

  // For each column, the lowest rim of the gears whose counts have been passed in it.
  var lowest_rims = Map<Size, Position>()
  for row, cells in drawn.rows {
    for index, cell in cells {
      invariant every bars: BarPair {
        is_passed(drawn, lowest_rims, bars, if bars.column <= index { row + 1 } else { row })
      }

      :gear(gear) = cell else continue
      lowest = lowest_rims.get(index)
      if lowest is some(position)
          and rim_of(drawn, strand_ends, gear, :above) is some(top)
          and top.line <= position.line + 1 {
        fail Mistake { problem: :near_miss, position }
      }

      bottom = rim_of(drawn, strand_ends, gear, :below) else continue
      if bottom.line > (lowest?.line else 0) { lowest_rims[index] = bottom }
    }
  }
}

// Returns where a gear's own bar ends, or none if that side is bare or joins another gear.
fn rim_of(drawn: Sketch, strand_ends: StrandEnds, gear: Size, side: Side) -> Position? {
  end = try strand_ends.get((gear, side))
  if drawn.cell(end.moved(side.lines)) is :gear(_) { none } else { end }
}
