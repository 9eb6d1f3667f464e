// A bar that touches nothing ends at its gear's rim. This refuses one that was likely meant to
// touch, since reading it as a gap could hide a lock.
//
// There are two kinds of near miss. `check_end` sees from one bar that it's a column from touching.
// `check_pairs` finds bars that are farther apart, for which it needs all the bars at once.
part proofs/rims

import ./gearbox { Position }
import ./mistakes { Mistake }
import ./sketch { Sketch }
import ./strands { Side, Span, Strand, StrandEnds }

// A bar that heads for this place leads to nothing, even if it's taken to go on behind a name.
spec fn is_dead_end(drawn: Sketch, line: Int, column: Int, onward: Int) -> Bool {
  (drawn.at(line, column), drawn.at(line + onward, column)) is (:blank | :comment, _)
    | (:name, :blank | :comment | :shaft)
}

// Bars that go from a tooth count to its gear's rim, where they touch nothing.
pub spec fn is_rim(drawn: Sketch, span: Span) -> Bool {
  span.is_unbroken(drawn)
    and span.coupling(drawn) == :mesh
    and ((drawn.at(span.above, span.column) is :gear(_)
        and is_dead_end(drawn, span.below, span.column, 1))
      or (drawn.at(span.below, span.column) is :gear(_)
        and is_dead_end(drawn, span.above, span.column, -1)))
}

// Bars that would join two gears, if names weren't written across them.
pub spec fn is_hidden_mesh(drawn: Sketch, span: Span) -> Bool {
  drawn.at(span.above, span.column) is :gear(_)
    and drawn.at(span.below, span.column) is :gear(_)
    and span.has(drawn, :bar)
    and span.has(drawn, :name)
    and every line in span.above + 1..span.below { drawn.at(line, span.column) is :bar | :name }
}

// Refuses a bar whose free end is one column from touching, or has only a name in its way.
pub fn check_end(drawn: Sketch, strand: Strand, side: Side) {
  position = strand.end(side)
  next = position.moved(side.lines)
  for columns in [-1, 1] {
    if drawn.cell(next.moved(0, columns)) is :bar | :gear(_) {
      fail Mistake { problem: :near_miss, position }
    }
  }

  beyond = drawn.cell(next.moved(side.lines))
  if drawn.cell(next) is :name and beyond is not :blank | :comment | :shaft {
    fail Mistake { problem: :name_in_the_way, position }
  }
}

// A bar down from one gear and a bar up from another, and a column that their counts may share.
pub spec data BarPair { down: Span, up: Span, column: Int }

// One gear is above the other, and their bars leave no line clear between them, but join nothing.
pub spec fn BarPair.is_missed_mesh(self, drawn: Sketch) -> Bool {
  upper = drawn.at(@down.above, @column)
  lower = drawn.at(@up.below, @column)
  upper is :gear(_)
    and lower is :gear(_)
    and @down.above < @up.below
    and drawn.at(@down.above, @down.column) == upper
    and drawn.at(@up.below, @up.column) == lower
    and is_rim(drawn, @down)
    and is_rim(drawn, @up)
    and every line in @down.above + 1..@up.below {
      @down.covers(line, @down.column) or @up.covers(line, @up.column)
    }
}

// If two counts share a column, and their gears' own bars leave no line clear between them, the
// gears were likely meant to mesh, however many columns apart the bars are.
pub fn check_pairs(drawn: Sketch, strand_ends: StrandEnds) {
  proved require every span: Span {
    if is_rim(drawn, span) { are_ends_kept(drawn, strand_ends, span) }
  }

  claim if succeeds {
    every bars: BarPair { not bars.is_missed_mesh(drawn) }
  }

  proof missed_bars_reach(drawn)

  // For each column, the lowest rim of the gears whose counts have been passed in it.
  var lowest_rims = Map<Size, Position>()
  for row, cells in drawn.rows {
    for index, cell in cells {
      invariant every bars: BarPair {
        is_passed(drawn, lowest_rims, bars, if bars.column <= index { row + 1 } else { row })
      }

      :gear(gear) = cell else continue
      lowest = lowest_rims.get(index)
      if lowest is some(position)
          and rim_of(drawn, strand_ends, gear, :above) is some(top)
          and top.line <= position.line + 1 {
        fail Mistake { problem: :near_miss, position }
      }

      bottom = rim_of(drawn, strand_ends, gear, :below) else continue
      if bottom.line > (lowest?.line else 0) { lowest_rims[index] = bottom }
    }
  }
}

// Returns where a gear's own bar ends, or none if that side is bare or joins another gear.
fn rim_of(drawn: Sketch, strand_ends: StrandEnds, gear: Size, side: Side) -> Position? {
  end = try strand_ends.get((gear, side))
  if drawn.cell(end.moved(side.lines)) is :gear(_) { none } else { end }
}
