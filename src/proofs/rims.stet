// The terms and lemmas that the proofs in rims.stet use.
part of rims

// Each gear at one end of the span has the span's other end in `strand_ends`.
pub spec fn are_ends_kept(drawn: Sketch, strand_ends: StrandEnds, span: Span) -> Bool {
  (if drawn.at(span.above, span.column) is :gear(gear) {
    strand_ends.get((gear, :below)) is some(end)
      and end.line == span.below - 1
      and end.column == span.column
  })
    and if drawn.at(span.below, span.column) is :gear(gear) {
      strand_ends.get((gear, :above)) is some(end)
        and end.line == span.above + 1
        and end.column == span.column
    }
}

// What check_pairs knows of two bars, once it has passed the first `lines` lines of their
// column.
spec fn is_passed(
  drawn: Sketch,
  lowest_rims: Map<Size, Position>,
  bars: BarPair,
  lines: Int,
) -> Bool {
  if bars.is_missed_mesh(drawn) and bars.down.above <= lines {
    lines < bars.up.below
      and lowest_rims.get(bars.column - 1) is some(lowest)
      and lowest.line >= bars.down.below - 1
  }
}

proof fn missed_bars_reach(drawn: Sketch) {
  claim every bars: BarPair {
    if bars.is_missed_mesh(drawn) { bars.up.above < bars.down.below }
  } by {
    prove if bars.is_missed_mesh(drawn) and bars.down.below < bars.up.below {
      drawn.at(bars.down.below, bars.down.column) is not :bar
        and bars.up.covers(bars.down.below, bars.up.column)
    }
  }
}
