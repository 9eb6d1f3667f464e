// The terms and lemmas that the proofs in drawing.stet use.
part of drawing

spec fn span_of(run: Run) -> Span {
  Span { column: run.top.column, above: run.top.line - 1, below: run.top.line + run.marks.size }
}

// The run has the drawing's marks, and can't be made longer at either end.
spec fn is_whole_run(drawn: Sketch, run: Run) -> Bool {
  span = span_of(run)
  span.is_unbroken(drawn)
    and not is_upright(drawn.at(span.above, span.column))
    and not is_upright(drawn.at(span.below, span.column))
    and every at, mark in run.marks { mark == drawn.at(run.top.line + at, span.column) }
}

// Every upright mark in the first `width` columns of a line is in one of the runs.
spec fn covers_line(drawn: Sketch, runs: [Run], line: Int, width: Int) -> Bool {
  every column in 1..=width {
    if is_upright(drawn.at(line, column)) {
      any run in runs { span_of(run).covers(line, column) }
    }
  }
}

spec fn is_accounted_for(drawn: Sketch, span: Span, links: [Link]) -> Bool {
  span.is_rim(drawn) or any link in links { span.shows(drawn, link) }
}

proof fn runs_give_all_links(drawn: Sketch, runs: [Run], links: [Link]) {
  require every run in runs {
    is_whole_run(drawn, run) and is_accounted_for(drawn, span_of(run), links)
  }

  require every line in 1..=drawn.rows.size {
    covers_line(drawn, runs, line, drawn.rows[line - 1].size)
  }

  require every link in links {
    any run in runs { span_of(run).shows(drawn, link) }
  }

  claim are_drawn(drawn, links)
}

// Some run goes between the same two gears as the span.
spec fn has_run_beside(drawn: Sketch, runs: [Run], span: Span) -> Bool {
  any run in runs {
    other = span_of(run)
    drawn.at(other.above, other.column) == drawn.at(span.above, span.column)
      and drawn.at(other.below, other.column) == drawn.at(span.below, span.column)
  }
}

// What check_comments knows of a span, once it has swept the first `lines` lines of its column.
spec fn is_swept(drawn: Sketch, runs: [Run], count_lines: [Int?], span: Span, lines: Int) -> Bool {
  is_open = drawn.at(span.above, span.column) is :gear(_)
    and span.above <= lines
    and every line in span.above + 1..lines + 1 {
      drawn.at(line, span.column) is :bar | :name | :comment
    }

  (if is_open {
    1 <= span.column <= count_lines.size and count_lines[span.column - 1] == some(span.above)
  })
    and if span.below <= lines and span.is_commented_out(drawn) {
      has_run_beside(drawn, runs, span)
    }
}

proof fn runs_beside_comments_are_links(drawn: Sketch, runs: [Run], links: [Link]) {
  require every run in runs { is_accounted_for(drawn, span_of(run), links) }
  require every span: Span {
    if span.is_commented_out(drawn) { has_run_beside(drawn, runs, span) }
  }

  claim no_comment_parts_gears(drawn, links)
}

// Each gear at one end of the span has the span's other end in `run_ends`.
spec fn are_ends_kept(drawn: Sketch, run_ends: RunEnds, span: Span) -> Bool {
  (if drawn.at(span.above, span.column) is :gear(gear) {
    run_ends.get((gear, :below)) is some(end)
      and end.line == span.below - 1
      and end.column == span.column
  })
    and if drawn.at(span.below, span.column) is :gear(gear) {
      run_ends.get((gear, :above)) is some(end)
        and end.line == span.above + 1
        and end.column == span.column
    }
}

// What check_missed_meshes knows of two bars, once it has passed the first `lines` lines of their
// column.
spec fn is_passed(
  drawn: Sketch,
  lowest_rims: Map<Size, Position>,
  bars: BarPair,
  lines: Int,
) -> Bool {
  if bars.is_missed_mesh(drawn) and bars.down.above <= lines {
    lines < bars.up.below
      and lowest_rims.get(bars.column - 1) is some(lowest)
      and lowest.line >= bars.down.below - 1
  }
}

proof fn missed_bars_reach(drawn: Sketch) {
  claim every bars: BarPair {
    if bars.is_missed_mesh(drawn) { bars.up.above < bars.down.below }
  } by {
    prove if bars.is_missed_mesh(drawn) and bars.down.below < bars.up.below {
      drawn.at(bars.down.below, bars.down.column) is not :bar
        and bars.up.covers(bars.down.below, bars.up.column)
    }
  }
}
