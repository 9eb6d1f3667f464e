// The terms and lemmas that the proofs in drawing.stet use.
part of drawing

spec fn span_of(run: Run) -> Span {
  Span { column: run.top.column, above: run.top.line - 1, below: run.top.line + run.marks.size }
}

// The run has the drawing's marks, and can't be made longer at either end.
spec fn is_whole_run(drawn: Sketch, run: Run) -> Bool {
  span = span_of(run)
  span.is_unbroken(drawn)
    and not is_upright(drawn.at(span.above, span.column))
    and not is_upright(drawn.at(span.below, span.column))
    and every at, mark in run.marks { mark == drawn.at(run.top.line + at, span.column) }
}

// Every upright mark in the first `width` columns of a line is in one of the runs.
spec fn covers_line(drawn: Sketch, runs: [Run], line: Int, width: Int) -> Bool {
  every column in 1..=width {
    if is_upright(drawn.at(line, column)) {
      any run in runs { span_of(run).covers(line, column) }
    }
  }
}

spec fn is_accounted_for(drawn: Sketch, span: Span, links: [Link]) -> Bool {
  span.is_rim(drawn) or any link in links { span.shows(drawn, link) }
}

proof fn runs_give_all_links(drawn: Sketch, runs: [Run], links: [Link]) {
  require every run in runs {
    is_whole_run(drawn, run) and is_accounted_for(drawn, span_of(run), links)
  }

  require every line in 1..=drawn.rows.size {
    covers_line(drawn, runs, line, drawn.rows[line - 1].size)
  }

  require every link in links {
    any run in runs { span_of(run).shows(drawn, link) }
  }

  claim are_drawn(drawn, links)
}
