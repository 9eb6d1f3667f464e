// The term that the proof in comments.stet uses.
part of comments

// What `check` knows of a span, once it has swept the first `lines` lines of its column.
spec fn is_swept(
  drawn: Sketch,
  strands: [Strand],
  count_lines: [Int?],
  span: Span,
  lines: Int,
) -> Bool {
  is_open = drawn.at(span.above, span.column) is :gear(_)
    and span.above <= lines
    and every line in span.above + 1..lines + 1 {
      drawn.at(line, span.column) is :bar | :name | :comment
    }

  (if is_open {
    1 <= span.column <= count_lines.size and count_lines[span.column - 1] == some(span.above)
  })
    and if span.below <= lines and is_commented_out(drawn, span) {
      has_strand_beside(drawn, strands, span)
    }
}
