// The terms and lemmas that the proofs in drawing.stet use.
part of drawing

spec fn is_accounted_for(drawn: Sketch, span: Span, links: [Link]) -> Bool {
  is_rim(drawn, span) or any link in links { span.shows(drawn, link) }
}

proof fn strands_give_all_links(drawn: Sketch, strands: [Strand], links: [Link]) {
  require every strand in strands {
    is_whole_strand(drawn, strand) and is_accounted_for(drawn, span_of(strand), links)
  }

  require every line in 1..=drawn.rows.size {
    covers_line(drawn, strands, line, drawn.rows[line - 1].size)
  }

  require every link in links {
    any strand in strands { span_of(strand).shows(drawn, link) }
  }

  claim are_drawn(drawn, links)
}

proof fn strands_beside_comments_are_links(drawn: Sketch, strands: [Strand], links: [Link]) {
  require every strand in strands { is_accounted_for(drawn, span_of(strand), links) }
  require every span: Span {
    if is_commented_out(drawn, span) { has_strand_beside(drawn, strands, span) }
  }

  claim no_comment_parts_gears(drawn, links)
}
