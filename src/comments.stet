// Refuses a drawing in which a comment may hide a mesh.
part proofs/comments

import ./gearbox { Link, Position }
import ./mistakes { Mistake }
import ./sketch { Sketch }
import ./strands { Span, Strand, span_of }

// Two gears that might be joined, if comments weren't written across the column between them.
pub spec fn is_commented_out(drawn: Sketch, span: Span) -> Bool {
  drawn.at(span.above, span.column) is :gear(_)
    and drawn.at(span.below, span.column) is :gear(_)
    and span.has(drawn, :comment)
    and every line in span.above + 1..span.below {
      drawn.at(line, span.column) is :bar | :name | :comment
    }
}

// Wherever a comment is all that may part two gears, they're connected in another column.
pub spec fn no_comment_parts_gears(drawn: Sketch, links: [Link]) -> Bool {
  every span: Span {
    if is_commented_out(drawn, span) {
      any link in links { span.ends_at(drawn, link) }
    }
  }
}

// Some strand goes between the same two gears as the span.
pub spec fn has_strand_beside(drawn: Sketch, strands: [Strand], span: Span) -> Bool {
  any strand in strands {
    other = span_of(strand)
    drawn.at(other.above, other.column) == drawn.at(span.above, span.column)
      and drawn.at(other.below, other.column) == drawn.at(span.below, span.column)
  }
}

// A comment may have been written across a mesh, so it can't be all that parts two gears. This
// sweeps down all the columns at once, since a short comment covers any number of them.
pub fn check(drawn: Sketch, strands: [Strand]) {
  claim if succeeds {
    every span: Span {
      if is_commented_out(drawn, span) { has_strand_beside(drawn, strands, span) }
    }
  }

  joined = Set.of(strands.map(strand => strand.cells_past_ends(drawn)))

  // For each column, the line of the count that only bars, names and comments have come after.
  var count_lines = List<Int?>()
  for row, cells in drawn.rows {
    // Every column has been swept down to this row.
    invariant every span: Span { is_swept(drawn, strands, count_lines, span, row) }

    if cells.last() is not some(:comment) { count_lines.truncate(cells.size) }
    count_lines.grow_to(cells.size, none)

    for index, cell in cells {
      invariant every span: Span {
        if span.column <= index {
          is_swept(drawn, strands, count_lines, span, row + 1)
        } else if span.column <= cells.size or cells.last() is some(:comment) {
          is_swept(drawn, strands, count_lines, span, row)
        } else {
          is_swept(drawn, strands, count_lines, span, row + 1)
        }
      }

      match cell {
        :gear(_) => {
          if count_lines[index] is some(line) {
            upper = Position { line, column: index + 1 }
            if not joined.has((drawn.cell(upper), cell)) { check_no_comment(drawn, upper, row + 1) }
          }

          count_lines[index] = row + 1
        }
        :bar | :name | :comment => {}
        :blank | :shaft | :dots | :cross => count_lines[index] = none
      }
    }
  }
}

// Points to the first comment that's below `upper` and above the line `below`.
fn check_no_comment(drawn: Sketch, upper: Position, below: Int) {
  claim if succeeds {
    every line in upper.line + 1..below { drawn.at(line, upper.column) != :comment }
  }

  for line in upper.line + 1..below {
    if drawn.cell(Position { line, column: upper.column }) is :comment {
      position = Position { line, column: drawn.rows[line - 1].size }
      fail Mistake { problem: :comment_in_way, position }
    }
  }
}
