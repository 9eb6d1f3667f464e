// Turns a drawing into a gearbox, by following its strands from one gear to the next. The modules
// comments, rims and plane each refuse one kind of drawing that could be read, but would mislead.
part proofs/drawing

import ./comments { has_strand_beside, is_commented_out, no_comment_parts_gears }
import ./gearbox { Gearbox, Link }
import ./mistakes { Mistake, NoMotor }
import ./plane
import ./rims { BarPair, are_ends_kept, is_hidden_mesh, is_rim }
import ./sketch { Sketch }
import ./strands {
  Side, Span, Strand, StrandEnds, covers_line, find_strands, is_whole_strand, span_of,
}

spec fn is_used(drawn: Sketch, line: Int, column: Int) -> Bool {
  any span: Span {
    span.covers(line, column) and (span.joins_gears(drawn) or is_rim(drawn, span))
  }
}

// No link is made up, none is missed, and every upright mark is in a link or a gear's own bar.
spec fn are_drawn(drawn: Sketch, links: [Link]) -> Bool {
  (every link in links {
    any span: Span { span.shows(drawn, link) }
  })
    and (every span: Span {
      if span.joins_gears(drawn) {
        any link in links { span.shows(drawn, link) }
      }
    })
    and every row, cells in drawn.rows {
      every index, cell in cells {
        if cell is :bar | :dots | :cross { is_used(drawn, row + 1, index + 1) }
      }
    }
}

pub fn read(text: Str) -> Gearbox {
  claim if succeeds {
    sketch.read(text) returns drawn
      and result.parts == drawn.parts
      and result.axes == drawn.axes
      and are_drawn(drawn, result.links)
      and no_comment_parts_gears(drawn, result.links)
      and (every bars: BarPair { not bars.is_missed_mesh(drawn) })
      and every span: Span { not is_hidden_mesh(drawn, span) }
  }

  claim if succeeds { plane.are_runs_compared(result) }

  gearbox = assemble(sketch.read(text))
  plane.check_runs(gearbox)  // This comes last, since any other mistake is shown first.
  gearbox
}

// The gearbox as it's drawn, whether or not each of its runs lies in one plane.
fn assemble(take drawn: Sketch) -> Gearbox {
  links = find_links(drawn)
  motor = drawn.find_shaft("motor") else fail NoMotor {}
  Gearbox { parts: drawn.parts, links, motor, axes: drawn.axes }
}

fn find_links(drawn: Sketch) -> List<Link> {
  claim if succeeds {
    are_drawn(drawn, result)
      and no_comment_parts_gears(drawn, result)
      and every bars: BarPair { not bars.is_missed_mesh(drawn) }
  }

  strands = find_strands(drawn)
  comments.check(drawn, strands)  // This comes first, since a comment can make a bar look stray.

  var links = List<Link>(), strand_ends = StrandEnds()
  for at, strand in strands {
    invariant every done in strands[..at] { are_ends_kept(drawn, strand_ends, span_of(done)) }

    if link_of(drawn, strand, edit strand_ends) is some(link) { links.push(link) }
  }

  rims.check_pairs(drawn, strand_ends)

  proof strands_give_all_links(drawn, strands, links)
  proof strands_beside_comments_are_links(drawn, strands, links)
  links
}

// Returns none if the strand is just one gear's bar.
fn link_of(drawn: Sketch, strand: Strand, edit strand_ends: StrandEnds) -> Link? {
  proved require is_whole_strand(drawn, strand)
  claim if succeeds {
    if result is some(link) {
      span_of(strand).shows(drawn, link)
    } else {
      is_rim(drawn, span_of(strand))
    }
  }

  claim if succeeds {
    are_ends_kept(drawn, strand_ends, span_of(strand))
      and every key, end in old strand_ends { strand_ends.get(key) == end }
  }

  coupling = strand.coupling()
  upper = gear_at_end(drawn, strand, :above, edit strand_ends)
  lower = gear_at_end(drawn, strand, :below, edit strand_ends)
  match (upper, lower) {
    (some(from), some(to)) => return Link { coupling, from: drawn.gears[from], to: drawn.gears[to] }
    (none, _) if strand.is_chain() => fail Mistake { problem: :loose_chain, position: strand.top }
    (_, none) if strand.is_chain() => fail Mistake {
      problem: :loose_chain,
      position: strand.end(:below),
    }
    (some(_), none) => rims.check_end(drawn, strand, :below)
    (none, some(_)) => rims.check_end(drawn, strand, :above)
    (none, none) => fail Mistake { problem: :stray_bar, position: strand.top }
  }

  none
}

// Returns the gear that's just past one end of a strand, if there is one. A gear stands in one
// column, so `strand_ends` keeps a wide tooth count from having two strands on the same side.
fn gear_at_end(drawn: Sketch, strand: Strand, side: Side, edit strand_ends: StrandEnds) -> Size? {
  position = strand.end(side)
  match drawn.cell(position.moved(side.lines)) {
    :gear(gear) => {
      away = side.opposite()
      if strand_ends.has((gear, away)) { fail Mistake { problem: :two_columns, position } }
      strand_ends[(gear, away)] = strand.end(away)
      gear
    }
    :shaft if not strand.is_chain() => fail Mistake { problem: :bar_hits_shaft, position }
    else => none
  }
}
