// Finds a drawing's strands, which are the columns of bars and dots that links are made of.
import ./gearbox { Coupling, Link, Position }
import ./mistakes { Mistake }
import ./sketch { Cell, Sketch }

// An unbroken column of upright marks.
pub data Strand { top: Position, marks: List<Cell> }

// The way from a gear's tooth count to the end of its bar.
pub table Side | lines: Int {
  above        | -1
  below        | 1
}

// For each side of a gear that has a strand, the far end of that strand.
pub type StrandEnds = Map<(Size, Side), Position>

// The lines between `above` and `below`, in one column.
pub spec data Span { column: Int, above: Int, below: Int }

pub spec fn Span.covers(self, line: Int, column: Int) -> Bool {
  column == @column and @above < line < @below
}

pub spec fn Span.is_unbroken(self, drawn: Sketch) -> Bool {
  @above + 1 < @below
    and every line in @above + 1..@below { drawn.at(line, @column) is :bar | :dots | :cross }
}

pub spec fn Span.has(self, drawn: Sketch, mark: Cell) -> Bool {
  any line in @above + 1..@below { drawn.at(line, @column) == mark }
}

pub spec fn Span.joins_gears(self, drawn: Sketch) -> Bool {
  @is_unbroken(drawn)
    and drawn.at(@above, @column) is :gear(_)
    and drawn.at(@below, @column) is :gear(_)
}

pub spec fn Span.coupling(self, drawn: Sketch) -> Coupling {
  if @has(drawn, :cross) { :crossed_chain } else if @has(drawn, :dots) { :chain } else { :mesh }
}

pub spec fn Span.ends_at(self, drawn: Sketch, link: Link) -> Bool {
  drawn.at(@above, @column) is :gear(from)
    and drawn.gears.get(from) == link.from
    and drawn.at(@below, @column) is :gear(to)
    and drawn.gears.get(to) == link.to
}

pub spec fn Span.shows(self, drawn: Sketch, link: Link) -> Bool {
  @is_unbroken(drawn) and link.coupling == @coupling(drawn) and @ends_at(drawn, link)
}

pub spec fn span_of(strand: Strand) -> Span {
  Span {
    column: strand.top.column,
    above: strand.top.line - 1,
    below: strand.top.line + strand.marks.size,
  }
}

// The strand has the drawing's marks, and can't be made longer at either end.
pub spec fn is_whole_strand(drawn: Sketch, strand: Strand) -> Bool {
  span = span_of(strand)
  span.is_unbroken(drawn)
    and not is_upright(drawn.at(span.above, span.column))
    and not is_upright(drawn.at(span.below, span.column))
    and every at, mark in strand.marks { mark == drawn.at(strand.top.line + at, span.column) }
}

// Every upright mark in the first `width` columns of a line is in one of the strands.
pub spec fn covers_line(drawn: Sketch, strands: [Strand], line: Int, width: Int) -> Bool {
  every column in 1..=width {
    if is_upright(drawn.at(line, column)) {
      any strand in strands { span_of(strand).covers(line, column) }
    }
  }
}

// Returns the strands in reading order.
pub fn find_strands(drawn: Sketch) -> List<Strand> {
  claim if succeeds {
    (every strand in result { is_whole_strand(drawn, strand) })
      and every line in 1..=drawn.rows.size {
        covers_line(drawn, result, line, drawn.rows[line - 1].size)
      }
  }

  var strands = List<Strand>()
  for row, cells in drawn.rows {
    invariant every line in 1..=row { covers_line(drawn, strands, line, drawn.rows[line - 1].size) }

    for index, cell in cells {
      invariant every strand in strands { is_whole_strand(drawn, strand) }
      invariant covers_line(drawn, strands, row + 1, index)

      position = Position { line: row + 1, column: index + 1 }
      above = drawn.cell(position.moved(-1))
      if cell is :gear(_) and above is :gear(_) {
        fail Mistake { problem: :stacked_counts, position }
      }

      if is_upright(cell) and not is_upright(above) { strands.push(strand_from(drawn, position)) }
    }
  }

  strands
}

fn strand_from(drawn: Sketch, top: Position) -> Strand {
  proved require is_upright(drawn.at(top.line, top.column)),
    not is_upright(drawn.at(top.line - 1, top.column))
  claim result.top == top, is_whole_strand(drawn, result)

  var marks = List<Cell>()
  loop {
    cell = drawn.cell(top.moved(marks.size))
    if not is_upright(cell) { return Strand { top, marks } }
    marks.push(cell)
  }
}

pub fn Strand.cells_past_ends(self, drawn: Sketch) -> (Cell, Cell) {
  (drawn.cell(@top.moved(-1)), drawn.cell(@top.moved(@marks.size)))
}

pub fn Strand.is_chain(self) -> Bool { @marks.any(mark => mark != :bar) }

// A chain may have bars above and below it, which are its sprockets.
pub fn Strand.coupling(self) -> Coupling {
  claim if succeeds {
    (result == :crossed_chain) == @marks.has(:cross)
      and (result == :mesh) == @marks.all(mark => mark == :bar)
  }

  first = @marks.find_where(mark => mark != :bar) else return :mesh
  last = @marks.find_last_where(mark => mark != :bar) else panic("there's a first")

  var coupling = Coupling.chain
  for at in first..=last {
    position = @top.moved(at)
    if @marks[at] == :bar { fail Mistake { problem: :bar_in_chain, position } }
    if @marks[at] == :cross {
      if coupling == :crossed_chain { fail Mistake { problem: :crossed_twice, position } }
      coupling = :crossed_chain
    }
  }

  coupling
}

pub fn Strand.end(self, side: Side) -> Position {
  match side {
    :above => @top
    :below => @top.moved(@marks.size - 1)
  }
}

pub fn Side.opposite(self) -> Side {
  if self == :above { :below } else { :above }
}

fn is_upright(cell: Cell) -> Bool { cell is :bar | :dots | :cross }
