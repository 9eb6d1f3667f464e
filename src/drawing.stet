// Turns a drawing into a gearbox, by following its upright marks from one gear to the next.
import ./gearbox { Coupling, Gearbox, Link, Position }
import ./mistakes { Mistake, NoMotor }
import ./sketch { Cell, Sketch }

// An unbroken column of upright marks.
data Run { top: Position, marks: List<Cell> }

// The way from a gear's tooth count to the end of its bar.
table Side | lines: Int {
  above    | -1
  below    | 1
}

pub fn read(text: Str) -> Gearbox {
  drawn = sketch.read(text)
  links = find_links(drawn)
  motor = drawn.find_shaft("motor") else fail NoMotor {}
  Gearbox { parts: drawn.parts, links, motor }
}

fn find_links(drawn: Sketch) -> List<Link> {
  var links = List<Link>(), used_sides = Set<(Size, Side)>()
  for run in find_runs(drawn) {
    coupling = run.coupling()
    upper = gear_at_end(drawn, run, :above, edit used_sides)
    lower = gear_at_end(drawn, run, :below, edit used_sides)
    match (upper, lower) {
      (some(from), some(to)) => {
        links.push(Link { coupling, from: drawn.gears[from], to: drawn.gears[to] })
      }
      (none, _) if run.is_chain() => fail Mistake { problem: :loose_chain, position: run.top }
      (_, none) if run.is_chain() => {
        fail Mistake { problem: :loose_chain, position: run.end(:below) }
      }
      (some(_), none) => check_rim(drawn, run, :below)
      (none, some(_)) => check_rim(drawn, run, :above)
      (none, none) => fail Mistake { problem: :stray_bar, position: run.top }
    }
  }

  links
}

// Returns the runs in reading order.
fn find_runs(drawn: Sketch) -> List<Run> {
  var runs = List<Run>()
  for row, cells in drawn.rows {
    for index, cell in cells {
      position = Position { line: row + 1, column: index + 1 }
      above = drawn.cell(moved(position, -1))
      if cell is :gear(_) and above is :gear(_) {
        fail Mistake { problem: :stacked_counts, position }
      }

      if is_upright(cell) and not is_upright(above) { runs.push(run_from(drawn, position)) }
    }
  }

  runs
}

fn run_from(drawn: Sketch, top: Position) -> Run {
  var marks = List<Cell>()
  loop {
    cell = drawn.cell(moved(top, marks.size))
    if not is_upright(cell) { return Run { top, marks } }
    marks.push(cell)
  }
}

// Returns the gear that's just past one end of a run, if there is one. A gear stands in one column,
// so `used_sides` keeps a wide tooth count from having two runs on the same side.
fn gear_at_end(drawn: Sketch, run: Run, side: Side, edit used_sides: Set<(Size, Side)>) -> Size? {
  position = run.end(side)
  match drawn.cell(moved(position, side.lines)) {
    :gear(gear) => {
      if not used_sides.add((gear, side)) { fail Mistake { problem: :two_columns, position } }
      gear
    }
    :shaft if not run.is_chain() => fail Mistake { problem: :bar_hits_shaft, position }
    else => none
  }
}

// A bar that touches nothing ends at its gear's rim. If it's one column from touching, that's
// likely to be a slip, and reading it as a gap could hide a lock.
fn check_rim(drawn: Sketch, run: Run, side: Side) {
  position = run.end(side)
  for columns in [-1, 1] {
    if drawn.cell(moved(position, side.lines, columns)) is :bar | :gear(_) {
      fail Mistake { problem: :near_miss, position }
    }
  }
}

fn Run.is_chain(self) -> Bool { @marks.any(mark => mark != :bar) }

// A chain may have bars above and below it, which are its sprockets.
fn Run.coupling(self) -> Coupling {
  first = @marks.find_where(mark => mark != :bar) else return :mesh
  last = @marks.find_last_where(mark => mark != :bar) else panic("there's a first")

  var coupling = Coupling.chain
  for at in first..=last {
    position = moved(@top, at)
    if @marks[at] == :bar { fail Mistake { problem: :bar_in_chain, position } }
    if @marks[at] == :cross {
      if coupling == :crossed_chain { fail Mistake { problem: :crossed_twice, position } }
      coupling = :crossed_chain
    }
  }

  coupling
}

fn Run.end(self, side: Side) -> Position {
  match side {
    :above => @top
    :below => moved(@top, @marks.size - 1)
  }
}

fn is_upright(cell: Cell) -> Bool { cell is :bar | :dots | :cross }

fn moved(position: Position, lines: Int, columns: Int = 0) -> Position {
  Position { line: position.line + lines, column: position.column + columns }
}
