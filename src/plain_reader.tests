// A slow model of reading an ASCII drawing, written from README.md and NOTES.md. It shares no code
// with sketch and drawing, and has to stay that way, or one slip would change both.
import ./fraction { Positive }
import ./gearbox { Axis, Coupling, FreeGroup, Gear, Gearbox, Link, Part, Position, Stretch }

data Word { text: Text, position: Position }

// `marks` has G for each digit of a count, - for the rest of a shaft, N for each character of a
// name, and each |, : and x. `comments` has the column of each line's #.
type Page {
  marks: Map<Position, u8> = Map(),
  comments: Map<Int, Int> = Map(),
  gears: Map<Position, Gear> = Map(),
  parts: List<Part> = [],
  shafts: Map<Text, Size> = Map(),
  axes: List<Axis> = [],
}

data Refused {}

// Returns none for a drawing that has to be refused.
pub fn read_plainly(text: Str) -> Gearbox? {
  var page = Page {}
  {
    for index, line in text.lines() {
      if line.find('#') is some(at) {
        page.comments[index + 1] = at + 1
        refuse_if(line[at..].split('\r').list()[1..].any(piece => piece.trim() != ""))
      }

      page.read_line(line.cut('#').0.trim_end(), index + 1)
    }

    motor = try page.shafts.get("motor")
    links = page.links()
    page.check_comments(links)
    page.check_own_bars()
    page.check_runs(links)
    Gearbox { parts: page.parts, links, motor, axes: page.axes }
  } catch Refused(_) {
    none
  }
}

fn refuse_if(is_wrong: Bool) {
  if is_wrong { fail Refused {} }
}

fn is_only(text: Str, allowed: Str) -> Bool { text.bytes.all(byte => allowed.bytes.has(byte)) }

fn has_shaft_line(text: Str) -> Bool { text.has('-') or text.has('=') }

fn Page.read_line(edit self, line: Str, number: Int) {
  var names = List<Text>(), shafts = List<Word>(), order = "", column = 1
  for word in line.split(' ') {
    position = Position { line: number, column }
    column += word.size + 1
    if word == "" { continue }
    if word == "|" or word == ":" or (word.lower_ascii() == "x" and not has_shaft_line(line)) {
      @marks[position] = word[0].lower_ascii()
    } else if has_shaft_line(word) {
      refuse_if(not is_only(word, "-=:()0123456789"))
      shafts.push(Word { text: word, position })
      order.push('-')
    } else {
      refuse_if(not word[0].is_letter())
      refuse_if(word.bytes.any(byte => not (byte.is_letter() or byte.is_digit() or byte == '_')))
      names.push(word)
      order.push('N')
      for at in 0..word.size { @marks[shifted(position, 0, at)] = 'N' }
    }
  }

  refuse_if(order.bytes.chunks(2).any(pair => pair != "N-".bytes and pair != "-N".bytes))
  var stretches = List<Stretch>()
  for index, name in names { stretches.append(@read_shaft(name, shafts[index])) }
  @axes.push(Axis { stretches })
}

fn Page.read_shaft(edit self, name: Str, shaft: Word) -> List<Stretch> {
  refuse_if(@shafts.has(name.lower_ascii()))
  shaft_part = @parts.size
  @shafts[name.lower_ascii()] = shaft_part
  @parts.push(:shaft(name))

  parens = shaft.text.bytes.filter(byte => byte is '(' | ')')
  refuse_if(parens != "()".repeat(parens.size / 2).bytes)
  for at, byte in shaft.text.bytes {
    @marks[shifted(shaft.position, 0, at)] = if byte == ':' { ':' } else { '-' }
  }

  // Every second piece is inside parentheses.
  var at = 0
  for index, piece in shaft.text.replace(")", "(").split('(').list() {
    is_free = index % 2 == 1
    start = shifted(shaft.position, 0, at)
    gears = @read_counts(piece, start, if is_free { @parts.size } else { shaft_part })
    refuse_if(is_free and gears.is_empty())
    if is_free { @parts.push(:free(FreeGroup { shaft: name, gears })) }
    at += piece.size + 1
  }

  var stretches = List<Stretch>(), next = shaft.position
  for chunk in shaft.text.bytes.chunks_by(byte => byte.is_digit()) {
    last = next.column + chunk.size - 1
    stretches.push(Stretch { first: next.column, last, shaft: shaft_part, gear: @gears.get(next) })
    next.column = last + 1
  }

  stretches
}

fn Page.read_counts(edit self, piece: Str, start: Position, part: Size) -> List<Gear> {
  var gears = List<Gear>(), position = start
  for count in piece.replace("=", "-").replace(":", "-").split('-') {
    if count != "" {
      teeth = Positive.of(count.to_int() else 0) else fail Refused {}
      gear = Gear { part, teeth, position }
      gears.push(gear)
      for digit in 0..count.size {
        @marks[shifted(position, 0, digit)] = 'G'
        @gears[shifted(position, 0, digit)] = gear
      }
    }

    position = shifted(position, 0, count.size + 1)
  }

  gears
}

// Looks at every mark in turn, so that none can be skipped.
fn Page.links(self) -> List<Link> {
  var links = List<Link>(), sides = List<(Gear, Int)>()
  for position in @marks.keys().sorted_by(place => (place.line, place.column)) {
    above = shifted(position, -1, 0)
    refuse_if(@mark(position) == 'G' and @mark(above) == 'G')
    if not @is_upright(position) or @is_upright(above) { continue }

    var strand = "", below = position
    while @is_upright(below) {
      strand.push_char(Char(@mark(below)))
      below = shifted(below, 1, 0)
    }

    // What's left between the bars is a chain.
    chain = strand.trim_chars("|")
    refuse_if(chain.has('|') or chain.count("x") > 1)
    refuse_if(@mark(above) != 'G' and @mark(below) != 'G')
    for (end, side) in [(above, 1), (below, -1)] {
      if @gears.get(end) is some(gear) {
        refuse_if(sides.has((gear, side)))
        sides.push((gear, side))
      } else {
        refuse_if(chain != "" or @mark(end) == '-')
        refuse_if(@mark(end) == 'N' and @mark(shifted(end, -side, 0)) is not ' ' | '-')
        refuse_if([-1, 1].any(step => @mark(shifted(end, 0, step)) is '|' | 'G'))
      }
    }

    if @gears.get(above) is some(from) and @gears.get(below) is some(to) {
      coupling: Coupling = if chain == "" {
        :mesh
      } else if chain.has('x') {
        :crossed_chain
      } else {
        :chain
      }

      links.push(Link { coupling, from, to })
    }
  }

  links
}

// Walks down from every digit, through bars, names and comments.
fn Page.check_comments(self, links: [Link]) {
  for digit, from in @gears {
    var below = shifted(digit, 1, 0), has_comment = false
    while @mark(below) is '|' | 'N' or @is_comment(below) {
      if @is_comment(below) { has_comment = true }
      below = shifted(below, 1, 0)
    }

    to = @gears.get(below) else continue
    refuse_if(has_comment and not links.any(link => link.from == from and link.to == to))
  }
}

// Tries every two gears that have digits in the same column.
fn Page.check_own_bars(self) {
  for _, digits in @gears.keys().group_by(digit => digit.column) {
    for upper in digits {
      for lower in digits.filter(digit => digit.line > upper.line) {
        down = @own_bar_lines(@gears[upper], 1)
        up = @own_bar_lines(@gears[lower], -1)
        if down.is_empty() or up.is_empty() { continue }
        between = List.filled_by(lower.line - upper.line - 1, at => upper.line + 1 + at)
        refuse_if(between.all(line => down.has(line) or up.has(line)))
      }
    }
  }
}

// The lines of a gear's bar on one side, unless that bar joins something.
fn Page.own_bar_lines(self, gear: Gear, step: Int) -> List<Int> {
  var lines = List<Int>(), digit = gear.position
  while @gears.get(digit) == gear {
    var next = shifted(digit, step, 0)
    while @mark(next) == '|' {
      lines.push(next.line)
      next = shifted(next, step, 0)
    }

    if @mark(next) is 'G' | ':' | 'x' { return [] }
    digit = shifted(digit, 0, 1)
  }

  lines
}

// Gathers each run by following meshes both ways, and looks for a column with a digit of every
// gear.
fn Page.check_runs(self, links: [Link]) {
  meshes = links.filter(link => link.coupling == :mesh)
  for first in meshes {
    var run: List<Gear> = [first.from]
    while meshes.first_where(mesh => run.has(mesh.from) != run.has(mesh.to)) is some(next) {
      run.push(if run.has(next.from) { next.to } else { next.from })
    }

    refuse_if(not @gears.keys().any(digit => {
      run.all(gear => @gears.get(Position { ..gear.position, column: digit.column }) == gear)
    }))
  }
}

fn Page.is_comment(self, position: Position) -> Bool {
  @comments.get(position.line) is some(column) and column <= position.column
}

fn Page.mark(self, position: Position) -> u8 { @marks.get(position) else ' ' }

fn Page.is_upright(self, position: Position) -> Bool { @mark(position) is '|' | ':' | 'x' }

fn shifted(position: Position, lines: Int, columns: Int) -> Position {
  Position { line: position.line + lines, column: position.column + columns }
}
