// Reads a drawing line by line, and finds its shafts and gears. What joins one line to another is
// left for the module drawing.
import unicode
import ./fraction { Positive }
import ./gearbox { Axis, FreeGroup, Gear, Part, Position, Stretch }
import ./mistakes { Mistake, Problem }

// What one character of the drawing is. Each digit of a tooth count is its gear.
pub type Cell = blank | comment | name | shaft | gear(Size) | bar | dots | cross

pub type Sketch {
  pub readonly parts: List<Part> = [],
  pub readonly gears: List<Gear> = [],
  pub readonly axes: List<Axis> = [],
  pub readonly rows: List<List<Cell>> = [],  // A row that has a comment ends at its #.
  shafts_by_name: Map<Text, Size> = Map(),
}

// Characters between spaces.
data Word { chars: List<Char>, position: Position }

// Where a parenthesis is in its shaft, and the first gear that can be inside it.
data OpenParen { at: Size, first_gear: Size }

pub fn read(text: Str) -> Sketch {
  var sketch = Sketch {}
  for line in text.lines() { sketch.add_line(line) }
  sketch
}

pub spec fn Sketch.at(self, line: Int, column: Int) -> Cell {
  if not (1 <= line <= @rows.size and 1 <= column) { return :blank }
  row = @rows[line - 1]
  if column <= row.size { return row[column - 1] }
  if row.size > 0 and row[row.size - 1] == :comment { :comment } else { :blank }
}

// A comment covers its line from the # rightward without end. All else outside the drawing is
// blank.
pub fn Sketch.cell(self, position: Position) -> Cell {
  claim result == @at(position.line, position.column)

  row = @rows.get(position.line - 1) else return :blank
  if position.column > row.size and row.last() is some(:comment) { return :comment }
  row.get(position.column - 1) else :blank
}

// Returns the part that a name stands for, whatever its case.
pub fn Sketch.find_shaft(self, name: Str) -> Size? { @shafts_by_name.get(unicode.name_key(name)) }

fn Sketch.add_line(edit self, line: Str) {
  (drawn, comment) = line.cut('#')
  chars = drawn.trim_end().char_list()
  var row = List.filled(drawn.char_count(), Cell.blank)
  if comment is some(words) {
    row.push(:comment)
    check_carriage_return(words, Position { line: @rows.size + 1, column: row.size })
  }

  @rows.push(row)

  has_shaft = chars.any(is_shaft_line)
  var names = List<Word>(), shafts = List<Word>()
  for word in split_words(chars, @rows.size) {
    if upright_mark(word.text(), has_shaft) is some(cell) {
      @set_cell(word.position, cell)
    } else if unicode.is_letter(word.chars[0]) {
      check_name(word)
      names.push(word)
    } else {
      check_shaft(word)
      shafts.push(word)
    }
  }

  check_pairs(names, shafts)
  var stretches = List<Stretch>()
  for index, shaft in shafts { @add_shaft(names[index], shaft, edit stretches) }
  @axes.push(Axis { stretches })
}

// An editor may show a carriage return as the end of a line, and what follows it as more drawing.
fn check_carriage_return(words: Str, hash: Position) {
  (before, some(_)) = words.trim_end().cut('\r') else return
  position = Position { ..hash, column: hash.column + before.char_count() + 1 }
  fail Mistake { problem: :carriage_return, position }
}

// Names and shafts pair up from left to right. A name can be at either end of its shaft, but no
// other name or shaft can come between them.
fn check_pairs(names: [Word], shafts: [Word]) {
  if names.get(shafts.size) is some(name) { fail name.mistake(:name_alone) }
  if shafts.get(names.size) is some(shaft) { fail shaft.mistake(:unnamed_shaft) }
  for next in 1..names.size {
    name = names[next - 1]
    shaft = shafts[next - 1]
    if names[next].is_before(shaft) { fail name.mistake(:name_alone) }
    if shafts[next].is_before(name) { fail shaft.mistake(:unnamed_shaft) }
  }
}

fn Sketch.add_shaft(edit self, name: Word, shaft: Word, edit stretches: List<Stretch>) {
  shaft_part = @add_name(name)
  first_gear = @gears.size
  @add_gears(shaft, shaft_part, name)
  @set_shaft_cells(shaft, first_gear)
  cut_stretches(shaft, shaft_part, @gears[first_gear..], edit stretches)
}

// Returns the new shaft's part.
fn Sketch.add_name(edit self, name: Word) -> Size {
  text = name.text()
  if @find_shaft(text) is not none { fail name.mistake(:repeated_name) }
  for at in 0..name.chars.size { @set_cell(name.position_of(at), :name) }

  part = @parts.size
  @shafts_by_name[unicode.name_key(text)] = part
  @parts.push(:shaft(text))
  part
}

// Adds a gear for each count, and a part for each pair of parentheses. They're read together so
// that the leftmost mistake is the one that's shown.
fn Sketch.add_gears(edit self, shaft: Word, shaft_part: Size, name: Word) {
  var open: OpenParen? = none
  for at, char in shaft.chars {
    if char == '(' {
      if open is not none { fail shaft.mistake(:unpaired_paren, at) }
      open = OpenParen { at, first_gear: @gears.size }
    } else if char == ')' {
      paren = open.take() else fail shaft.mistake(:unpaired_paren, at)
      if paren.first_gear == @gears.size { fail shaft.mistake(:empty_parens, at) }
      @parts.push(:free(FreeGroup { shaft: name.text(), gears: copy @gears[paren.first_gear..] }))
    } else if starts_count(shaft, at) {
      // A free gear is in the part that its closing parenthesis will add.
      part = if open is none { shaft_part } else { @parts.size }
      @gears.push(Gear { part, teeth: read_teeth(shaft, at), position: shaft.position_of(at) })
    }
  }

  if open is some(paren) { fail shaft.mistake(:unpaired_paren, paren.at) }
}

// The shaft's counts are the gears from `first_gear` on.
fn Sketch.set_shaft_cells(edit self, shaft: Word, first_gear: Size) {
  edit cells = @rows[shaft.position.line - 1][shaft.position.column - 1..]
  var next_gear = first_gear
  for at, char in shaft.chars {
    if starts_count(shaft, at) { next_gear += 1 }
    cells[at] = match char {
      '0'..='9' => :gear(next_gear - 1)
      ':' => :dots
      else => :shaft
    }
  }
}

// Adds a stretch for each of a shaft's gears, and one for the bare shaft on either side of it.
fn cut_stretches(shaft: Word, part: Size, gears: [Gear], edit stretches: List<Stretch>) {
  var first = shaft.position.column
  for gear in gears {
    start = gear.position.column
    if first < start {
      stretches.push(Stretch { first, last: start - 1, shaft: part, gear: none })
    }

    first = start + digits_at(shaft, start - shaft.position.column).size
    stretches.push(Stretch { first: start, last: first - 1, shaft: part, gear })
  }

  last = shaft.position.column + shaft.chars.size - 1
  if first <= last {
    stretches.push(Stretch { first, last, shaft: part, gear: none })
  }
}

fn Sketch.set_cell(edit self, position: Position, cell: Cell) {
  @rows[position.line - 1][position.column - 1] = cell
}

fn split_words(chars: [Char], line: Int) -> List<Word> {
  var words = List<Word>()
  for at, char in chars {
    position = Position { line, column: at + 1 }
    if char == '\t' { fail Mistake { problem: :tab, position } }
    if char == ' ' { continue }
    if at == 0 or chars[at - 1] == ' ' { words.push(Word { chars: [], position }) }
    words[words.size - 1].chars.push(char)
  }

  words
}

// On a line that has a shaft, x is a name.
table upright_mark(word: Str, has_shaft: Bool) -> Cell? {
  "|"        | _     => :bar
  ":"        | _     => :dots
  "x" or "X" | false => :cross
  _          | _     => none
}

fn check_name(name: Word) {
  if name.chars.any(is_right_to_left_letter) { fail name.mistake(:right_to_left) }
  if name.chars.find_where(char => not is_name_char(char)) is some(at) {
    fail name.mistake(:bad_name, at)
  }
}

// A wide letter would make the columns after it look different from how they're counted.
fn is_name_char(char: Char) -> Bool {
  char.is_digit() or char == '_' or (unicode.is_letter(char) and unicode.char_width(char) == 1)
}

// Unicode keeps these ranges for the scripts that run right to left, including any that it adds.
fn is_right_to_left_letter(char: Char) -> Bool {
  match Int(char) {
    0x0590..=0x08FF | 0xFB1D..=0xFDFF | 0xFE70..=0xFEFF => unicode.is_letter(char)
    0x10800..=0x10FFF | 0x1E800..=0x1EFFF => unicode.is_letter(char)
    else => false
  }
}

fn is_shaft_line(char: Char) -> Bool { char is '-' | '=' }

fn check_shaft(shaft: Word) {
  has_line = shaft.chars.any(is_shaft_line)
  for at, char in shaft.chars {
    match char {
      '-' | '=' => {}
      '0'..='9' | '(' | ')' => if not has_line { fail shaft.mistake(:count_alone, at) }
      ':' if has_line => {}  // A chain that passes the shaft.
      '|' if has_line => fail shaft.mistake(:bar_in_shaft, at)
      else => fail shaft.mistake(:unknown_mark, at)
    }
  }
}

fn starts_count(shaft: Word, at: Size) -> Bool {
  shaft.chars[at].is_digit() and (at == 0 or not shaft.chars[at - 1].is_digit())
}

fn digits_at(shaft: Word, start: Size) -> [Char] {
  rest = shaft.chars[start..]
  rest[..rest.find_where(char => not char.is_digit()) else rest.size]
}

fn read_teeth(shaft: Word, start: Size) -> Positive {
  digits = digits_at(shaft, start)
  count = text_of(digits).to_int() else fail shaft.mistake(:too_many_teeth, start)
  Positive.of(count) else fail shaft.mistake(:no_teeth, start)
}

fn text_of(chars: [Char]) -> Text {
  var text = ""
  for char in chars { text.push_char(char) }
  text
}

fn Word.text(self) -> Text { text_of(@chars) }

fn Word.is_before(self, other: Word) -> Bool { @position.column < other.position.column }

fn Word.position_of(self, at: Size) -> Position {
  Position { line: @position.line, column: @position.column + at }
}

fn Word.mistake(self, problem: Problem, at: Size = 0) -> Mistake {
  Mistake { problem, position: @position_of(at) }
}
