import ./layouts { Layout, draw }

// Lists each link by its tooth counts, or else the mistake.
fn summary(lines: [Str]) -> Text {
  found = read(lines.join("\n")) catch failure {
    return match failure {
      Mistake(at) => "{at.problem.name} {at.position.line}:{at.position.column}"
      NoMotor(_) => "no motor"
    }
  }

  found.links.map(link => "{link.from.teeth} {link.coupling.name} {link.to.teeth}").join(", ")
}

test "gears that touch in one column mesh" {
  expect summary([
    "         |",
    "motor --12-------",
    "         |",
    "         |    |",
    "a     --36---10--",
    "        |     |",
    "b     --20---40--",
    "        |     |",
  ]) == "12 mesh 36, 36 mesh 20, 10 mesh 40"
}

test "gears with a gap between them don't mesh" {
  expect summary([
    "motor --12--",
    "        |",
    "",
    "        |",
    "a     --36--",
  ]) == ""
}

test "a mesh can pass the end of a short shaft" {
  expect summary([
    "motor --12---20--",
    "        |     |",
    "a     --36--  |",
    "              |",
    "b     -------30--",
  ]) == "12 mesh 36, 20 mesh 30"
}

test "the motor is the shaft of that name" {
  expect read("a ---\nMotor ---").motor == 1
  expect summary(["motors ---"]) == "no motor"
  expect summary([]) == "no motor"
}

test "a bar that makes no sense is pointed out" {
  expect summary(["motor -12-", "", "       |"]) == "stray_bar 3:8"
  expect summary(["motor -12-", "         |"]) == "bar_hits_shaft 2:10"
  expect summary(["motor -12-", "       |", "a -----"]) == ""
  expect summary(["motor -12-", "       |", "a ------"]) == "bar_hits_shaft 2:8"
  expect summary(["motor -12-", "       |", "        |", "a     -36-"]) == "near_miss 2:8"
  expect summary(["motor -8", "        |", "a     -36-"]) == "near_miss 2:9"
  expect summary(["motor -120-", "       | |", "a     -8-9-"]) == "two_columns 2:10"
  expect summary(["motor -12-", "a     -36-"]) == "stacked_counts 2:8"
}

test "dots are a chain, with or without bars, and an x crosses it" {
  expect summary([
    "motor --12---10---8--",
    "        :    |    :",
    "        :    :    x",
    "        :    |    :",
    "a     --36---20---9--",
  ]) == "12 chain 36, 10 chain 20, 8 crossed_chain 9"
}

test "a chain can pass a shaft, or take in a sprocket on it" {
  expect summary([
    "motor --12---10--",
    "        :    :",
    "a     --:----15--",
    "        :    :",
    "b     --36---20--",
  ]) == "12 chain 36, 10 chain 15, 15 chain 20"
}

test "a chain that makes no sense is pointed out" {
  expect summary(["motor -12-", "       :", "       :"]) == "loose_chain 3:8"
  expect summary(["motor -12-", "", "       :", "a     -36-"]) == "loose_chain 3:8"
  expect summary(["motor -12-", "       :", "a ------"]) == "loose_chain 2:8"
  expect summary(["motor -12:36-"]) == "loose_chain 1:10"
  expect summary(["motor 1-", "      :", "      |", "      :", "a     2-"]) == "bar_in_chain 3:7"
  expect summary(["motor 1-", "      x", "      X", "a     2-"]) == "crossed_twice 3:7"
}

test "a gearbox that's drawn is read back" (layout: Layout) {
  (text, expected) = draw(layout)
  expect read(text) == expected
}

fn overwrite(edit line: Text, at: Size, text: Str) {
  line = "{line[..at]}{text}{line[at + text.size..]}"
}

type Slip { at: u16, mark: u8 }

test "a slip of the pen is read or pointed out" (layout: Layout, slips: List<Slip>) {
  marks = " -|:x()08#a\n\t"
  var text = draw(layout).0
  for slip in slips.first_items(3) {
    mark = Int(slip.mark) % marks.size
    overwrite(edit text, Int(slip.at) % text.size, marks[mark..mark + 1])
  }

  _ = read(text) catch failure {
    if failure is Mistake(mistake) {
      expect text.lines()[mistake.position.line - 1][mistake.position.column - 1] != ' '
      expect mistake.explain(text).ends_with("^")
    }

    return
  }
}

test "a line that's shown back can't change the terminal's colors" {
  mistake = Mistake { problem: :unknown_mark, position: Position { line: 1, column: 1 } }
  expect not mistake.explain("\u{1B}[31m").contains("\u{1B}")
}
