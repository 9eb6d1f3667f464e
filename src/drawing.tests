import ./layouts { Layout, draw }
import ./plain_reader { read_plainly }

// Lists each link by its tooth counts, or else the mistake.
fn links_or_mistake(lines: [Str]) -> Text {
  found = read(lines.join("\n")) catch failure {
    return match failure {
      Mistake(at) => "{at.problem.name} {at.position.line}:{at.position.column}"
      NoMotor(_) => "no motor"
    }
  }

  found.links.map(link => "{link.from.teeth} {link.coupling.name} {link.to.teeth}").join(", ")
}

test "gears that touch in one column mesh" {
  expect links_or_mistake([
    "         |",
    "motor --12-------",
    "         |",
    "         |    |",
    "a     --36---10--",
    "        |     |",
    "b     --20---40--",
    "        |     |",
  ]) == "12 mesh 36, 36 mesh 20, 10 mesh 40"
}

test "gears with a gap between them don't mesh" {
  expect links_or_mistake([
    "motor --12--",
    "        |",
    "",
    "        |",
    "a     --36--",
  ]) == ""
}

test "a mesh can pass the end of a short shaft" {
  expect links_or_mistake([
    "motor --12---20--",
    "        |     |",
    "a     --36--  |",
    "              |",
    "b     -------30--",
  ]) == "12 mesh 36, 20 mesh 30"
}

test "the motor is the shaft of that name" {
  expect read("a ---\nMotor ---").motor == 1
  expect links_or_mistake(["motors ---"]) == "no motor"
  expect links_or_mistake([]) == "no motor"
}

test "a bar that makes no sense is pointed out" {
  expect links_or_mistake(["motor -12-", "", "       |"]) == "stray_bar 3:8"
  expect links_or_mistake(["motor -12-", "", "       |", "       |"]) == "stray_bar 3:8"
  expect links_or_mistake(["motor -12-", "         |"]) == "bar_hits_shaft 2:10"
  expect links_or_mistake(["motor -12-", "       |", "a -----"]) == ""
  expect links_or_mistake(["motor -12-", "       |", "a ------"]) == "bar_hits_shaft 2:8"
  expect links_or_mistake(["motor -12-", "       |", "        |", "a     -36-"]) == "near_miss 2:8"
  expect links_or_mistake(["motor -8", "        |", "a     -36-"]) == "near_miss 2:9"
  expect links_or_mistake(["motor -120-", "       | |", "a     -8-9-"]) == "two_columns 2:10"
  expect links_or_mistake(["motor -12-", "a     -36-"]) == "stacked_counts 2:8"
}

test "a name that's in the way of a mesh is pointed out" {
  // With the mesh on the right, this gearbox locks.
  expect links_or_mistake([
    "motor --12--------24--",
    "        |         |",
    "      --36--10- idler",
    "            |     |",
    "wheel ------10----24--",
  ]) == "name_in_the_way 2:19"
}

test "no name or comment hides a mesh, wherever it is in the column" {
  between = List.filled_by(
    3,
    line => each(
      "        |",
      "",
      "--- s{line}_name",
      "s{line} ------",
      "#",
      "s{line} -- #",
      "        |#",
      "         #",
      "        : #",
    ),
  )
  expect_plain_reading("motor --12--\n{between.join("\n")}\nwheel --36--")
}

test "a comment that may hide a mesh is pointed out, whatever else is in the column" {
  expect links_or_mistake(["motor --12--", "# no bars", "wheel --36--"]) == "comment_in_way 2:1"
  expect links_or_mistake(["motor --12--", "a -- # on a shaft", "wheel --36--"])
    == "comment_in_way 2:6"
  expect links_or_mistake(["motor --12--", "        |", "--- a_name", "   #", "wheel --36--"])
    == "comment_in_way 4:4"
  expect links_or_mistake(["motor --12--", "#", "        |", "#", "wheel --36--"])
    == "comment_in_way 2:1"
}

test "a comment is ignored if it isn't all that parts two gears" {
  expect links_or_mistake(["motor --12--", "        :# low", "wheel --36--"]) == "12 chain 36"
  expect links_or_mistake(["motor --12--", "        |", "          # aside", "wheel --36--"]) == ""
  expect links_or_mistake(["motor --12--", "#", "a -----------", "#", "wheel --36--"]) == ""
  expect links_or_mistake(["motor --12--", "        |", "--- a_name", "# The end."]) == ""
}

test "bars that miss each other are pointed out, even if they pass each other or a third gear" {
  expect links_or_mistake([
    "motor --120--",
    "        |",
    "        | |",
    "        | 36-- a",
    "        |",
  ]) == "near_miss 5:9"
  expect links_or_mistake([
    "motor --10000--",
    "        |",
    "        | 8-- a",
    "        | |",
    "        |",
    "            |",
    "b     ----360--",
  ]) == "near_miss 5:9"
}

test "a bar that joins a gear doesn't miss another" {
  expect links_or_mistake([
    "motor --120--",
    "        |",
    "        | |",
    "a     --8 |",
    "          |",
    "b     --360--",
  ]) == "120 mesh 8"
}

test "two gears in one column whose bars reach each other mesh, or are pointed out" {
  // The counts have four digits, and three lines between them. A bar may have no length.
  shift = each(0..=4)
  (down_column, down_length) = (7 + each(0..4), each(0..=3))
  (up_column, up_length) = (7 + shift + each(0..4), each(0..=3))
  var between = List.filled(3, List.filled(16, u8(' ')))
  for line in 0..down_length { between[line][down_column - 1] = '|' }
  for line in 3 - up_length..3 { between[line][up_column - 1] = '|' }
  text = "motor 1000-\n{between.join("\n").utf8_lossy()}\nwheel {" ".repeat(shift)}2000-"

  expect_plain_reading(text)
  if shift < 4 and down_length > 0 and up_length > 0 and down_length + up_length >= 3 {
    expect links_or_mistake([text]) != ""
  }
}

test "a run is read only if all its counts share a column, whatever their widths" {
  // Each count begins or ends in the column of the bar above it, and has a bar at either end.
  var lines: List<Text> = [], column = 16
  for name in ["motor", "a", "b", "c"] {
    (count, above, below) =
      each(("8", 0, 0), ("12", 0, 1), ("12", 1, 0), ("012", 0, 2), ("012", 2, 1))
    lines.push("{name} ".pad_end(column - above - 1, '-') + count + "-")
    column += below - above
    lines.push("|".pad_start(column))
  }

  expect_plain_reading(lines.join("\n"))
}

const strayed: Text =
  ["motor -1---", "       |", "a     -20--", "        |", "b     --3--"].join("\n")

test "the highest gear at which a run stops sharing a column is pointed to, then the leftmost" {
  expect links_or_mistake([strayed, "        |", "c     --4--"]) == "out_of_plane 5:9"
  expect links_or_mistake([
    "motor -1----1----1--",
    "       |    |    |",
    "a     -20---20---20-",
    "        |    |    |",
    "        | b -3----3-",
    "        |",
    "c     --3--",
  ]) == "out_of_plane 5:14"
}

test "a run goes on through a free gear, but not through a chain or joined gears" {
  expect links_or_mistake([strayed.replace("-20-", "(20)")]) == "out_of_plane 5:9"
  expect links_or_mistake([strayed.replace("\n        |", "\n        :")])
    == "1 mesh 20, 20 chain 3"
  expect links_or_mistake([
    "motor -1----", "       |", "a     (2-2)-", "         |", "b     ---3--",
  ]) == "1 mesh 2, 2 mesh 3"
}

test "any other mistake is shown before a run that strays" {
  expect links_or_mistake([strayed, "", "   |"]) == "stray_bar 7:4"
  expect links_or_mistake([strayed.replace("motor", "rotor")]) == "no motor"
}

test "a gear's own bar can end at a name" {
  expect links_or_mistake([
    "motor --12---10--",
    "        |    |",
    "       out --40--",
  ]) == "10 mesh 40"
}

test "dots are a chain, with or without bars, and an x crosses it" {
  expect links_or_mistake([
    "motor --12---10---8--",
    "        :    |    :",
    "        :    :    x",
    "        :    |    :",
    "a     --36---20---9--",
  ]) == "12 chain 36, 10 chain 20, 8 crossed_chain 9"
}

test "a chain can pass a shaft, or take in a sprocket on it" {
  expect links_or_mistake([
    "motor --12---10--",
    "        :    :",
    "a     --:----15--",
    "        :    :",
    "b     --36---20--",
  ]) == "12 chain 36, 10 chain 15, 15 chain 20"
}

test "a chain that makes no sense is pointed out" {
  expect links_or_mistake(["motor -12-", "       :", "       :"]) == "loose_chain 3:8"
  expect links_or_mistake(["motor -12-", "", "       :", "a     -36-"]) == "loose_chain 3:8"
  expect links_or_mistake(["motor -12-", "       :", "a ------"]) == "loose_chain 2:8"
  expect links_or_mistake(["motor -12:36-"]) == "loose_chain 1:10"
  expect links_or_mistake(["motor 1-", "      :", "      |", "      :", "a     2-"])
    == "bar_in_chain 3:7"
  expect links_or_mistake(["motor 1-", "      x", "      X", "a     2-"]) == "crossed_twice 3:7"
}

test "all that's drawn is found, even if a run strays" (layout: Layout) {
  (text, expected) = draw(layout)
  expect assemble(sketch.read(text)) == expected
}

test "a gearbox that's drawn is read back, unless a run strays" (layout: Layout) {
  (text, expected) = draw(layout)
  found: Gearbox? = read(text) catch Mistake { problem: :out_of_plane, .. } { none }
  expect found == if read_plainly(text) is none { none } else { some(expected) }
}

// A drawing is read just as the model reads it, or else both refuse it and a mark is pointed to.
fn expect_plain_reading(text: Str) {
  found = read(text) catch failure {
    expect read_plainly(text) is none
    if failure is Mistake(mistake) {
      expect text.lines()[mistake.position.line - 1][mistake.position.column - 1] != ' '
      expect mistake.explain(text).ends_with("^")
    }

    return
  }

  expect read_plainly(text) == found
}

// It has every kind of mark, and they're close enough for a slip to join or split them.
const crowded: Text = [
  "       |   |          ",
  "motor 120-(8-15)-9--  ",
  "        |  |  |  :    ",
  "        |  |  x  :    ",
  "a  ===036==7==:==:= # ",
  "      :    |  :  |    ",
  "-4----:-- b -22--5- x ",
  " |    :      |        ",
  "11---40-----(6)- c    ",
].join("\n")

const marks = " -=|:xX()08#a_.\n\t\r"

// An added or dropped character shifts the rest of its line.
type Stroke = over | added | dropped

fn with_slip(text: Str, at: Size, stroke: Stroke, mark: Size) -> Text {
  match stroke {
    :over => "{text[..at]}{marks[mark..mark + 1]}{text[at + 1..]}"
    :added => "{text[..at]}{marks[mark..mark + 1]}{text[at..]}"
    :dropped => "{text[..at]}{text[at + 1..]}"
  }
}

test "the crowded drawing can be read" {
  expect links_or_mistake([crowded])
    == "120 mesh 36, 8 mesh 7, 15 crossed_chain 22, 9 chain 5, 36 chain 40, 4 mesh 11, 22 mesh 6"
}

test "every single slip of the pen is read as drawn, or pointed out" {
  for at in 0..crowded.size {
    expect_plain_reading(with_slip(crowded, at, :dropped, 0))
    for mark in 0..marks.size {
      expect_plain_reading(with_slip(crowded, at, :over, mark))
      expect_plain_reading(with_slip(crowded, at, :added, mark))
    }
  }
}

type Slip { at: u16, stroke: Stroke, mark: u8 }

test "several slips are read as drawn, or pointed out" (layout: Layout, slips: List<Slip>) {
  for drawn in [crowded, draw(layout).0] {
    var text = copy drawn
    for slip in slips.first_items(3) {
      text = with_slip(text, Int(slip.at) % text.size, slip.stroke, Int(slip.mark) % marks.size)
      expect_plain_reading(text)
    }
  }
}

test "a # that's written anywhere never parts two gears silently" {
  links = read(crowded).links
  for at in 0..crowded.size {
    if crowded[at] == '\n' { continue }
    text = "{crowded[..at]}#{crowded[at + 1..]}"
    found = read(text) catch _ { continue }

    // A gear that the comment covers, or cuts short, is gone.
    gears = sketch.read(text).gears.map(gear => (gear.position, gear.teeth))
    for link in links {
      if [link.from, link.to].all(gear => gears.has((gear.position, gear.teeth))) {
        expect found.links.any(kept => {
          kept.from.position == link.from.position and kept.to.position == link.to.position
        })
      }
    }
  }
}

test "a line of comment never parts two gears silently" (layout: Layout, at: u8) {
  (text, expected) = draw(layout)
  var lines = text.lines()
  lines.insert(Int(at) % lines.size, "# words")
  found = read(lines.join("\n")) catch _ { return }
  expect found.links.size == expected.links.size
}

test "whatever its lines end in, a drawing is read whole or refused" {
  var text = "", has_lone_return = false
  for index, line in ["# top", "motor --12--", "        |", "wheel --36--"] {
    end = each("\n", "\r\n", "\r\r\n", "\r \n", "\r")
    text.add("{line}{each("", " # words")}{end}")
    if end == "\r" and index < 3 { has_lone_return = true }
  }

  expect_plain_reading(text)
  found = read(text) catch _ {
    expect has_lone_return
    return
  }

  expect found.parts == [:shaft("motor"), :shaft("wheel")] and found.links.size == 1
}

test "a line that's shown back can't change the terminal's colors" {
  mistake = Mistake { problem: :unknown_mark, position: gearbox.Position { line: 1, column: 1 } }
  expect not mistake.explain("\u{1B}[31m").contains("\u{1B}")
}
