// Lists each gear as its shaft, teeth and position, or else the mistake.
fn gears_or_mistake(text: Str) -> Text {
  sketch = read(text) catch mistake {
    return "{mistake.problem.name} {mistake.position.line}:{mistake.position.column}"
  }

  gears = sketch.gears.map(gear => {
    part = match sketch.parts[gear.part] {
      :shaft(name) => "{name}"
      :free(group) => "{group.shaft}({group.gears.map(free => "{free.teeth}").join("+")})"
    }

    "{part} {gear.teeth} {gear.position.line}:{gear.position.column}"
  })

  gears.join(", ")
}

test "gears belong to the shaft that they're on" {
  expect gears_or_mistake("a --12--8-\n\nb ==120==") == "a 12 1:5, a 8 1:9, b 120 3:5"
  expect gears_or_mistake("a 12--8") == "a 12 1:3, a 8 1:7"
}

test "a name can be at either end, and two shafts can share a line" {
  expect gears_or_mistake("--12-- a") == "a 12 1:3"
  expect gears_or_mistake("a --12-- | --40-- b_2") == "a 12 1:5, b_2 40 1:14"
}

test "a spare word doesn't name a shaft that it isn't beside" {
  expect gears_or_mistake("left wheel --36-- --24--") == "name_alone 1:1"
  expect gears_or_mistake("drive motor --12--   --40--") == "name_alone 1:1"
  expect gears_or_mistake("--36-- --24-- left wheel") == "unnamed_shaft 1:1"
}

test "in any order of names and shafts, each shaft has the name at one of its ends" {
  // Each word has its own place in it, as in "n1 -2- -3- n4".
  is_name = List.filled_by(each(1..=6), _ => each(true, false))
  words = List.filled_by(is_name.size, at => if is_name[at] { "n{at + 1}" } else { "-{at + 1}-" })
  sketch = read(words.join(each(" ", " | "))) catch _ {
    expect is_name.chunks(2).any(pair => pair != [true, false] and pair != [false, true])
    return
  }

  expect sketch.parts.size * 2 == words.size
  for gear in sketch.gears {
    neighbors = [gear.teeth - 1, gear.teeth + 1]
    expect neighbors.any(place => sketch.find_shaft("n{place}") == gear.part)
  }
}

test "a shaft can be named x" { expect gears_or_mistake("x --12--") == "x 12 1:5" }

test "columns count characters, and not bytes" {
  expect gears_or_mistake("piñón --12--") == "piñón 12 1:9"
}

// By their codes. This goes by script, and has to stay apart from the code's ranges of letters.
const right_to_left_scripts = """
  Adlm Arab Armi Avst Chrs Cprt Elym Gara Hatr Hebr Hung Khar Lydi Mand Mani Mend Merc Mero Narb
  Nbat Nkoo Orkh Ougr Palm Phli Phlp Phnx Prti Rohg Samr Sarb Sidt Sogd Sogo Syrc Thaa Yezi
  """

const tatweel: Char = '\u{640}'  // Several of those scripts share it, so it belongs to none.

test "a name can have just the letters that take one column and run left to right" {
  for code in 0..=0x10FFFF {
    letter = Char.of(u32(code)) else continue
    if not unicode.is_letter(letter) { continue }
    found = gears_or_mistake("-8- a{letter}")
    if letter == tatweel or right_to_left_scripts.contains(unicode.script(letter).label) {
      expect found == "right_to_left 1:5"
    } else if unicode.char_width(letter) == 1 {
      expect found == "a{letter} 8 1:2"
    } else {
      expect found == "bad_name 1:6"
    }
  }
}

test "a name that runs right to left is pointed to, whatever else is in it" {
  expect gears_or_mistake("a -- {each("\u{5D0}", "\u{628}_2", "\u{5D0}\u{5B8}", "b.\u{5D0}")} --")
    == "right_to_left 1:6"
}

test "comments and Windows line endings are ignored" {
  expect gears_or_mistake("# a\t--3--\r\na --12--\t# --9--\r\n") == "a 12 2:5"
}

test "a carriage return in a comment is pointed out, if there's text after it" {
  expect gears_or_mistake("ñ --12-- # é\rb --8--") == "carriage_return 1:13"
  expect gears_or_mistake("a --12--\r  | #\r# more") == "carriage_return 1:15"
  expect gears_or_mistake("a --12-- # end{each("\r", "\r\r\n", "\r \t\n")}") == "a 12 1:5"
}

test "a comment covers its line from the # rightward, without end" {
  sketch = read("ñ --  #\n")
  cells = [0, 6, 7, 8, 1000].map(column => sketch.cell(Position { line: 1, column }))
  expect cells == [:blank, :blank, :comment, :comment, :comment]
}

test "each digit of a count is its gear" {
  sketch = read("a -12- |")
  expect sketch.rows == [[:name, :blank, :shaft, :gear(0), :gear(0), :shaft, :blank, :bar]]
  expect sketch.cell(Position { line: 0, column: 4 }) == :blank
  expect sketch.cell(Position { line: 1, column: 9 }) == :blank
}

test "a shaft's stretches cover its counts, parentheses and passing chains, and nothing else" {
  sketch = read("a 012-:-(8) : | -- b # --\n\nc -")
  stretches = sketch.axes.map(axis => {
    axis.stretches.map(
      stretch => (stretch.first, stretch.last, stretch.shaft, stretch.gear?.teeth else 0)
    )
  })

  expect stretches.size == 3 and stretches[1].is_empty() and stretches[2] == [(3, 3, 3, 0)]
  expect stretches[0]
    == [(3, 5, 0, 12), (6, 9, 0, 0), (10, 10, 0, 8), (11, 11, 0, 0), (17, 18, 2, 0)]
}

test "a mistake in a line is pointed out" {
  expect gears_or_mistake("a\t--12--") == "tab 1:2"
  expect gears_or_mistake("a --12T--") == "unknown_mark 1:7"
  expect gears_or_mistake("a --1.5--") == "unknown_mark 1:6"
  expect gears_or_mistake("  ||") == "unknown_mark 1:3"
  expect gears_or_mistake("out-1 --12--") == "bad_name 1:4"
  expect gears_or_mistake("軸 --12--") == "bad_name 1:1"
  expect gears_or_mistake("pin\u{303}on --12--") == "bad_name 1:4"
  expect gears_or_mistake("a --12--\nA --8--") == "repeated_name 2:1"
  expect gears_or_mistake("left wheel --12--") == "name_alone 1:6"
  expect gears_or_mistake("a --12-- --8--") == "unnamed_shaft 1:10"
  expect gears_or_mistake("a -- 12 --") == "count_alone 1:6"
  expect gears_or_mistake("a --0--") == "no_teeth 1:5"
  expect gears_or_mistake("a --9223372036854775808--") == "too_many_teeth 1:5"
  expect gears_or_mistake("a --|12--") == "bar_in_shaft 1:5"
}

test "gears in parentheses are joined to each other, and not to their shaft" {
  expect gears_or_mistake("a -1-(2)-3-(4-5)(6)-7")
    == "a 1 1:4, a(2) 2 1:7, a 3 1:10, a(4+5) 4 1:13, a(4+5) 5 1:15, a(6) 6 1:18, a 7 1:21"
}

test "parentheses have to pair up around a gear" {
  expect gears_or_mistake("a --(12--") == "unpaired_paren 1:5"
  expect gears_or_mistake("a --12)--") == "unpaired_paren 1:7"
  expect gears_or_mistake("a --((12))--") == "unpaired_paren 1:6"
  expect gears_or_mistake("a --(-)--") == "empty_parens 1:7"
  expect gears_or_mistake("a (12)") == "count_alone 1:3"
}
