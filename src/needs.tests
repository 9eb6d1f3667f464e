import ./drawing
import ./fraction { Fraction }

// The need between a drawing's first line and a lower one, in millimeters at module 1.
fn need_text(lines: [Str], shaft: Fraction? = none, lower: Int = 3) -> Text {
  gearbox = drawing.read(lines.join("\n"))
  ruler = Ruler(:metric(Fraction(1)), shaft)
  need = Survey(gearbox, ruler).largest_need(1, lower) else return "nothing"
  obstacle: Text = match need.obstacle {
    :gear(gear) => gear_text(gear)
    :shaft(part) => if gearbox.parts[part] is :shaft(name) { name } else { "a free group" }
  }

  "{gear_text(need.gear)} {obstacle} {ruler.length(need.distance)}"
}

fn gear_text(gear: Gear) -> Text { "{gear.teeth}@{gear.position.line}:{gear.position.column}" }

test "a gear needs its tip radius and half a shaft, if the shaft is in any column of its count" {
  expect need_text(["motor -120-", "", "a -----"]) == "nothing"
  expect need_text(["motor -120-", "", "a ------"]) == "120@1:8 a 61"
  expect need_text(["motor -120-", "", "a        --"], Fraction(5)) == "120@1:8 a 127/2"
  expect need_text(["motor -120-", "", "a         --"]) == "nothing"
  expect need_text(["a     ---", "", "motor (8)-"]) == "8@3:8 a 5"
  expect need_text(["motor -008-", "", "a        --"]) == "8@1:8 a 5"
}

test "a parenthesis is shaft, and a name or a comment isn't" {
  expect need_text(["motor -20-", "", "a       (8)-"]) == "20@1:8 a 11"
  expect need_text(["motor -20-", "", "---- long_name"]) == "nothing"
  expect need_text(["motor -20-", "", "a -- # ------"]) == "nothing"
}

test "a chain is shaft only where it passes one" {
  upper = "motor -8-\n       |\na     -4-\n       :\n"
  lower = "\n       :\nc     -9-"
  expect need_text("{upper}b     -:-{lower}".lines(), lower: 5) == "8@1:8 b 5"
  expect need_text("{upper}b --   :{lower}".lines(), lower: 5) == "nothing"
}

test "two gears need both tip radii, or their spacing if they mesh" {
  expect need_text(["motor -12-", "", "a      (36)-"]) == "12@1:8 36@3:9 26"
  expect need_text(["motor -12-", "       |", "a     -36-"]) == "12@1:8 36@3:8 24"
  expect need_text(["motor -12-", "       |", "a     -36-"], Fraction(11)) == "36@3:8 motor 49/2"
}

test "a count that only carries a chain is just shaft" {
  expect need_text(["motor -12-", each("       :", "       x"), "a     -36-"]) == "nothing"

  train = ["motor -12-", "       |", "a     -90-", "       :", "b     -36-"]
  expect need_text(train) == "12@1:8 90@3:8 51"
  expect need_text(train, lower: 5) == "12@1:8 b 7"
}

test "a tie goes to the leftmost column, then to two gears, then to the upper gear" {
  expect need_text(["motor ----20-", "", "a     -20----"]) == "20@3:8 motor 11"
  expect need_text(["motor -20-08-", "", "a     ----10-"]) == "20@1:8 a 11"
  expect need_text(["motor -18-08-", "", "a     ----10-"], Fraction(2)) == "18@1:8 a 11"
  expect need_text(["motor -08-18-", "", "a     -10----"], Fraction(2)) == "8@1:8 10@3:8 11"
  expect need_text(["motor -20-", "", "a     -10-"], Fraction(12)) == "20@1:8 10@3:8 17"
  expect need_text(["motor -20-", "", "a     --1-"], Fraction(3)) == "20@1:8 a 25/2"
  expect need_text(["motor -20-", "", "a     -20-"], Fraction(30)) == "20@1:8 a 26"
  expect need_text(["motor -200-", "", "a ------ - b"]) == "200@1:8 a 101"
}

test "with no diameter, a shaft's need is larger than two gears' of its length, and no longer one" {
  expect need_text(["motor -08-20-", "", "a     -10----"]) == "20@1:11 a 11"
  expect need_text(["motor -20-09-", "", "a     ----10-"]) == "9@1:11 10@3:11 23/2"
  expect need_text(["motor -12-", "       |", "a     -2--"]) == "12@1:8 a 7"
}

test "the largest tooth counts don't overflow" {
  most = "-{Int.max_value()}-"
  expect need_text(["motor {most}", "", "a     {most}"]).ends_with(" 9223372036854775809")
}
