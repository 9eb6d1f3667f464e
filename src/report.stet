// Puts what the module verdict decides into words for people.
import unicode
import ./amount
import ./clearance { Hit }
import ./distance { Distance, Ruler, Unit }
import ./fraction { Fraction }
import ./gearbox { Gear, Gearbox, Link, Position }
import ./motion { DrivePath, Lock, Motion, Movement }
import ./needs { Need }
import ./setup { Setup }
import ./spacing { Misfit }
import ./verdict { Findings }

// A part with a positive speed turns the motor's way.
spec fn is_direction(text: [u8], speed: Fraction, motor_is_counterclockwise: Bool) -> Bool {
  is_clockwise = if motor_is_counterclockwise { speed.top() < 0 } else { speed.top() > 0 }
  text == if is_clockwise { "clockwise".bytes } else { "counterclockwise".bytes }
}

// The motor's turns and then the part's, which may be followed by the same ratio as a decimal.
spec fn is_ratio(text: [u8], speed: Fraction) -> Bool {
  any ratio: Fraction {
    exact = signed_decimal(ratio.top()) + [':'] + signed_decimal(ratio.bottom())
    ratio.equals(speed.bottom(), speed.top().abs())
      and (text == exact or any digits: Text {
        (amount.is_exactly(digits, ratio) and text == exact + " ({digits}:1)".bytes)
          or (amount.is_about(digits, ratio) and text == exact + " (about {digits}:1)".bytes)
      })
  }
}

spec fn is_speed(text: [u8], speed: Fraction, motor_rpm: Fraction?) -> Bool {
  any shown: Fraction {
    match motor_rpm {
      none => shown.equals(speed.top().abs(), speed.bottom()) and text == shown.spelled()
      some(rpm) => shown.equals(speed.top().abs() * rpm.top(), speed.bottom() * rpm.bottom())
        and amount.states(text, shown, " rpm")
    }
  }
}

spec fn is_length(text: [u8], distance: Distance, ruler: Ruler) -> Bool {
  amount.states(text, ruler.length(distance), if ruler.unit == :millimeter { " mm" } else { " in" })
}

spec fn shows_movement(cells: [Text], movement: Movement, setup: Setup) -> Bool {
  match movement {
    :driven(speed) => cells.size == 3
      and is_direction(cells[0], speed, setup.is_counterclockwise)
      and is_ratio(cells[1], speed)
      and is_speed(cells[2], speed, setup.rpm)
    :not_driven => cells.size == 1 and cells[0] == "not driven"
    :locked => cells.size == 1 and cells[0] == "locked"
  }
}

pub fn slack_limit_text(setup: Setup) -> Text {
  limit = distance_text(verdict.most_slack, setup.ruler())
  "--slack must be at most {limit}, or teeth of this size won't stay in mesh"
}

pub fn describe(gearbox: Gearbox, findings: Findings, setup: Setup) -> Text {
  claim result == sections_of(gearbox, findings, setup).join("\n")

  sections_of(gearbox, findings, setup).join("\n")
}

fn sections_of(gearbox: Gearbox, findings: Findings, setup: Setup) -> List<Text> {
  // The report begins with the speeds, and leaves out no link, least spacing, lock, misfit or hit.
  claim result.first() == unicode.format_table(speed_rows(gearbox, findings.solved, setup), [])
  claim gearbox.links.is_empty() or result.has(unicode.format_table(link_rows(gearbox, setup), []))
  claim findings.least_spacings.is_empty()
    or result.has(
      unicode.format_table(clearance_rows(gearbox, findings.least_spacings, setup.ruler()), [])
    )
  claim every hit in findings.hits { result.has(hit_text(gearbox, hit, setup.ruler())) }

  claim every lock in findings.solved.locks { result.has(lock_text(gearbox, lock)) }
  claim every misfit in findings.misfits { result.has(misfit_text(gearbox, misfit, setup.ruler())) }

  ruler = setup.ruler()
  var sections: List<Text> = [unicode.format_table(speed_rows(gearbox, findings.solved, setup), [])]
  if not gearbox.links.is_empty() {
    sections.push(unicode.format_table(link_rows(gearbox, setup), []))
  }

  if not findings.least_spacings.is_empty() {
    sections.push(unicode.format_table(clearance_rows(gearbox, findings.least_spacings, ruler), []))
  }

  sections.append(findings.solved.locks.map(lock => lock_text(gearbox, lock)))
  sections.append(findings.misfits.map(misfit => misfit_text(gearbox, misfit, ruler)))
  sections.append(findings.hits.map(hit => hit_text(gearbox, hit, ruler)))
  sections
}

fn speed_rows(gearbox: Gearbox, solved: Motion, setup: Setup) -> List<List<Text>> {
  // Below the headings, each part has a row with its own name and movement.
  claim result.size == solved.movements.size + 1
  claim every part, movement in solved.movements {
    row = result[part + 1]
    row.first() == part_name(gearbox, part) and shows_movement(row[1..], movement, setup)
  }

  var rows: List<List<Text>> = [["Shaft", "Direction", "Ratio", "Speed"]]
  for part, movement in solved.movements {
    rows.push([part_name(gearbox, part)] + movement_cells(movement, setup))
  }

  rows
}

fn movement_cells(movement: Movement, setup: Setup) -> List<Text> {
  claim shows_movement(result, movement, setup)

  match movement {
    :driven(speed) => [
      direction(speed, setup.is_counterclockwise),
      ratio_text(speed),
      speed_text(speed, setup.rpm),
    ]
    :not_driven => ["not driven"]
    :locked => ["locked"]
  }
}

fn direction(speed: Fraction, motor_is_counterclockwise: Bool = false) -> Str {
  claim is_direction(result, speed, motor_is_counterclockwise)

  if speed.is_negative() != motor_is_counterclockwise { "counterclockwise" } else { "clockwise" }
}

// The motor's turns come first, so 3:1 is a reduction.
fn ratio_text(speed: Fraction) -> Text {
  claim is_ratio(result, speed)

  ratio = speed.abs().inverse()
  exact = "{ratio.numerator}:{ratio.denominator}"
  if ratio.is_whole() or speed.is_whole() { return exact }

  match amount.to_decimal(ratio) {
    :exact(digits) => "{exact} ({digits}:1)"
    :rounded(digits) => "{exact} (about {digits}:1)"
    :too_small => exact
  }
}

fn speed_text(speed: Fraction, motor_rpm: Fraction?) -> Text {
  claim is_speed(result, speed, motor_rpm)

  rpm = motor_rpm else return "{speed.abs()}"
  amount.with_unit(speed.abs().times(rpm), " rpm")
}

fn link_rows(gearbox: Gearbox, setup: Setup) -> List<List<Text>> {
  // Below the headings, each link has a row that ends with its own spacing.
  claim result.size == gearbox.links.size + 1
  claim every at, link in gearbox.links {
    result[at + 1].last() == spacing_text(link, setup.ruler())
  }

  ruler = setup.ruler()
  var rows: List<List<Text>> = [["Gear", "Connection", "Gear", spacing_heading(setup, ruler.unit)]]
  for link in gearbox.links {
    rows.push(link_cells(gearbox, link) + [spacing_text(link, ruler)])
  }

  rows
}

fn spacing_heading(setup: Setup, unit: Unit) -> Text {
  size_text = match setup.tooth_size {
    :metric(value) => "module {amount.exact_text(value)}"
    :diametral(value) => "{amount.exact_text(value)} DP"
  }

  slack = setup.slack else return "Shaft spacing ({size_text})"
  "Shaft spacing ({size_text}, slack {amount.exact_text(slack)} {unit.symbol})"
}

fn spacing_text(link: Link, ruler: Ruler) -> Text {
  claim if link.coupling == :mesh { is_length(result, spacing.of_mesh(link), ruler) }

  match link.coupling {
    :mesh => distance_text(spacing.of_mesh(link), ruler)
    :chain | :crossed_chain => "depends on the chain"
  }
}

fn link_cells(gearbox: Gearbox, link: Link) -> List<Text> {
  verb = match link.coupling {
    :mesh => "meshes with"
    :chain => "is chained to"
    :crossed_chain => "is cross-chained to"
  }

  [gear_name(gearbox, link.from), verb, gear_name(gearbox, link.to)]
}

fn link_text(gearbox: Gearbox, link: Link) -> Text { link_cells(gearbox, link).join(" ") }

fn clearance_rows(gearbox: Gearbox, least_spacings: [Need], ruler: Ruler) -> List<List<Text>> {
  // Below the headings, each need has a row that ends with its own distance.
  claim result.size == least_spacings.size + 1
  claim every at, need in least_spacings {
    result[at + 1].last() == distance_text(need.distance, ruler)
  }

  var rows: List<List<Text>> = [["Gear", "Must clear", "Least spacing"]]
  for need in least_spacings {
    rows.push([
      gear_name(gearbox, need.gear),
      obstacle_name(gearbox, need),
      distance_text(need.distance, ruler),
    ])
  }

  rows
}

fn distance_text(distance: Distance, ruler: Ruler) -> Text {
  spec words = if ruler.exceeds_length(distance) { "more than ".bytes } else { [] }
  claim result.bytes.starts_with(words) and is_length(result.bytes[words.size..], distance, ruler)

  length = amount.with_unit(ruler.length(distance), " {ruler.unit.symbol}")
  if ruler.exceeds_length(distance) { "more than {length}" } else { length }
}

fn lock_text(gearbox: Gearbox, lock: Lock) -> Text {
  meeting = part_name(gearbox, lock.meeting)
  "LOCKED: a loop demands two different speeds from {meeting}.\n"
    + "  For each clockwise turn of {part_name(gearbox, lock.fork)}, it has to turn\n"
    + "  {path_text(gearbox, lock.first)}"
    + "  but also {path_text(gearbox, lock.second)}"
}

fn path_text(gearbox: Gearbox, path: DrivePath) -> Text {
  var text = "{path.speed.abs()} {direction(path.speed)}, because\n"
  for link in path.links { text.add("    {link_text(gearbox, link)}\n") }
  text
}

fn misfit_text(gearbox: Gearbox, misfit: Misfit, ruler: Ruler) -> Text {
  var text = "DOESN'T FIT: two meshes need different spacings between the same two lines.\n"
  for link in [misfit.first, misfit.second] {
    text.add("  {spacing_text(link, ruler)}, where {link_text(gearbox, link)}\n")
  }

  text
}

fn hit_text(gearbox: Gearbox, hit: Hit, ruler: Ruler) -> Text {
  needed = distance_text(hit.need.distance, ruler)
  allowed = distance_text(hit.room, ruler)
  "DOESN'T FIT: {gear_name(gearbox, hit.need.gear)} hits {obstacle_name(gearbox, hit.need)}.\n"
    + "  They need {needed}, but the meshes allow at most {allowed}.\n"
}

fn part_name(gearbox: Gearbox, part: Size) -> Text {
  match gearbox.parts[part] {
    :shaft(name) => name
    :free(group) => {
      sizes = group.gears.map(gear => "{gear.teeth}T").join("+")
      "free {sizes} on {group.shaft} {position_text(group.gears[0].position)}"
    }
  }
}

fn gear_name(gearbox: Gearbox, gear: Gear) -> Text {
  match gearbox.parts[gear.part] {
    :shaft(name) => "{gear.teeth}T on {name} {position_text(gear.position)}"
    :free(group) => "free {gear.teeth}T on {group.shaft} {position_text(gear.position)}"
  }
}

fn obstacle_name(gearbox: Gearbox, need: Need) -> Text {
  match need.obstacle {
    :shaft(part) => part_name(gearbox, part)
    :gear(gear) => gear_name(gearbox, gear)
  }
}

// The line and column tell apart two gears of one size on one shaft.
fn position_text(position: Position) -> Text { "[{position.line},{position.column}]" }

// Whichever way the motor turns, two gears that mesh are never said to turn the same way, and two
// on an uncrossed chain are never said to turn opposite ways.
pub proof fn directions_follow_links(link: Link, from: Fraction, to: Fraction, is_reversed: Bool) {
  require motion.speeds_obey(link, from, to)
  claim (direction(from, is_reversed) == direction(to, is_reversed)) == (link.coupling == :chain)
}
