// Words the results for people.
import unicode
import ./amount
import ./fraction { Fraction }
import ./gearbox { Gear, Gearbox, Link, Position }
import ./motion { Lock, Motion, Movement, Route }
import ./spacing { Misfit, ToothSize }

// What a drawing doesn't say about its motor and gears.
pub data Setup { rpm: Fraction?, is_counterclockwise: Bool, tooth_size: ToothSize }

pub data Report { text: Text, is_sound: Bool }

pub fn describe(gearbox: Gearbox, setup: Setup) -> Report {
  solved = motion.solve(gearbox)
  misfits = spacing.find_misfits(gearbox.links)

  var sections: List<Text> = [speed_table(gearbox, solved, setup)]
  if not gearbox.links.is_empty() { sections.push(link_table(gearbox, setup.tooth_size)) }
  for lock in solved.locks { sections.push(lock_text(gearbox, lock)) }
  for misfit in misfits {
    sections.push(misfit_text(gearbox, misfit, setup.tooth_size))
  }

  Report { text: sections.join("\n"), is_sound: solved.locks.is_empty() and misfits.is_empty() }
}

fn speed_table(gearbox: Gearbox, solved: Motion, setup: Setup) -> Text {
  var rows: List<List<Text>> = [["Shaft", "Direction", "Ratio", "Speed"]]
  for part, movement in solved.movements {
    rows.push([part_name(gearbox, part)] + movement_cells(movement, setup))
  }

  unicode.format_table(rows, [])
}

fn movement_cells(movement: Movement, setup: Setup) -> List<Text> {
  match movement {
    :driven(speed) => [
      direction(if setup.is_counterclockwise { speed.times(Fraction(-1)) } else { speed }),
      ratio_text(speed),
      speed_text(speed, setup.rpm),
    ]
    :not_driven => ["not driven"]
    :locked => ["locked"]
  }
}

fn direction(speed: Fraction) -> Str {
  if speed.is_negative() { "counterclockwise" } else { "clockwise" }
}

// The motor's turns come first, so 3:1 is a reduction.
fn ratio_text(speed: Fraction) -> Text {
  ratio = speed.abs().inverse()
  exact = "{ratio.numerator}:{ratio.denominator}"
  if ratio.is_whole() or speed.is_whole() { return exact }

  match amount.to_decimal(ratio) {
    :exact(digits) => "{exact} ({digits}:1)"
    :rounded(digits) => "{exact} (about {digits}:1)"
    :too_small => exact
  }
}

fn speed_text(speed: Fraction, motor_rpm: Fraction?) -> Text {
  rpm = motor_rpm else return "{speed.abs()}"
  amount.with_unit(speed.abs().times(rpm), " rpm")
}

fn link_table(gearbox: Gearbox, size: ToothSize) -> Text {
  size_text = match size {
    :metric(value) => "module {amount.exact_text(value)}"
    :diametral(value) => "{amount.exact_text(value)} DP"
  }

  var rows: List<List<Text>> = [["Gear", "Connection", "Gear", "Shaft spacing ({size_text})"]]
  for link in gearbox.links {
    rows.push(link_cells(gearbox, link) + [spacing_text(link, size)])
  }

  unicode.format_table(rows, [])
}

fn spacing_text(link: Link, size: ToothSize) -> Text {
  match link.coupling {
    :mesh => amount.with_unit(spacing.center_distance(link, size), " {size.unit()}")
    :chain | :crossed_chain => "depends on the chain"
  }
}

fn link_cells(gearbox: Gearbox, link: Link) -> List<Text> {
  verb = match link.coupling {
    :mesh => "meshes with"
    :chain => "is chained to"
    :crossed_chain => "is cross-chained to"
  }

  [gear_name(gearbox, link.from), verb, gear_name(gearbox, link.to)]
}

fn link_text(gearbox: Gearbox, link: Link) -> Text { link_cells(gearbox, link).join(" ") }

fn lock_text(gearbox: Gearbox, lock: Lock) -> Text {
  meeting = part_name(gearbox, lock.meeting)
  "LOCKED: a loop demands two different speeds from {meeting}.\n"
    + "  For each clockwise turn of {part_name(gearbox, lock.fork)}, it has to turn\n"
    + "  {route_text(gearbox, lock.first)}"
    + "  but also {route_text(gearbox, lock.second)}"
}

fn route_text(gearbox: Gearbox, route: Route) -> Text {
  var text = "{route.speed.abs()} {direction(route.speed)}, because\n"
  for link in route.links { text.add("    {link_text(gearbox, link)}\n") }
  text
}

fn misfit_text(gearbox: Gearbox, misfit: Misfit, size: ToothSize) -> Text {
  var text = "DOESN'T FIT: two meshes need different spacings between the same two lines.\n"
  for link in [misfit.first, misfit.second] {
    text.add("  {spacing_text(link, size)}, where {link_text(gearbox, link)}\n")
  }

  text
}

fn part_name(gearbox: Gearbox, part: Size) -> Text {
  match gearbox.parts[part] {
    :shaft(name) => name
    :free(group) => {
      sizes = group.gears.map(gear => "{gear.teeth}T").join("+")
      "free {sizes} on {group.shaft} {position_text(group.gears[0].position)}"
    }
  }
}

fn gear_name(gearbox: Gearbox, gear: Gear) -> Text {
  match gearbox.parts[gear.part] {
    :shaft(name) => "{gear.teeth}T on {name} {position_text(gear.position)}"
    :free(group) => "free {gear.teeth}T on {group.shaft} {position_text(gear.position)}"
  }
}

// The line and column tell apart two gears of one size on one shaft.
fn position_text(position: Position) -> Text { "[{position.line},{position.column}]" }
