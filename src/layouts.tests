// Draws generated gearboxes for tests, and says what each drawing should be read as.
import ./gearbox { Axis, Coupling, FreeGroup, Gear, Gearbox, Link, Part, Position, Stretch }

// A layout has four lines of shafts, and each of its columns has a slot on each of them.
const axis_count = 4
const lines_per_axis = 4

// A column begins with room for two names. The rest lets its gears stray to either side.
const name_room = 16
const column_width = 40

type Teeth = Int where 1 <= it <= 120
type Digit = Size where it < 3

// A joined gear shares the parentheses of the gear before it on its shaft, if that one has any.
type Mount = fixed | free | joined

// One of a wheel's sides: the digit that it's drawn at, and whether it has a bar.
type Rim { digit: Digit, has_bar: Bool }

type Wheel { teeth: Teeth, mount: Mount, above: Rim, below: Rim, to_next: Coupling? }
type Shaft { is_named_at_right: Bool, is_thick: Bool }

// With `next_shaft`, the shaft ends before this slot, and another begins in line with it.
type Slot { wheel: Wheel?, next_shaft: Shaft? }

pub type Layout { first_shafts: [Shaft; 4], columns: List<[Slot; 4]>, motor: u8 }

// Places in the drawing are counted from 0 here.
type Canvas {
  lines: List<List<u8>>,
  parts: List<Part> = [],
  motor: Size = 0,
  stretches: List<List<Stretch>>,
  last_paren: Size? = none,  // what closes the shaft's last gear so far, if that's free
}

pub fn draw(layout: Layout) -> (Text, Gearbox) {
  width = column_width * (layout.columns.size + 1) + name_room
  var canvas = Canvas {
    lines: List.filled(axis_count * lines_per_axis + 1, List.filled(width, u8(' '))),
    stretches: List.filled(axis_count * lines_per_axis + 1, List<Stretch>()),
  }

  starts = layout.columns.map(column => count_starts(column))
  gears = List.filled_by(axis_count, axis => canvas.draw_axis(layout, starts, axis))

  var links = List<Link>()
  for axis in 0..axis_count {
    for index, column in layout.columns {
      from = gears[axis][index] else continue
      wheel = column[axis].wheel else panic("a gear has a wheel")
      canvas.draw_rims(from, wheel)

      (coupling, next_axis) = link_below(column, axis) else continue
      to = gears[next_axis][index] else panic("a link ends at a gear")
      canvas.draw_link(coupling, from, wheel, to)
      links.push(Link { coupling, from, to })
    }
  }

  text = canvas.lines.map(line => line.utf8_lossy()).join("\n")
  axes = canvas.stretches.map(stretches => Axis { stretches })
  (text, Gearbox { parts: canvas.parts, links, motor: canvas.motor, axes })
}

// A wheel's link goes to the next wheel down. Only a chain can pass a shaft on the way.
fn link_below(column: [Slot], axis: Size) -> (Coupling, Size)? {
  coupling = try (try column[axis].wheel).to_next
  skipped = try column[axis + 1..].find_where(slot => slot.wheel is not none)
  if coupling == :mesh and skipped > 0 { none } else { (coupling, axis + 1 + skipped) }
}

fn Wheel.offset(self, rim: Rim) -> Size { rim.digit % "{@teeth}".size }

// Where each count starts in its column, so that its upper side is in line with the wheel above.
fn count_starts(column: [Slot]) -> List<Size> {
  var at = name_room + 10, starts = List<Size>()
  for slot in column {
    if slot.wheel is some(wheel) { at -= wheel.offset(wheel.above) }
    starts.push(at)
    if slot.wheel is some(wheel) { at += wheel.offset(wheel.below) }
  }

  starts
}

// Draws one line of shafts, and returns the gear in each of its slots.
fn Canvas.draw_axis(edit self, layout: Layout, starts: [List<Size>], axis: Size) -> List<Gear?> {
  line = axis * lines_per_axis + 1
  var name: Text = if axis == Int(layout.motor) % axis_count { "motor" } else { "a{axis}" }
  if name == "motor" { @motor = @parts.size }

  var shaft = layout.first_shafts[axis], gears = List<Gear?>()
  var shaft_part = @begin_shaft(line, 0, shaft, name)
  for index, column in layout.columns {
    left = column_width * (index + 1)
    if column[axis].next_shaft is some(next) {
      @end_shaft(line, left, shaft, name)
      shaft = next
      name = "s{axis}_{index}"
      shaft_part = @begin_shaft(line, left + name_room / 2, shaft, name)
    }

    position = Position { line: line + 1, column: left + starts[index][axis] + 1 }
    gears.push(match column[axis].wheel {
      some(wheel) => @mount(wheel, Gear { part: shaft_part, teeth: wheel.teeth, position }, name)
      none => none
    })

    if gears[index] is some(gear) { @cut_stretch(gear) }
  }

  @end_shaft(line, column_width * (layout.columns.size + 1), shaft, name)
  gears
}

// Draws a shaft to the end of its line, and returns its part.
fn Canvas.begin_shaft(edit self, line: Size, at: Size, shaft: Shaft, name: Str) -> Size {
  label: Text = if shaft.is_named_at_right { "" } else { "{name} " }
  @put(line, at, label.pad_end(@lines[line].size - at, if shaft.is_thick { '=' } else { '-' }))
  @parts.push(:shaft(name))
  @last_paren = none
  first = at + label.size + 1
  @stretches[line].push(Stretch {
    first,
    last: @lines[line].size,
    shaft: @parts.size - 1,
    gear: none,
  })

  @parts.size - 1
}

fn Canvas.end_shaft(edit self, line: Size, at: Size, shaft: Shaft, name: Str) {
  label: Text = if shaft.is_named_at_right { " {name}" } else { "" }
  @put(line, at, label.pad_end(@lines[line].size - at))
  @stretches[line][@stretches[line].size - 1].last = at
}

// Cuts the line's last stretch in three, at a gear's count.
fn Canvas.cut_stretch(edit self, gear: Gear) {
  edit stretches = @stretches[gear.position.line - 1]
  bare = stretches.pop() else panic("a gear is on a shaft")
  first = gear.position.column
  last = first + "{gear.teeth}".size - 1
  stretches.push(Stretch { ..bare, last: first - 1 })
  stretches.push(Stretch { ..bare, first, last, gear })
  stretches.push(Stretch { ..bare, first: last + 1 })
}

// Draws a tooth count, and moves its gear from the shaft to a free group if it spins freely.
fn Canvas.mount(edit self, wheel: Wheel, fixed: Gear, shaft: Str) -> Gear {
  line = fixed.position.line - 1
  at = fixed.position.column - 1
  count = "{wheel.teeth}"
  @put(line, at, count)
  if wheel.mount == :fixed {
    @last_paren = none
    return fixed
  }

  var group = List<Gear>()
  if wheel.mount == :joined and @last_paren is some(paren) {
    @put(line, paren, "-")
    if @parts.pop() is some(:free(before)) { group = before.gears }
  } else {
    @put(line, at - 1, "(")
  }

  gear = Gear { ..fixed, part: @parts.size }
  @parts.push(:free(FreeGroup { shaft, gears: group + [gear] }))
  @put(line, at + count.size, ")")
  @last_paren = at + count.size
  gear
}

fn Canvas.draw_rims(edit self, gear: Gear, wheel: Wheel) {
  for (rim, lines) in [(wheel.above, -1), (wheel.below, 1)] {
    if rim.has_bar {
      @put(gear.position.line - 1 + lines, gear.position.column - 1 + wheel.offset(rim), "|")
    }
  }
}

// Fills the gap below the upper wheel's bar. The lower wheel's bar is drawn over it later.
fn Canvas.draw_link(edit self, coupling: Coupling, from: Gear, wheel: Wheel, to: Gear) {
  at = from.position.column - 1 + wheel.offset(wheel.below)
  for line in from.position.line + (if wheel.below.has_bar { 1 } else { 0 })..to.position.line - 1 {
    @put(line, at, if coupling == :mesh { "|" } else { ":" })
  }

  if coupling == :crossed_chain { @put(from.position.line + 1, at, "x") }
}

fn Canvas.put(edit self, line: Size, at: Size, text: Str) {
  for offset, byte in text.bytes { @lines[line][at + offset] = byte }
}
