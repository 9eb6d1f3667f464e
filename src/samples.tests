// Builds gearboxes for tests, without drawing them.
import ./fraction { Positive }
import ./gearbox { Coupling, Gear, Gearbox, Link, Part, Position }

// Part n is a shaft on line n.
pub fn gear(part: Size, teeth: Positive) -> Gear {
  Gear { part, teeth, position: Position { line: part, column: 1 } }
}

// Each end is a part and a tooth count.
pub fn link(coupling: Coupling, from: (Size, Positive), to: (Size, Positive)) -> Link {
  Link { coupling, from: gear(from.0, from.1), to: gear(to.0, to.1) }
}

pub fn gearbox_of(part_count: Size, links: [Link], motor: Size = 0) -> Gearbox {
  parts = List.filled_by(part_count, part => Part.shaft("s{part}"))
  Gearbox { parts, links: copy links, motor, axes: [] }
}
