// Exact distances between lines, which depend on the tooth size, the shafts' diameter and the
// slack.
import big { Integer }
import ./fraction { Fraction }
import ./spacing { ToothSize }

// A number of half modules, the slack of so many meshes, and perhaps a shaft's radius too. In half
// modules, a gear's pitch radius is its tooth count.
pub data Distance { half_modules: i128, slacks: u32 = 0, has_shaft: Bool = false }

// The distance with one more mesh, whose gears have this many teeth between them.
pub fn Distance.plus_mesh(self, teeth: i128) -> Distance {
  Distance { ..self, half_modules: @half_modules + teeth, slacks: @slacks + 1 }
}

// Its steps are fine enough for each of these to be a whole number of them. `unit` is a millimeter
// or an inch.
pub type Ruler {
  pub readonly half_module: Integer,
  pub readonly shaft_radius: Integer,
  pub readonly slack: Integer,
  pub readonly unit: Integer,
}
  claim @half_module.value() > 0, @shaft_radius.value() >= 0, @slack.value() >= 0
  claim @unit.value() > 0

// How many of the ruler's steps a distance's length is.
pub spec fn Ruler.steps(self, distance: Distance) -> Int {
  distance.half_modules * @half_module.value()
    + distance.slacks * @slack.value()
    + if distance.has_shaft { @shaft_radius.value() } else { 0 }
}

// How many of the ruler's marks a distance spans. A step has two, so that more than a length comes
// after that length, and before any longer one.
pub spec fn Ruler.marks(self, distance: Distance) -> Int {
  opaque
  2 * @steps(distance) + if @exceeds_length(distance) { 1 } else { 0 }
}

pub spec fn Ruler.half_module_marks(self, count: Int) -> Int { 2 * count * @half_module.value() }

// A mesh's spacing is its gears' pitch radii, and the slack.
pub spec fn Ruler.mesh_marks(self, teeth: Int) -> Int {
  @half_module_marks(teeth) + 2 * @slack.value()
}

// Without a diameter, a shaft's radius is 0.
pub fn Ruler.new(size: ToothSize, shaft_diameter: Fraction?, slack: Fraction? = none) -> Ruler {
  claim match size {
    :metric(millimeters) => millimeters.equals(2 * result.half_module.value(), result.unit.value())
    :diametral(pitch) => pitch.equals(result.unit.value(), 2 * result.half_module.value())
  }

  claim match shaft_diameter {
    some(diameter) => diameter.equals(2 * result.shaft_radius.value(), result.unit.value())
    none => result.shaft_radius.value() == 0
  }

  claim match slack {
    some(length) => length.equals(result.slack.value(), result.unit.value())
    none => result.slack.value() == 0
  }

  (tooth_over, tooth_under) = terms_of(size.diameter_per_tooth())
  (shaft_over, shaft_under) = terms_of(shaft_diameter)
  (slack_over, slack_under) = terms_of(slack)
  Ruler {
    half_module: tooth_over.mul(shaft_under).mul(slack_under),
    shaft_radius: tooth_under.mul(shaft_over).mul(slack_under),
    slack: tooth_under.mul(shaft_under).mul(slack_over).mul_int(2),
    unit: tooth_under.mul(shaft_under).mul(slack_under).mul_int(2),
  }
}

// A length's numerator and denominator. One that isn't given is 0.
fn terms_of(length: Fraction?) -> (Integer, Integer) {
  given = length else return (Integer.from_int(0), Integer.from_int(1))
  if given.is_negative() { panic("the numbers in options are above 0") }
  (given.numerator, given.denominator)
}

// A shaft whose diameter isn't given adds nothing to a length, but it has some thickness. So a
// distance that includes one is more than its length.
pub fn Ruler.exceeds_length(self, distance: Distance) -> Bool {
  claim result == (distance.has_shaft and @shaft_radius.value() == 0)

  distance.has_shaft and @shaft_radius.is_zero()
}

pub fn Ruler.is_longer(self, a: Distance, b: Distance) -> Bool {
  claim result == (@marks(a) > @marks(b))

  wins_tie = @exceeds_length(a) and not @exceeds_length(b)

  // Most comparisons need no big numbers.
  if (a.has_shaft == b.has_shaft or @shaft_radius.is_zero())
      and (a.slacks == b.slacks or @slack.is_zero()) {
    return if wins_tie { a.half_modules >= b.half_modules } else { a.half_modules > b.half_modules }
  }

  order = @count_steps(a).compare(@count_steps(b))
  if wins_tie { order >= 0 } else { order > 0 }
}

// A distance in the tooth size's unit.
pub fn Ruler.length(self, distance: Distance) -> Fraction {
  claim result.equals(@steps(distance), @unit.value())

  Fraction.of(@count_steps(distance), @unit)
}

fn Ruler.count_steps(self, distance: Distance) -> Integer {
  claim result.value() == @steps(distance)

  var steps = Integer.from_i128(distance.half_modules).mul(@half_module)
  if not @slack.is_zero() { steps = steps.add(@slack.mul_int(distance.slacks)) }
  if distance.has_shaft { steps.add(@shaft_radius) } else { steps }
}
