// Exact distances between lines. Every spacing, need and room is a Distance, which counts teeth and
// so is quick to add up. A Ruler has the sizes from the options, and compares or measures it.
import big { Integer }
import ./fraction { Fraction }

// The two ways that makers give the size of a tooth.
pub type ToothSize =
  | metric(Fraction)     // The module: millimeters of diameter for each tooth.
  | diametral(Fraction)  // The diametral pitch: teeth for each inch of diameter.

pub table Unit | symbol: Str {
  millimeter   | "mm"
  inch         | "in"
}

fn ToothSize.unit(self) -> Unit {
  match self {
    :metric(_) => :millimeter
    :diametral(_) => :inch
  }
}

// The module, in the tooth size's unit.
fn ToothSize.diameter_per_tooth(self) -> Fraction {
  match self {
    :metric(millimeters) => millimeters
    :diametral(pitch) => pitch.inverse()
  }
}

// A number of half modules, the slack of so many meshes, and perhaps a shaft's radius too. In half
// modules, a gear's pitch radius is its tooth count.
pub data Distance { half_modules: i128, slacks: u32 = 0, has_shaft: Bool = false }

// The distance with one more mesh, whose spacing is this many half modules and the slack.
pub fn Distance.plus_mesh(self, half_modules: i128) -> Distance {
  Distance { ..self, half_modules: @half_modules + half_modules, slacks: @slacks + 1 }
}

// Its steps are fine enough for half a module, a shaft's radius and the slack each to be an even
// number of them. A shaft whose diameter isn't given still has some thickness, so its radius is one
// step. That's more than nothing, and less than any two lengths differ by.
pub type Ruler {
  pub readonly unit: Unit,
  pub readonly steps_per_unit: Integer,
  pub readonly half_module: Integer,
  pub readonly shaft_radius: Integer,
  pub readonly slack: Integer,
  pub readonly has_diameter: Bool,
  // Half a module and the slack again, in the unit, for `length`.
  half_module_length: Fraction,
  slack_length: Fraction?,
}
  claim @steps_per_unit.value() > 0, @half_module.value() > 0, @slack.value() >= 0
  claim @half_module.value() % 2 == 0, @slack.value() % 2 == 0
  claim if @has_diameter { @shaft_radius.value() > 0 } else { @shaft_radius.value() == 1 }
  claim @half_module_length.equals(@half_module.value(), @steps_per_unit.value())
  claim is_steps(@slack_length, @slack.value(), @steps_per_unit.value())

// A length that isn't given has no steps.
spec fn is_steps(length: Fraction?, steps: Int, per_unit: Int) -> Bool {
  if length is some(given) { given.equals(steps, per_unit) } else { steps == 0 }
}

pub spec fn Ruler.steps(self, distance: Distance) -> Int {
  opaque
  distance.half_modules * @half_module.value()
    + distance.slacks * @slack.value()
    + if distance.has_shaft { @shaft_radius.value() } else { 0 }
}

pub spec fn Ruler.half_module_steps(self, count: Int) -> Int { count * @half_module.value() }

// A mesh's spacing is its gears' pitch radii, and the slack.
pub spec fn Ruler.mesh_steps(self, teeth: Int) -> Int { @half_module_steps(teeth) + @slack.value() }

pub fn Ruler.new(size: ToothSize, shaft_diameter: Fraction?, slack: Fraction? = none) -> Ruler {
  claim result.unit == if size is :metric(_) { Unit.millimeter } else { Unit.inch }
  claim match size {
    :metric(millimeters) =>
      millimeters.equals(2 * result.half_module.value(), result.steps_per_unit.value())
    :diametral(pitch) => pitch.equals(result.steps_per_unit.value(), 2 * result.half_module.value())
  }

  claim match shaft_diameter {
    some(diameter) => result.has_diameter
      and diameter.equals(2 * result.shaft_radius.value(), result.steps_per_unit.value())
    none => not result.has_diameter
  }

  claim match slack {
    some(length) => length.equals(result.slack.value(), result.steps_per_unit.value())
    none => result.slack.value() == 0
  }

  diameter_per_tooth = size.diameter_per_tooth()
  (tooth_over, tooth_under) = terms_of(diameter_per_tooth)
  (shaft_over, shaft_under) = terms_of(shaft_diameter)
  (slack_over, slack_under) = terms_of(slack)
  steps_per_unit = tooth_under.mul(shaft_under).mul(slack_under).mul_int(4)
  half_module = tooth_over.mul(shaft_under).mul(slack_under).mul_int(2)
  prove steps_per_unit.value() > 0 and half_module.value() > 0
  prove diameter_per_tooth.equals(2 * half_module.value(), steps_per_unit.value())
  Ruler {
    unit: size.unit(),
    steps_per_unit,
    half_module,
    shaft_radius: match shaft_diameter {
      some(_) => tooth_under.mul(shaft_over).mul(slack_under).mul_int(2)
      none => Integer.from_int(1)
    },
    slack: tooth_under.mul(shaft_under).mul(slack_over).mul_int(4),
    has_diameter: shaft_diameter is not none,
    half_module_length: half_of(diameter_per_tooth),
    slack_length: slack,
  }
}

fn half_of(length: Fraction) -> Fraction {
  claim every steps: Int {
    every per_unit: Int {
      if length.equals(2 * steps, per_unit) { result.equals(steps, per_unit) }
    }
  }

  half = Fraction(1, 2)
  halved = half.times(length)
  proof fraction.product_equals(half, 1, 2, length, halved)
  halved
}

// A length's numerator and denominator. One that isn't given is 0.
fn terms_of(length: Fraction?) -> (Integer, Integer) {
  given = length else return (Integer.from_int(0), Integer.from_int(1))
  if given.is_negative() { panic("the numbers in options are above 0") }
  (given.numerator, given.denominator)
}

// The distance includes a shaft whose diameter isn't given, so it's "more than" its length.
pub fn Ruler.exceeds_length(self, distance: Distance) -> Bool {
  claim result == (distance.has_shaft and not @has_diameter)

  distance.has_shaft and not @has_diameter
}

pub fn Ruler.is_longer(self, a: Distance, b: Distance) -> Bool {
  claim result == (@steps(a) > @steps(b))

  // Most comparisons need no big numbers.
  if (a.has_shaft == b.has_shaft or not @has_diameter)
      and (a.slacks == b.slacks or @slack.is_zero()) {
    return (a.half_modules, a.has_shaft) > (b.half_modules, b.has_shaft)
  }

  @count_steps(a).compare(@count_steps(b)) > 0
}

// A distance in the ruler's unit, without a shaft whose diameter isn't given.
pub fn Ruler.length(self, distance: Distance) -> Fraction {
  spec left_out = if @exceeds_length(distance) { 1 } else { 0 }
  claim result.equals(@steps(distance) - left_out, @steps_per_unit.value())

  if distance.has_shaft or distance.slacks != 1 {
    known = Distance { ..distance, has_shaft: distance.has_shaft and @has_diameter }
    return Fraction.of(@count_steps(known), @steps_per_unit)
  }

  // Every mesh has a spacing to measure. If the options have many digits, adding its two terms is
  // several times quicker than reducing its steps.
  radii = @half_module_length.times_whole(distance.half_modules)
  spec steps = distance.half_modules * @half_module.value()
  prove radii.equals(steps, @steps_per_unit.value())
  slack = @slack_length else return radii
  length = radii.plus(slack)
  proof fraction.sum_equals(radii, steps, slack, @slack.value(), @steps_per_unit.value(), length)
  length
}

fn Ruler.count_steps(self, distance: Distance) -> Integer {
  claim result.value() == @steps(distance)

  var steps = Integer.from_i128(distance.half_modules).mul(@half_module)
  if distance.slacks > 0 and not @slack.is_zero() {
    steps = steps.add(@slack.mul_int(distance.slacks))
  }

  if distance.has_shaft { steps.add(@shaft_radius) } else { steps }
}
