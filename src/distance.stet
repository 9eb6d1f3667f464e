// Exact distances between lines, which may depend on both the tooth size and the shafts' diameter.
import big { Integer }
import ./fraction { Fraction }
import ./spacing { ToothSize }

// A number of half modules, and perhaps a shaft's radius too. In half modules, a gear's pitch
// radius is its tooth count.
pub data Distance { half_modules: i128, has_shaft: Bool = false }

// Its marks are fine enough for each of these to be a whole number of them. `unit` is a millimeter
// or an inch.
pub type Ruler {
  pub readonly half_module: Integer,
  pub readonly shaft_radius: Integer,
  pub readonly unit: Integer,
}
  claim @half_module.value() > 0, @shaft_radius.value() >= 0, @unit.value() > 0

// How many of the ruler's marks a distance spans.
pub spec fn Ruler.marks(self, distance: Distance) -> Int {
  distance.half_modules * @half_module.value()
    + if distance.has_shaft { @shaft_radius.value() } else { 0 }
}

// Without a diameter, shafts have no thickness.
pub fn Ruler.new(size: ToothSize, shaft_diameter: Fraction?) -> Ruler {
  claim match size {
    :metric(millimeters) => millimeters.equals(2 * result.half_module.value(), result.unit.value())
    :diametral(pitch) => pitch.equals(result.unit.value(), 2 * result.half_module.value())
  }

  claim match shaft_diameter {
    some(diameter) => diameter.equals(2 * result.shaft_radius.value(), result.unit.value())
    none => result.shaft_radius.value() == 0
  }

  per_tooth = size.diameter_per_tooth()
  over = shaft_diameter?.numerator else Integer.from_int(0)
  under = shaft_diameter?.denominator else Integer.from_int(1)
  if per_tooth.is_negative() or over.negative { panic("the numbers in options are above 0") }

  Ruler {
    half_module: per_tooth.numerator.mul(under),
    shaft_radius: over.mul(per_tooth.denominator),
    unit: per_tooth.denominator.mul(under).mul_int(2),
  }
}

pub fn Ruler.is_longer(self, a: Distance, b: Distance) -> Bool {
  claim result == (@marks(a) > @marks(b))

  // Most comparisons need no big numbers.
  if a.has_shaft == b.has_shaft or @shaft_radius.is_zero() {
    return a.half_modules > b.half_modules
  }

  @count_marks(a).compare(@count_marks(b)) > 0
}

// A distance in the tooth size's unit.
pub fn Ruler.length(self, distance: Distance) -> Fraction {
  claim result.equals(@marks(distance), @unit.value())

  Fraction.of(@count_marks(distance), @unit)
}

fn Ruler.count_marks(self, distance: Distance) -> Integer {
  claim result.value() == @marks(distance)

  marks = Integer.from_i128(distance.half_modules).mul(@half_module)
  if distance.has_shaft { marks.add(@shaft_radius) } else { marks }
}
