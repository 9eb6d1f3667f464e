// What a drawing doesn't say about its motor, gears and shafts, and what to report.
import ./distance { Ruler, ToothSize }
import ./fraction { Fraction }

pub data Setup {
  rpm: Fraction?,
  is_counterclockwise: Bool,
  tooth_size: ToothSize,
  shaft_diameter: Fraction? = none,
  slack: Fraction? = none,
  shows_clearances: Bool = false,
}

pub fn Setup.ruler(self) -> Ruler {
  claim result == Ruler(@tooth_size, @shaft_diameter, @slack)

  Ruler(@tooth_size, @shaft_diameter, @slack)
}
