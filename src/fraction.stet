// Exact fractions of any size. A long train of gears soon outgrows a machine integer.
import big { Integer }

pub type NonZero = Int where it != 0
pub type Positive = Int where it > 0

// A fraction in lowest terms. It's never zero, so it can always be divided by.
pub type Fraction { pub readonly numerator: Integer, pub readonly denominator: Integer }

pub fn Fraction.new(numerator: NonZero, denominator: Positive = 1) -> Fraction {
  Fraction.of(Integer.from_int(numerator), Integer.from_int(denominator))
}

pub fn Fraction.of(numerator: Integer, denominator: Integer) -> Fraction {
  require not numerator.is_zero(), not denominator.is_zero(), not denominator.negative

  (top, bottom) = cancel(numerator, denominator)
  Fraction { numerator: top, denominator: bottom }
}

// Divides two numbers by their greatest common factor.
fn cancel(top: Integer, bottom: Integer) -> (Integer, Integer) {
  factor = top.magnitude.gcd(bottom.magnitude).to_integer()
  (divide_exactly(top, factor), divide_exactly(bottom, factor))
}

fn divide_exactly(number: Integer, factor: Integer) -> Integer {
  division = number.div_rem_truncated(factor) else panic("a common factor isn't zero")
  if not division.remainder.is_zero() { panic("a common factor leaves no remainder") }
  division.quotient
}

pub fn Fraction.times(self, other: Fraction) -> Fraction {
  // Canceling crosswise first is quick when one fraction is small, as a pair of gears is.
  (top, other_bottom) = cancel(@numerator, other.denominator)
  (other_top, bottom) = cancel(other.numerator, @denominator)
  Fraction { numerator: top.mul(other_top), denominator: bottom.mul(other_bottom) }
}

pub fn Fraction.inverse(self) -> Fraction {
  if @is_negative() {
    Fraction { numerator: @denominator.neg(), denominator: @numerator.neg() }
  } else {
    Fraction { numerator: @denominator, denominator: @numerator }
  }
}

pub fn Fraction.abs(self) -> Fraction {
  Fraction { numerator: @numerator.abs(), denominator: @denominator }
}

pub fn Fraction.is_negative(self) -> Bool { @numerator.negative }

pub fn Fraction.is_whole(self) -> Bool { @denominator.to_int() == 1 }

pub Fraction is Shown {
  fn text(self) -> Text {
    if @is_whole() { "{@numerator}" } else { "{@numerator}/{@denominator}" }
  }
}
