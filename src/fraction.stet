// Exact fractions of any size. A long train of gears soon outgrows a machine integer.
import big { Integer }

pub type NonZero = Int where it != 0
pub type Positive = Int where it > 0

// A fraction in lowest terms. It's never zero, so it can always be divided by.
pub type Fraction { pub readonly numerator: Integer, pub readonly denominator: Integer }
  claim @numerator.value() != 0, @denominator.value() > 0

pub spec fn Fraction.top(self) -> Int { @numerator.value() }

pub spec fn Fraction.bottom(self) -> Int { @denominator.value() }

// The fraction's value is exactly `over / under`.
pub spec fn Fraction.equals(self, over: Int, under: Int) -> Bool {
  @top() * under == over * @bottom()
}

pub spec fn Fraction.spelled(self) -> [u8] {
  signed_decimal(@top()) + if @bottom() == 1 { [] } else { ['/'] + signed_decimal(@bottom()) }
}

pub fn Fraction.new(numerator: NonZero, denominator: Positive = 1) -> Fraction {
  claim result.equals(numerator, denominator)

  Fraction.of(Integer.from_int(numerator), Integer.from_int(denominator))
}

pub fn Fraction.of(numerator: Integer, denominator: Integer) -> Fraction {
  require not numerator.is_zero(), not denominator.is_zero(), not denominator.negative
  claim result.equals(numerator.value(), denominator.value())

  (top, bottom) = cancel(numerator, denominator)
  Fraction { numerator: top, denominator: bottom }
}

// Divides two numbers by their greatest common factor.
fn cancel(top: Integer, bottom: Integer) -> (Integer, Integer) {
  claim result.0.value() * bottom.value() == top.value() * result.1.value()
  claim (result.0.value() == 0) == (top.value() == 0)
  claim if bottom.value() > 0 { result.1.value() > 0 }

  factor = top.magnitude.gcd(bottom.magnitude).to_integer()
  (divide_exactly(top, factor), divide_exactly(bottom, factor))
}

fn divide_exactly(number: Integer, factor: Integer) -> Integer {
  claim factor.value() != 0 and result.value() * factor.value() == number.value()

  division = number.div_rem_truncated(factor) else panic("a common factor isn't zero")
  if not division.remainder.is_zero() { panic("a common factor leaves no remainder") }
  division.quotient
}

pub fn Fraction.plus(self, other: Fraction) -> Fraction {
  require @is_negative() == other.is_negative()  // So the sum isn't zero.
  claim result.equals(@top() * other.bottom() + other.top() * @bottom(), @bottom() * other.bottom())

  top = @numerator.mul(other.denominator).add(other.numerator.mul(@denominator))
  Fraction.of(top, @denominator.mul(other.denominator))
}

pub fn Fraction.times(self, other: Fraction) -> Fraction {
  claim result.equals(@top() * other.top(), @bottom() * other.bottom())

  // Canceling crosswise first is quick when one fraction is small, as a pair of gears is.
  (top, other_bottom) = cancel(@numerator, other.denominator)
  (other_top, bottom) = cancel(other.numerator, @denominator)
  Fraction { numerator: top.mul(other_top), denominator: bottom.mul(other_bottom) }
}

pub fn Fraction.times_whole(self, count: i128) -> Fraction {
  require count != 0
  claim result.equals(count * @top(), @bottom())

  (top, bottom) = cancel(Integer.from_i128(count), @denominator)
  Fraction { numerator: top.mul(@numerator), denominator: bottom }
}

pub fn Fraction.inverse(self) -> Fraction {
  claim result.equals(@bottom(), @top())

  if @is_negative() {
    Fraction { numerator: @denominator.neg(), denominator: @numerator.neg() }
  } else {
    Fraction { numerator: @denominator, denominator: @numerator }
  }
}

pub fn Fraction.abs(self) -> Fraction {
  claim result.equals(max(@top(), -@top()), @bottom())

  Fraction { numerator: @numerator.abs(), denominator: @denominator }
}

pub fn Fraction.is_negative(self) -> Bool {
  claim result == (@top() < 0)

  @numerator.negative
}

// This is `==` with a proof, which can't rely on fractions being in lowest terms.
pub fn Fraction.is_same(self, other: Fraction) -> Bool {
  claim result == @equals(other.top(), other.bottom())

  self == other or @numerator.mul(other.denominator).compare(other.numerator.mul(@denominator)) == 0
}

pub fn Fraction.is_whole(self) -> Bool { @denominator.to_int() == 1 }

pub Fraction is Shown {
  fn text(self) -> Text {
    claim result == @spelled()

    if @is_whole() { "{@numerator}" } else { "{@numerator}/{@denominator}" }
  }
}

// A factor can be written in any terms, and not just its lowest.
pub proof fn product_equals(a: Fraction, over: Int, under: Int, b: Fraction, product: Fraction) {
  require a.equals(over, under), product.equals(a.top() * b.top(), a.bottom() * b.bottom())
  claim product.equals(over * b.top(), under * b.bottom())
}

// Over one denominator, the numerators add up.
pub proof fn sum_equals(
  a: Fraction,
  a_over: Int,
  b: Fraction,
  b_over: Int,
  under: Int,
  sum: Fraction,
) {
  require a.equals(a_over, under), b.equals(b_over, under)
  require sum.equals(a.top() * b.bottom() + b.top() * a.bottom(), a.bottom() * b.bottom())
  claim sum.equals(a_over + b_over, under)
}

// Two ways of writing a fraction are the same just when their cross products are.
pub proof fn in_other_terms(a: Fraction, over: Int, under: Int, new_over: Int, new_under: Int) {
  require a.equals(over, under), under != 0
  claim a.equals(new_over, new_under) == (over * new_under == new_over * under)
}
