// Reads and writes fractions as decimals, for measurements such as a length or a motor's speed.
import big { Integer, Nat }
import ./fraction { Fraction }

const shown_places = 4

// What a decimal says: its digits without the point, over a power of ten.
pub spec fn digits_of(text: [u8]) -> [u8] { text.cut('.').0 + places_of(text) }

pub spec fn places_of(text: [u8]) -> [u8] { text.cut('.').1 else [] }

pub spec fn is_decimal(text: [u8]) -> Bool {
  not digits_of(text).is_empty() and every digit in digits_of(text) { '0' <= digit <= '9' }
}

pub spec fn is_exactly(text: [u8], value: Fraction) -> Bool {
  is_decimal(text)
    and value.equals(value_of_digits(digits_of(text), 10), big.power(10, places_of(text).size))
}

// The decimal has four places, and none is nearer to the value. It's neither exact nor zero.
pub spec fn is_about(text: [u8], value: Fraction) -> Bool {
  units = value_of_digits(digits_of(text), 10)
  error = units * value.bottom() - value.top() * 10_000
  is_decimal(text)
    and places_of(text).size == 4
    and -value.bottom() <= 2 * error <= value.bottom()
    and error != 0
    and units != 0
}

pub spec fn rounds_to_zero(value: Fraction) -> Bool { 20_000 * value.top() <= value.bottom() }

// The text gives the value exactly, in this unit. Any decimal that isn't exact says so.
pub spec fn states(text: [u8], value: Fraction, unit: [u8]) -> Bool {
  text == value.spelled() + unit or any digits: Text {
    (is_exactly(digits, value) and text == digits.bytes + unit)
      or (is_about(digits, value) and text == value.spelled() + unit + " (about {digits})".bytes)
  }
}

// A number above zero, as someone typed it.
pub data Amount { value: Fraction }

pub Amount is Shown {
  fn text(self) -> Text { exact_text(@value) }
}

pub Amount is FromText {
  misfit = "must be a number above 0, such as 20 or 1.5"

  fn read(text: Str) -> Amount? {
    claim if result is some(amount) { is_exactly(text, amount.value) and amount.value.top() > 0 }
    claim (result is not none)
      == (is_decimal(text)
        and digits_of(text).size <= big.max_decimal_digits
        and value_of_digits(digits_of(text), 10) > 0)

    (whole, after_point) = text.cut('.')
    places = after_point else ""
    digits = try Nat.parse_decimal(whole + places)
    if digits.is_zero() { return none }
    Amount { value: Fraction.of(digits.to_integer(), Integer.from_int(10).pow(places.size)) }
  }
}

// A short decimal if that's exact, or else a fraction.
pub fn exact_text(value: Fraction) -> Text {
  claim is_exactly(result, value) or result == value.spelled()

  if to_decimal(value) is :exact(digits) { digits } else { "{value}" }
}

// Writes a positive value exactly, followed by `unit`. A fraction also gets a rounded decimal.
pub fn with_unit(value: Fraction, unit: Str) -> Text {
  claim states(result, value, unit)

  match to_decimal(value) {
    :exact(digits) => "{digits}{unit}"
    :rounded(digits) => "{value}{unit} (about {digits})"
    :too_small => "{value}{unit}"
  }
}

pub type DecimalText = exact(Text) | rounded(Text) | too_small

pub fn to_decimal(value: Fraction) -> DecimalText {
  require not value.is_negative()
  claim match result {
    :exact(text) => is_exactly(text, value) and places_of(text).size <= 4
    :rounded(text) => is_about(text, value)
    :too_small => rounds_to_zero(value)
  }

  scaled = value.numerator.mul_int(10.pow(shown_places))
  units = scaled.div_rounded(value.denominator, :half_even) else panic("a denominator isn't zero")
  if units.is_zero() { return :too_small }

  digits = padded_digits(units)
  point = digits.size - shown_places
  if units.mul(value.denominator).compare(scaled) != 0 {
    return :rounded(with_point(digits, point))
  }

  var end = digits.size
  while end > point and digits[end - 1] == '0' {
    invariant value.equals(value_of_digits(digits.bytes[..end], 10), big.power(10, end - point))

    end -= 1
  }

  :exact(with_point(digits[..end], point))
}

// Has at least one digit before the places that are shown.
fn padded_digits(units: Integer) -> Text {
  proved require units.value() >= 0
  claim result.size > shown_places, value_of_digits(result, 10) == units.value()
  claim every digit in result.bytes { '0' <= digit <= '9' }

  digits = units.decimal()
  proof decimal_back(units.value())
  digits.pad_start(shown_places + 1, '0')
}

fn with_point(digits: Str, point: Size) -> Text {
  proved require point <= digits.size, not digits.has('.')
  claim digits_of(result) == digits.bytes, places_of(result).size == digits.size - point

  if point == digits.size { digits } else { "{digits[..point]}.{digits[point..]}" }
}
