// Reads and writes fractions as decimals, for measurements such as a length or a motor's speed.
import big { Integer, Nat }
import ./fraction { Fraction }

const shown_places = 4

// A number above zero, as someone typed it.
pub data Amount { value: Fraction }

pub Amount is Shown {
  fn text(self) -> Text { exact_text(@value) }
}

pub Amount is FromText {
  misfit = "must be a number above 0, such as 20 or 1.5"

  fn read(text: Str) -> Amount? {
    (whole, after_point) = text.cut('.')
    places = after_point else ""
    digits = try Nat.parse_decimal(whole + places)
    if digits.is_zero() { return none }
    Amount { value: Fraction.of(digits.to_integer(), Integer.from_int(10).pow(places.size)) }
  }
}

// A short decimal if that's exact, or else a fraction.
pub fn exact_text(value: Fraction) -> Text {
  if to_decimal(value) is :exact(digits) { digits } else { "{value}" }
}

// Writes a positive value exactly, followed by `unit`. A fraction also gets a rounded decimal.
pub fn with_unit(value: Fraction, unit: Str) -> Text {
  match to_decimal(value) {
    :exact(digits) => "{digits}{unit}"
    :rounded(digits) => "{value}{unit} (about {digits})"
    :too_small => "{value}{unit}"
  }
}

pub type DecimalText = exact(Text) | rounded(Text) | too_small

pub fn to_decimal(value: Fraction) -> DecimalText {
  require not value.is_negative()

  scaled = value.times(Fraction(10.pow(shown_places)))
  units = scaled.numerator.div_rounded(scaled.denominator, :half_even)
    else panic("a denominator isn't zero")
  if units.is_zero() { return :too_small }

  digits = "{units}".pad_start(shown_places + 1, '0')
  point = digits.size - shown_places
  var text = "{digits[..point]}.{digits[point..]}"
  if not scaled.is_whole() { return :rounded(text) }

  while text.ends_with("0") { _ = text.pop() }
  :exact(text.trim_suffix("."))
}
