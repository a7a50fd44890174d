// Reads the numbers that a plan gives for a field, and compares them with the field's values. A
// plan writes them as text, since no one type holds every integer, Decimal and float exactly.

import ./bands { Precision, decimal_text }
import ./fields { Value }

// A place on one field's number line. An exact one counts the field's smallest unit, and a huge one
// is too far out for any field to hold. A float is never NaN.
pub type Point = exact(i128) | huge(Numeral) | float(F64)

// The number 0.`digits` times 10^`power`. No zero begins or ends the digits, so 0 has none.
pub data Numeral { is_negative: Bool, power: i128, digits: Text }

// A point, and how it's written in a band's name.
pub data Edge { point: Point, text: Text }

pub type Misfit = not_finite | too_fine

// Returns none for a value that's missing or NaN.
pub fn Point.of(value: Value) -> Point? {
  match value {
    :exact(units) => :exact(units)
    :float(number) => if number.is_nan() { none } else { :float(number) }
    :missing => none
    :category(_) => panic("only a number is compared")
  }
}

pub fn Point.is_below(self, other: Point) -> Bool {
  match (self, other) {
    (:exact(a), :exact(b)) => a < b
    (:float(a), :float(b)) => a < b
    (:exact(_), :huge(b)) => not b.is_negative
    (:huge(a), :exact(_)) => a.is_negative
    (:huge(a), :huge(b)) => if a.is_negative {
      not b.is_negative or b.is_nearer_zero(a)
    } else {
      not b.is_negative and a.is_nearer_zero(b)
    }
    else => panic("both points are on the same field")
  }
}

fn Numeral.is_nearer_zero(self, other: Numeral) -> Bool {
  @power < other.power or (@power == other.power and @digits < other.digits)
}

// Reads a number for an integer, or for a Decimal that has this many places.
pub fn exact_edge(text: Str, places: Size) -> Edge fails Misfit {
  numeral = Numeral.read(text) else fail :not_finite
  if numeral.digits.is_empty() {
    return Edge { point: :exact(0), text: decimal_text(0, places) }
  }

  zeros = numeral.power + places - numeral.digits.size
  if zeros < 0 { fail :too_fine }
  units = numeral.followed_by(zeros) else return Edge { point: :huge(numeral), text }
  Edge { point: :exact(units), text: decimal_text(units, places) }
}

// An F32 is read straight from the text, since going through an F64 would round it twice.
pub fn float_edge(text: Str, precision: Precision) -> Edge fails Misfit {
  match precision {
    :single => {
      number = text.to_f32() else fail :not_finite
      Edge { point: :float(number), text: "{number}" }
    }
    :double => {
      number = text.to_float() else fail :not_finite
      Edge { point: :float(number), text: "{number}" }
    }
  }
}

// Accepts the same forms as `to_float`, such as `2`, `-.5` and `1e6`.
fn Numeral.read(text: Str) -> Numeral? {
  lower = text.lower_ascii()
  (number, exponent) = lower.cut('e')
  is_negative = number.starts_with("-")
  (whole, decimals) = number.trim_prefix(if is_negative { "-" } else { "+" }).cut('.')
  fraction = decimals else ""
  written = whole + fraction
  if written.is_empty() or not written.bytes.all(c => c.is_digit()) { return none }
  digits = written.trim_start_chars("0")
  power = i128(try (exponent else "0").to_int()) + digits.size - fraction.size
  Numeral { is_negative, power, digits: digits.trim_end_chars("0") }
}

// The digits with zeros after them, or none if that doesn't fit. An i128 overflows within 39 zeros,
// so even a vast exponent takes no time.
fn Numeral.followed_by(self, zeros: i128) -> i128? {
  var units = i128.parse("{if @is_negative { "-" } else { "" }}{@digits}") catch _ { return none }
  var left = zeros
  while left > 0 {
    decreases left

    units = try units.checked_mul(10)
    left -= 1
  }

  units
}
