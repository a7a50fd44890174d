// Works out a number's range from the `where`s on its type and on its record.

import type_parts { End, Rule }
import ./bands { FloatEnd, Precision, Units }
import ./conditions { Subject }

// A bound that can't be read may be narrower than either end, so a range that has one mustn't be
// cut.
pub data Range { ends: Ends, has_unread_bound: Bool = false }

// An end is none if nothing declares it.
pub type Ends = exact(ExactEnds) | float(FloatEnds)

// An end is implied if it's just the limit of an integer type, and no `where` declares one.
pub data ExactEnds {
  low: Units? = none,
  high: Units? = none,
  places: Size = 0,
  is_low_implied: Bool = false,
  is_high_implied: Bool = false,
}

pub data FloatEnds { low: FloatEnd? = none, high: FloatEnd? = none, precision: Precision }

// What's left of a range after the conditions of one `where`.
pub fn Range.narrowed(self, rules: [Rule], subject: Subject) -> Range {
  var range = self, is_mentioned = false
  for rule in rules {
    if rule.range is some(bounds) {
      if subject.is_part(bounds.part) and bounds.unit == :number {
        range.narrow(bounds.low, bounds.high)
      }
    } else {
      match subject.bearing_of(rule.source) {
        :bounds => range.has_unread_bound = true
        :mentions => is_mentioned = true
        :unrelated => {}
      }
    }
  }

  // A mention may hide a bound, and then bands of the integer type's limits would be useless. This
  // comes last so that the order of the conditions doesn't matter.
  if is_mentioned and edit range.ends is :exact(ends) { ends.drop_implied() }
  range
}

fn Range.narrow(edit self, low: End?, high: End?) {
  match edit @ends {
    :exact(ends) => ends.narrow(low, high) catch UnreadBound(_) { @has_unread_bound = true }
    :float(ends) => ends.narrow(low, high)
  }
}

fn ExactEnds.drop_implied(edit self) {
  if @is_low_implied { @low = none }
  if @is_high_implied { @high = none }
}

data UnreadBound {}

fn ExactEnds.narrow(edit self, low: End?, high: End?) fails UnreadBound {
  if low is some(end) and @read(end, 1) is some(units) {
    @low = max(units, @low else units)
    @is_low_implied = false
  }

  if high is some(end) and @read(end, -1) is some(units) {
    @high = min(units, @high else units)
    @is_high_implied = false
  }
}

// An end that's too far out to be Units is wider than any that can be cut, so it's just left out.
fn ExactEnds.read(self, end: End, inward: Int) -> Units? fails UnreadBound {
  units = units_inside(end, @places, inward) else fail UnreadBound {}
  Units.of(units)
}

// Returns the value at this end of a range, which for an open end is one step `inward`. It reads
// the digits as they're written, since a float would round a large amount.
fn units_inside(end: End, places: Size, inward: Int) -> i128? {
  words = end.words.lower_ascii()
  (number, exponent) = words.cut('e')
  (whole, decimals) = number.cut('.')
  fraction = decimals else ""
  shift = places + (try (exponent else "0").to_int()) - fraction.size
  digits = i128.parse(whole + fraction + "0".repeat(max(shift, 0))) catch _ { return none }
  units = digits / try 10.checked_pow(max(-shift, 0))
  if end.is_open { units.checked_add(inward) } else { units }
}

fn FloatEnds.narrow(edit self, low: End?, high: End?) {
  if low is some(end) and float_end(end) is some(new) {
    if @low is none or (@low is some(known) and is_tighter(new, known, 1.0)) { @low = new }
  }

  if high is some(end) and float_end(end) is some(new) {
    if @high is none or (@high is some(known) and is_tighter(new, known, -1.0)) { @high = new }
  }
}

fn float_end(end: End) -> FloatEnd? {
  FloatEnd { value: try end.words.to_float(), is_open: end.is_open }
}

fn is_tighter(end: FloatEnd, other: FloatEnd, inward: F64) -> Bool {
  end.value * inward > other.value * inward or (end.value == other.value and end.is_open)
}
