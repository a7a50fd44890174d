// Cuts a range of numbers into bands of equal width. A number on an edge belongs to the band above.

pub type BandCount = Size where it >= 1

// An integer, or a Decimal's count of its smallest unit. This spans both Int and u64.
pub type Units = i128 where -(1 << 64) <= it <= 1 << 64

// Both ends are included. `places` says where the decimal point goes.
pub data ExactBands { low: Units, high: Units, places: Size, count: BandCount } where low <= high

// A range with fewer than `count` values gets a band for each.
pub fn ExactBands.new(low: Units, high: Units, places: Size, count: BandCount) -> ExactBands {
  require low <= high

  ExactBands { low, high, places, count: Int(min(i128(count), high - low + 1)) }
}

pub fn ExactBands.band_of(self, value: i128) -> Int {
  require @low <= value <= @high
  claim 0 <= result < @count and @start_of(result) <= value < @start_of(result + 1)

  Int((value - @low) * @count / (@high - @low + 1))
}

fn ExactBands.start_of(self, band: Int) -> i128 {
  require 0 <= band <= @count

  @low + ((@high - @low + 1) * band + @count - 1) / @count
}

pub fn ExactBands.describe(self, field: Str, band: Int) -> Text {
  first = decimal_text(@start_of(band), @places)
  last = decimal_text(@start_of(band + 1) - 1, @places)
  if first == last { "{field} = {first}" } else { "{first} <= {field} <= {last}" }
}

pub fn decimal_text(units: i128, places: Size) -> Text {
  if places == 0 { return "{units}" }
  digits = "{units}".trim_prefix("-").pad_start(places + 1, '0')
  point = digits.size - places
  "{if units < 0 { "-" } else { "" }}{digits[..point]}.{digits[point..]}"
}

// An open end isn't itself in the range.
pub data FloatEnd { value: F64, is_open: Bool }
pub type Precision = single | double

// Edges are worked out in decimal, since a float's arithmetic would put the one that should be 0.3
// just above the value 0.3. The range starts at `low_units` and is `width` long, both in units of
// 10^`exponent`.
pub type FloatBands {
  low: FloatEnd,
  high: FloatEnd,
  count: BandCount,
  precision: Precision,
  low_units: Int,
  width: Int,
  exponent: Int,
}

// Both ends have to be finite.
pub fn FloatBands.new(
  low: FloatEnd,
  high: FloatEnd,
  count: BandCount,
  precision: Precision,
) -> FloatBands {
  // The larger end gets 18 digits, which is more than a float has and still fits in an Int.
  (digits, power) = decimal_digits(max(low.value.abs(), high.value.abs()))
  exponent = power + "{digits}".size - 18
  low_units = units_of(low.value, exponent)
  width = units_of(high.value, exponent) - low_units
  FloatBands { low, high, count, precision, low_units, width, exponent }
}

fn decimal_digits(end: F64) -> (Int, Int) {
  end.decimal_digits() else panic("a range's ends are finite")
}

// How many whole units of 10^`exponent` an end has, as it's written.
fn units_of(end: F64, exponent: Int) -> Int {
  (digits, power) = decimal_digits(end)
  var units = digits
  for _ in exponent..power { units *= 10 }
  for _ in power..exponent { units /= 10 }
  units
}

// Searches the edges themselves, since dividing by a width could round a value into a band whose
// description rules it out.
pub fn FloatBands.band_of(self, value: F64) -> Int {
  claim 0 <= result < @count
  claim result == 0 or @start_of(result) <= value
  claim result == @count - 1 or not (@start_of(result + 1) <= value)

  var band = 0, beyond = Int(@count)
  while beyond - band > 1 {
    decreases beyond - band

    middle = (band + beyond) / 2
    if @start_of(middle) <= value { band = middle } else { beyond = middle }
  }

  band
}

// The field's nearest value to a band's lower edge.
fn FloatBands.start_of(self, band: Int) -> F64 {
  edge = if band == 0 {
    @low.value
  } else if band == @count {
    @high.value
  } else {
    F64.from_decimal(@low_units + Int(i128(@width) * band / @count), @exponent)
  }

  if @precision == :single { F64(F32(edge)) } else { edge }
}

pub fn FloatBands.describe(self, field: Str, band: Int) -> Text {
  after = if band == 0 and @low.is_open { "<" } else { "<=" }
  before = if band == @count - 1 and not @high.is_open { "<=" } else { "<" }
  "{@edge_text(band)} {after} {field} {before} {@edge_text(band + 1)}"
}

fn FloatBands.edge_text(self, band: Int) -> Text {
  if @precision == :single { "{F32(@start_of(band))}" } else { "{@start_of(band)}" }
}
