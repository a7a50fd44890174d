// Cuts a range of numbers into bands of equal width. A number on an edge belongs to the band above.

pub type BandCount = Size where it >= 1

// An integer, or a Decimal's count of its smallest unit. This spans both Int and u64.
pub type Units = i128 where -(1 << 64) <= it <= 1 << 64

// Both ends are included. `places` says where the decimal point goes.
pub data ExactBands { low: Units, high: Units, places: Size, count: BandCount } where low <= high

// A range with fewer than `count` values gets a band for each.
pub fn ExactBands.new(low: Units, high: Units, places: Size, count: BandCount) -> ExactBands {
  require low <= high

  ExactBands { low, high, places, count: Int(min(i128(count), high - low + 1)) }
}

pub fn ExactBands.band_of(self, value: i128) -> Int {
  require @low <= value <= @high
  claim 0 <= result < @count and @start_of(result) <= value < @start_of(result + 1)

  Int((value - @low) * @count / (@high - @low + 1))
}

fn ExactBands.start_of(self, band: Int) -> i128 {
  require 0 <= band <= @count

  @low + ((@high - @low + 1) * band + @count - 1) / @count
}

pub fn ExactBands.describe(self, field: Str, band: Int) -> Text {
  first = decimal_text(@start_of(band), @places)
  last = decimal_text(@start_of(band + 1) - 1, @places)
  if first == last { "{field} = {first}" } else { "{first} <= {field} <= {last}" }
}

pub fn decimal_text(units: i128, places: Size) -> Text {
  if places == 0 { return "{units}" }
  digits = "{units}".trim_prefix("-").pad_start(places + 1, '0')
  point = digits.size - places
  "{if units < 0 { "-" } else { "" }}{digits[..point]}.{digits[point..]}"
}

// An open end isn't itself in the range.
pub data FloatEnd { value: F64, is_open: Bool }
pub data FloatBands { low: FloatEnd, high: FloatEnd, count: BandCount }

// Searches the edges themselves, since dividing by a width could round a value into a band whose
// description rules it out.
pub fn FloatBands.band_of(self, value: F64) -> Int {
  claim 0 <= result < @count
  claim result == 0 or @start_of(result) <= value
  claim result == @count - 1 or not (@start_of(result + 1) <= value)

  var band = 0, beyond = Int(@count)
  while beyond - band > 1 {
    decreases beyond - band

    middle = (band + beyond) / 2
    if @start_of(middle) <= value { band = middle } else { beyond = middle }
  }

  band
}

fn FloatBands.start_of(self, band: Int) -> F64 {
  (low, high, count) = (@low.value, @high.value, F64(@count))
  if band == 0 { return low }
  if band == @count { return high }

  // Dividing last gives round edges such as 0.3, but overflows on the very widest ranges.
  (below, above) = (F64(band), count - F64(band))
  if (max(low.abs(), high.abs()) * count * 2.0).is_finite() {
    (low * count + (high - low) * below) / count
  } else {
    low * (above / count) + high * (below / count)
  }
}

pub fn FloatBands.describe(self, field: Str, band: Int) -> Text {
  after = if band == 0 and @low.is_open { "<" } else { "<=" }
  before = if band == @count - 1 and not @high.is_open { "<=" } else { "<" }
  "{@start_of(band)} {after} {field} {before} {@start_of(band + 1)}"
}
