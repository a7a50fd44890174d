// What Neyman allocation needs to know about a stratum, and what it says a slot is worth.

// The running mean and standard deviation of a stratum's measurements, by Welford's method.
pub type Spread { count: Size, mean: F64, pub readonly deviation: F64 }

pub fn Spread.new() -> Spread { Spread { count: 0, mean: 0.0, deviation: 0.0 } }

// The spread after one more record. It leaves out a measurement that's missing, and an infinity or
// a NaN, since one would hide the spread of all the others.
pub fn Spread.including(self, measurement: F64?) -> Spread {
  claim if measurement is some(value) and value.is_finite() {
    result.count == @count + 1
  } else {
    identical(result, self)
  }

  value = measurement else return self
  if not value.is_finite() { return self }
  count = F64(@count + 1)

  // Nothing is squared and the gap is halved, so that very large measurements don't overflow.
  half_gap = value / 2.0 - @mean / 2.0
  step = half_gap / count * 2.0
  deviation = (@deviation * ((count - 1.0) / count).sqrt()).hypot(step * (count - 1.0).sqrt())

  // No spread is larger than the largest float, but rounding can take it just past that.
  Spread { count: @count + 1, mean: @mean + step, deviation: min(deviation, F64.max_value()) }
}

// What a stratum would lose by giving up a slot. The second part settles ties, so that strata with
// no spread share slots in proportion to their sizes. Both are floats' bits, which sort as they do.
pub type Loss = (u64, u64)

// Neyman allocation minimizes the variance of an estimated total, to which a stratum contributes
// (seen * deviation)^2 / slots. This is the square root of how much that grows with one slot fewer.
// Always evicting where it's least gives the best allocation in whole numbers (Wright, 2012).
// Returns none if the stratum would be left with no slot.
pub fn loss_of_slot(seen: Size, deviation: F64, slots: Size) -> Loss? {
  claim (result is none) == (slots <= 1)

  if slots <= 1 { return none }
  by_size = F64(seen) / (F64(slots) * F64(slots - 1)).sqrt()
  (product_bits(by_size, deviation), by_size.bits())
}

// The bits of a product that isn't negative. Where a float would overflow, and so tie with others
// that do, its exponent carries on into the sign's place.
fn product_bits(by_size: F64, deviation: F64) -> u64 {
  product = by_size * deviation
  if product != F64.infinity() { return product.bits() }
  (by_size / 2.0.powi(64) * deviation).bits() + (64 << 52)
}
