fn deviation_of(measurements: [F64]) -> F64 {
  var spread = Spread.new()
  for measurement in measurements { spread = spread.including(measurement) }
  spread.deviation
}

test "the spread is the standard deviation" (first: i16, rest: List<i16>) {
  values = [F64(first)] + rest.map(value => F64(value))
  mean = values.sum() / F64(values.size)
  variance = values.sum(value => (value - mean) * (value - mean)) / F64(values.size)
  expect (deviation_of(values) - variance.sqrt()).abs() < 1e-8
}

test "equal measurements have no spread at all" {
  expect deviation_of(List.filled(100, each(0.1, -7.3, 1e300))) == 0.0
}

test "the spread is right for measurements that are huge, tiny or far from zero" {
  scale = each(1e-200, 1.0, 1.7e308)
  expect (deviation_of([scale, -scale, scale, -scale]) / scale - 1.0).abs() < 1e-12
  expect (deviation_of([1e12 + 1.0, 1e12 + 3.0]) - 1.0).abs() < 1e-12
}

test "a measurement that isn't finite is left out" {
  expect deviation_of([F64.nan(), 1.0, F64.infinity(), 3.0, -F64.infinity()]) == 1.0
}

test "the spread is never NaN or negative" (measurements: List<F64>) {
  expect deviation_of(measurements) >= 0.0
}

fn loss(seen: Size, deviation: F64, slots: Size) -> Loss {
  loss_of_slot(seen, deviation, slots) else panic("there's a slot to spare")
}

test "a slot is worth more to a stratum that's larger, more varied or has fewer" {
  expect loss(100, 2.0, 5) < loss(101, 2.0, 5)
  expect loss(100, 2.0, 5) < loss(100, 2.1, 5)
  expect loss(100, 2.0, 5) < loss(100, 2.0, 4)
  expect loss(100, 0.0, 5) < loss(101, 0.0, 5)
  expect loss(1_000_000, 0.0, 2) < loss(10, 0.001, 10)
}

// What the variance of an estimated total grows by with one slot fewer, as a logarithm.
fn added_variance(seen: Size, deviation: F64, slots: Size) -> F64 {
  2.0 * (F64(seen).ln() + deviation.ln()) + (1.0 / F64(slots - 1) - 1.0 / F64(slots)).ln()
}

test "slots are ranked by the variance that losing them would add, at any scale" {
  var strata = List<(Size, F64, Size)>()
  for seen in [Size(1_000_003), 1_300_000, 70_000_000_000] {
    for deviation in [1e-300, 0.7, 1.0, 4e9, 1e306, 1.7e308] {
      for slots in [Size(2), 3, 40, 41, 900_000] { strata.push((seen, deviation, slots)) }
    }
  }

  ranked = strata.sorted_by(((seen, deviation, slots)) => loss(seen, deviation, slots))
  variances = ranked.map(((seen, deviation, slots)) => added_variance(seen, deviation, slots))
  expect every at in 1..variances.size { variances[at - 1] < variances[at] }
}

test "the spread of the very largest measurements is finite" {
  top = F64.max_value()
  expect deviation_of(List.filled_by(each(2..200), at => if at % 2 == 0 { top } else { -top }))
    .is_finite()
}
