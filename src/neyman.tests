fn deviation_of(measurements: [F64]) -> F64 {
  var spread = Spread.new()
  for measurement in measurements { spread.add(measurement) }
  spread.deviation
}

test "the spread is the standard deviation" (first: i16, rest: List<i16>) {
  values = [F64(first)] + rest.map(value => F64(value))
  mean = values.sum() / F64(values.size)
  variance = values.sum(value => (value - mean) * (value - mean)) / F64(values.size)
  expect (deviation_of(values) - variance.sqrt()).abs() < 1e-8
}

test "equal measurements have no spread at all" {
  expect deviation_of(List.filled(100, each(0.1, -7.3, 1e300))) == 0.0
}

test "the spread is right for measurements that are huge, tiny or far from zero" {
  scale = each(1e-200, 1.0, 1.7e308)
  expect (deviation_of([scale, -scale, scale, -scale]) / scale - 1.0).abs() < 1e-12
  expect (deviation_of([1e12 + 1.0, 1e12 + 3.0]) - 1.0).abs() < 1e-12
}

test "a measurement that isn't finite is left out" {
  expect deviation_of([F64.nan(), 1.0, F64.infinity(), 3.0, -F64.infinity()]) == 1.0
}

test "the spread is never NaN or negative" (measurements: List<F64>) {
  expect deviation_of(measurements) >= 0.0
}

fn loss(seen: Size, deviation: F64, slots: Size) -> Loss {
  loss_of_slot(seen, deviation, slots) else panic("there's a slot to spare")
}

test "a slot is worth more to a stratum that's larger, more varied or has fewer" {
  expect loss(100, 2.0, 5) < loss(101, 2.0, 5)
  expect loss(100, 2.0, 5) < loss(100, 2.1, 5)
  expect loss(100, 2.0, 5) < loss(100, 2.0, 4)
  expect loss(100, 0.0, 5) < loss(101, 0.0, 5)
  expect loss(1_000_000, 0.0, 2) < loss(10, 0.001, 10)
}
