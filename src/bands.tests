fn exact_names(low: Units, high: Units, places: Size, count: BandCount) -> Text {
  bands = ExactBands.new(low, high, places, count)
  List.filled_by(bands.count, band => bands.describe("x", band)).join(", ")
}

test exact_names {
  0, 99, 0, 2     => "0 <= x <= 49, 50 <= x <= 99"
  1, 10, 0, 3     => "1 <= x <= 4, 5 <= x <= 7, 8 <= x <= 10"
  1, 3, 0, 10     => "x = 1, x = 2, x = 3"
  5, 5, 0, 2      => "x = 5"
  -150, 149, 2, 2 => "-1.50 <= x <= -0.01, 0.00 <= x <= 1.49"
}

test "bands cover a range in order, and their widths differ by one at most" (low: i8, extra: u8) {
  high = Int(low) + Int(extra)
  bands = ExactBands.new(low, high, 0, each(1, 2, 3, 7, 300))
  found = List.filled_by(high - low + 1, at => bands.band_of(low + at))
  widths = List.filled_by(bands.count, band => found.count(other => other == band))
  expect found.is_sorted() and widths.sum() == found.size
  expect widths.all(a => a >= 1 and widths.all(b => a - b <= 1))
}

test "the widest exact range doesn't overflow" {
  count = each(1, 3, 1 << 56)
  bands = ExactBands.new(-(1 << 64), 1 << 64, 0, count)
  expect bands.band_of(bands.low) == 0 and bands.band_of(bands.high) == count - 1
  expect bands.describe("x", count - 1).ends_with("<= 18446744073709551616")
}

fn closed(low: F64, high: F64, count: BandCount) -> FloatBands {
  FloatBands.new(
    FloatEnd { value: low, is_open: false },
    FloatEnd { value: high, is_open: false },
    count,
    :double,
  )
}

test "a float on an edge is in the band above, and the top is in the last" {
  tenths = closed(0.0, 1.0, 10)
  expect [0.0, 0.1, 0.29, 0.3, 0.7, 0.99, 1.0].map(x => tenths.band_of(x)) == [0, 1, 2, 3, 7, 9, 9]
  expect tenths.describe("x", 3) == "0.3 <= x < 0.4"
  expect tenths.describe("x", 9) == "0.9 <= x <= 1"
  expect closed(-1.0, 1.0, 10).describe("x", 6) == "0.2 <= x < 0.4"
}

test "a description shows which ends are open" {
  bands = FloatBands.new(
    FloatEnd { value: 0.0, is_open: true },
    FloatEnd { value: 5.0, is_open: true },
    2,
    :double,
  )

  expect bands.describe("x", 0) == "0 < x < 2.5" and bands.describe("x", 1) == "2.5 <= x < 5"
}

test "the widest float range doesn't overflow" {
  bands = closed(-F64.max_value(), F64.max_value(), 4)
  expect [-1.7e308, -1.0, 0.0, 1.0, 1.7e308].map(x => bands.band_of(x)) == [0, 1, 2, 2, 3]
}

test "a larger float is never in a lower band" (a: F64, b: F64, c: F64, d: F64, extra: u8) {
  [low, small, large, high] = [a, b, c, d].filter(x => x.is_finite()).sorted_by(x => x) else return
  bands = closed(low, high, Int(extra) + 1)
  expect bands.band_of(small) <= bands.band_of(large)
}

// The edges are `first`, `first + width` and so on, times a power of ten. Each is written out and
// parsed, as a caller's data would be.
test "a float's edges are the decimals that divide its range evenly" (first: i32, extra: u16) {
  (count, exponent) = (each(2, 7, 11), each(-300, -25, -3, -1, 0, 20, 290))
  edges = List.filled_by(count + 1, at => {
    "{first + at * (Int(extra) + 1)}e{exponent}".to_float() else panic("that's a number")
  })

  bands = closed(edges[0], edges[count], count)
  for band in 1..count {
    edge = edges[band]
    expect bands.band_of(edge) == band and bands.band_of(edge.nextafter(edges[0])) == band - 1
    expect bands.describe("x", band - 1) == "{edges[band - 1]} <= x < {edge}"
  }
}

test "a float range's edges stay inside it, however narrow or lopsided it is" (a: F64, b: F64) {
  [low, high] =
    [a, each(a, a.nextafter(b), b)].filter(x => x.is_finite()).sorted_by(x => x) else return
  count = each(2, 3, 1 << 56)
  bands = closed(low, high, count)
  expect low <= bands.start_of(1) <= bands.start_of(count - 1) <= high
}
