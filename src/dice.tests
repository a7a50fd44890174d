import random

fn wins_in_60_000(wins: i128, out_of: Int, times: Int) -> Int {
  var rng = random.new(1), won = 0
  for _ in 0..60_000 {
    if rng.chance_of(wins, out_of, times) { won += 1 }
  }

  won
}

test "a chance comes up as often as it says" {
  wins = each(0..=6)
  expect (wins_in_60_000(wins, 2, 3) - wins * 10_000).abs() < 500
}

test "a chance may be out of more than an Int can hold" {
  expect (wins_in_60_000(1 << 100, 1 << 51, 1 << 51) - 15_000).abs() < 500
}

test "each number is picked as often as the rest" {
  count = each(1, 2, 7, 100, 1000)
  var rng = random.new(1), times_picked = List.filled(count, 0)
  for _ in 0..400 * count { times_picked[rng.pick(count)] += 1 }

  // That's five standard deviations.
  expect times_picked.all(times => (times - 400).abs() < 100)
}
