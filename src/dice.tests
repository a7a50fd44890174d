import random

fn wins_in_60_000(wins: i128, out_of: Int, times: Int) -> Int {
  var rng = random.new(1), won = 0
  for _ in 0..60_000 {
    if rng.chance_of(wins, out_of, times) { won += 1 }
  }

  won
}

test "a chance comes up as often as it says" {
  wins = each(0..=6)
  expect (wins_in_60_000(wins, 2, 3) - wins * 10_000).abs() < 500
}

test "a chance may be out of more than an Int can hold" {
  expect (wins_in_60_000(1 << 100, 1 << 51, 1 << 51) - 15_000).abs() < 500
}
