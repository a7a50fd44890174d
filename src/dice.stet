// The random choices that sampling makes. They're behind a trait so that a test can follow every
// outcome, and work out each record's chance instead of estimating it.

import random { Rng }

pub trait Dice {
  // Returns a number from 0 to `count - 1`, each equally likely.
  pick(edit self, count: Int) -> Int
    require count >= 1
    claim 0 <= result < count

  // Returns true with a chance of `wins` in `out_of * times`. The total comes as two factors
  // because it may not fit in an Int.
  chance_of(edit self, wins: i128, out_of: Int, times: Int) -> Bool
    require out_of >= 1, times >= 1
    claim if wins >= out_of * times { result }
}

pub Rng is Dice {
  fn pick(edit self, count: Int) -> Int { @below(count) }

  fn chance_of(edit self, wins: i128, out_of: Int, times: Int) -> Bool {
    row = @below(out_of)
    column = @below(times)
    i128(row) * times + column < wins
  }
}
