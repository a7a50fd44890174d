// Dice for tests, which go through every way that a run's random choices could fall.

import ./dice { Dice }

data Choice { taken: Int, options: Int }

// Run the code with these dice, note `likelihood`, and repeat while `advance` returns true.
pub type EveryOutcome {
  choices: List<Choice> = [],
  made: Size = 0,
  pub readonly likelihood: F64 = 1.0,
}

pub fn EveryOutcome.new() -> EveryOutcome { EveryOutcome {} }

pub fn EveryOutcome.advance(edit self) -> Bool {
  @made = 0
  @likelihood = 1.0
  while @choices.pop() is some(last) {
    if last.taken + 1 < last.options {
      @choices.push(Choice { ..last, taken: last.taken + 1 })
      return true
    }
  }

  false
}

fn EveryOutcome.choose(edit self, options: Int) -> Int {
  if @made == @choices.size { @choices.push(Choice { taken: 0, options }) }
  @made += 1
  @choices[@made - 1].taken
}

pub EveryOutcome is Dice {
  fn pick(edit self, count: Int) -> Int {
    @likelihood /= F64(count)
    @choose(count)
  }

  fn chance_of(edit self, wins: i128, out_of: Int, times: Int) -> Bool {
    total = i128(out_of) * times
    if wins < 0 or wins > total { panic("{wins} in {total} isn't a chance") }
    if wins == 0 or wins == total { return wins == total }
    is_win = @choose(2) == 0
    @likelihood *= F64(if is_win { wins } else { total - wins }) / F64(total)
    is_win
  }
}
