// Proves that a reservoir gives every record the same chance, after any offers and evictions.
//
// `average_weight` runs the real code on every outcome of the dice, and adds the outcomes up with
// the odds that the code asked for. No program calls it, so it needn't be fast. This file says
// what's proved, and forecast.stet says why it's true.

part of reservoir

pub type Change = offer(Int) | evict

// A record's weight is `seen / size()` if it's in the final sample, and otherwise 0. So a record
// whose weight is 1 on average is sampled with a chance of `size()` in `seen`.
pub fn average_weight(changes: [Change], record: Int) -> ProofOnly<Fraction> {
  claim result.equals(whole(changes.count_of(:offer(record))))

  run = Run { reservoir: Reservoir.new(), changes, record }
  run.average([])
}

// A reservoir, the changes that are still to come, and the record whose weight is wanted.
data Run { reservoir: Reservoir<Int>, changes: List<Change>, record: Int }

// The record's average weight, given that the first change has had `rolls` from the dice.
// allow(deep-input): only proofs use it.
fn Run.average(self, rolls: [Int]) -> ProofOnly<Fraction> {
  proved require @can_roll(rolls)
  claim result.equals(@forecast(rolls))
  claim terminates
  decreases (@changes.size, 3 - rolls.size)

  next = @attempt(rolls)
  proof step_is_fair(self, rolls, next)
  match next {
    :sampled(sample) => proof_only(@weight_in(sample))
    :changed(reservoir) => {
      rest = Run { reservoir, changes: copy @changes[1..], record: @record }
      average = rest.average([])

      // The rest of the run averages its own forecast, which equals this one's.
      proof fraction.equals_carries(average, rest.forecast([]), @forecast(rolls))
      average
    }
    :needs(:chance(wins, total)) => {
      won = @average(rolls + [1])
      lost = @average(rolls + [0])
      proof fraction.mixes_agree(
        won,
        lost,
        @forecast(rolls + [1]),
        @forecast(rolls + [0]),
        wins,
        total,
      )
      proof_only(mix(won, lost, wins, total))
    }
    :needs(:pick(count)) => {
      var sum: ProofOnly<Fraction> = proof_only(whole(0))
      for roll in 0..count {
        // The outcomes so far add up to their forecasts.
        invariant sum.equals(@summed(rolls, roll))

        average = @average(rolls + [roll])
        proof fraction.tops_add(sum, average, @summed(rolls, roll), @forecast(rolls + [roll]))
        sum = proof_only(sum.plus(average))
      }

      proof_only(sum.times(1, count))
    }
  }
}

spec fn Run.weight_in(self, sample: [Int]) -> Fraction {
  Fraction { top: sample.count_of(@record) * @reservoir.seen, bottom: max(sample.size, 1) }
}

type Attempt = sampled(List<Int>) | changed(Reservoir<Int>) | needs(Question)

// Makes the first change, or takes the sample if none is left. It never evicts the last record,
// since then every record's chance is 0 for good.
fn Run.attempt(self, rolls: [Int]) -> Attempt {
  proved require @can_roll(rolls)
  claim if @changes.is_empty() { is_next_in_sample(@reservoir, rolls, result) }
  claim if @changes.first() is some(:offer(new)) {
    is_next_in_offer(@reservoir, new, rolls, result)
  }

  claim if @changes.first() is some(:evict) { is_next_in_eviction(@reservoir, rolls, result) }

  // An outcome that panicked would be left out of the proof. An offer can overflow `seen`.
  claim never panics except [Reservoir.offer]

  var dice = ScriptedDice { rolls }, reservoir = @reservoir
  outcome: Attempt = match @changes.first() {
    none => :sampled(reservoir.sample(edit dice))
    some(:offer(new)) => {
      reservoir.offer(new, edit dice)
      :changed(reservoir)
    }
    some(:evict) => {
      if reservoir.size() >= 2 { reservoir.evict(edit dice) }
      :changed(reservoir)
    }
  }

  if dice.unanswered is some(question) { :needs(question) } else { outcome }
}

type Question = pick(Int) | chance(i128, i128)

// Dice that give the answers in `rolls`, and note the first question that they have none for.
type ScriptedDice { rolls: List<Int>, used: Size = 0, unanswered: Question? = none }

fn ScriptedDice.answer(edit self, question: Question, options: Int) -> Int {
  if @rolls.get(@used) is some(roll) and 0 <= roll < options {
    @used += 1
    return roll
  }

  if @unanswered is none { @unanswered = question }
  0
}

ScriptedDice is Dice {
  fn pick(edit self, count: Int) -> Int { @answer(:pick(count), count) }

  fn chance_of(edit self, wins: i128, out_of: Int, times: Int) -> Bool {
    total = i128(out_of) * times
    wins >= total or (wins > 0 and @answer(:chance(wins, total), 2) == 1)
  }
}
