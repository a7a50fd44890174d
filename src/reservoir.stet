// A sample of one stratum that can shrink and grow, and is fair to every record throughout.
//
// The usual reservoir can't grow: an empty slot would go to the next record for certain, while the
// earlier ones had a smaller chance. This one samples at a rate instead, such as 2 records in 7,
// and grows whenever the rate has earned it another whole record. Only an eviction lowers the rate,
// and nothing raises it. Growing this way is Deville and Tillé's pivotal method.
//
// Between two whole records the rate has earned a fraction of one, and a runner-up stands for that
// fraction. Every step keeps this true of each record seen:
//
//     chance of being kept + chance of being the runner-up * fraction = rate
//
// proofs/fairness.stet proves that, and that it gives every record the same chance in a sample.
//
// The counts never depend on the dice, so choosing evictions by them can't favor any record.

part proofs/fairness, proofs/forecast

import ./dice { Dice }
import ./proofs/fraction { Fraction, mix, whole }

// The rate is `earns / price`, and the fraction is `credit / price`.
pub type Reservoir<T: Owned> {
  pub readonly seen: Size,
  kept: List<T>,
  // The most that `kept` has held before an eviction, since it last freed its spare memory.
  most_kept: Size,
  runner_up: T?,
  earns: Size,
  price: Size,
  credit: Size,
}
  claim @earns <= @price and @credit < @price
  claim @kept.size * @price + @credit == @seen * @earns
  claim (@runner_up is none) == (@credit == 0)
  claim @seen > 0 or @earns == @price

// Returns a reservoir that keeps every record until its first eviction.
pub fn Reservoir.new() -> Reservoir<T> {
  Reservoir { seen: 0, kept: [], most_kept: 0, runner_up: none, earns: 1, price: 1, credit: 0 }
}

pub fn Reservoir.size(self) -> Size { @kept.size }

// How many times it holds a record, whether kept or as the runner-up.
pub spec fn Reservoir.copies_of(self, record: T) -> Int {
  @kept.count_of(record) + Int(@runner_up is some(held) and identical(held, record))
}

// All that there is to a reservoir but its records. No roll of the dice changes these.
pub spec data Counts {
  seen: Int = 0,
  size: Int = 0,
  earns: Int = 1,
  price: Int = 1,
  credit: Int = 0,
}

pub spec fn Reservoir.counts(self) -> Counts {
  Counts { seen: @seen, size: @size(), earns: @earns, price: @price, credit: @credit }
}

pub spec fn Counts.after_offer(self) -> Counts {
  if @credit + @earns < @price {
    return Counts { ..self, seen: @seen + 1, credit: @credit + @earns }
  }

  Counts { ..self, seen: @seen + 1, size: @size + 1, credit: @credit + @earns - @price }
}

pub spec fn Counts.after_eviction(self) -> Counts {
  Counts { seen: @seen, size: @size - 1, earns: @size - 1, price: @seen, credit: 0 }
}

// Counts a record and gives it its chance, which may make the reservoir one larger.
pub fn Reservoir.offer(edit self, take record: T, edit dice: any Dice) {
  claim @seen == old @seen + 1
  claim (old self).size() <= @size() <= (old self).size() + 1
  claim @counts() == (old self).counts().after_offer()
  claim if (old self).size() == old @seen { @size() == @seen }
  claim every other: T {
    @copies_of(other) <= (old self).copies_of(other) + Int(identical(other, record))
  }

  claim if @size() == @seen {
    every other: T {
      @copies_of(other) == (old self).copies_of(other) + Int(identical(other, record))
    }
  }

  @seen += 1
  credit = @credit + @earns
  if credit < @price {
    if credit > 0 and dice.chance_of(@earns, credit, 1) { @runner_up = record }
    @credit = credit
    return
  }

  // Either this record or the runner-up is kept, and the other stands for what's left over.
  @credit = credit - @price
  var winner = record, loser = @runner_up.take()
  if edit loser is some(earlier) and dice.chance_of(@price - @earns, @price - @credit, 1) {
    swap(edit winner, edit earlier)
  }

  @kept.push(winner)
  if @credit > 0 { @runner_up = loser }
}

// Drops a random record, and lowers the rate to match.
pub fn Reservoir.evict(edit self, edit dice: any Dice) {
  require @size() >= 1
  claim @seen == old @seen and @size() == (old self).size() - 1
  claim @counts() == (old self).counts().after_eviction()
  claim every record: T { @copies_of(record) <= (old self).copies_of(record) }

  place = @place_for_runner_up(edit dice)
  if @runner_up.take() is some(record) and place is some(at) { @kept[at] = record }
  @most_kept = max(@most_kept, @kept.size)
  _ = @kept.swap_remove(dice.pick(@kept.size))
  @earns = @kept.size
  @price = @seen
  @credit = 0

  // Each stratum in turn may have most of the slots, so it mustn't keep the memory for them.
  // Waiting until half are gone keeps the copying in proportion to the evictions.
  if @kept.size <= @most_kept / 2 {
    @kept.shrink_to_fit()
    @most_kept = @kept.size
  }
}

// Returns `size()` records. Each record seen is among them with a chance of `size()` in `seen`.
pub fn Reservoir.sample<T: Owned + Copy>(self, edit dice: any Dice) -> List<T> {
  claim result.size == @size()
  claim every record: T { result.count_of(record) <= @copies_of(record) }
  claim if @size() == @seen {
    every record: T { result.count_of(record) == @copies_of(record) }
  }

  var records = copy @kept
  if @place_for_runner_up(edit dice) is some(at) and @runner_up is some(record) {
    records[at] = record
  }

  records
}

// A sample has no room for a fraction, and leaving the runner-up out would be unfair to the latest
// records. So it sometimes takes the place of a kept record, just often enough to lower every
// record's chance from the rate to `size()` in `seen`.
fn Reservoir.place_for_runner_up(self, edit dice: any Dice) -> Int? {
  claim if result is some(at) { 0 <= at < @size() }

  wins = i128(@size()) * @credit
  if wins > 0 and dice.chance_of(wins, @seen, @earns) { dice.pick(@size()) } else { none }
}
