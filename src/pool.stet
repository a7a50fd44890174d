// The reservoirs of all the strata, which share a fixed number of slots.
//
// A reservoir grows when its stratum first appears, and whenever it can fairly hold another record.
// If that takes the pool over its capacity, donors.stet says who gives up a slot.

part proofs/fixed_sizes, proofs/half_share

import random
import ./dice { Dice }
import ./donors { Donors, falls_short, wait_holds, wait_to_spare }
import ./load { FiniteLoad, Load }
import ./neyman { Loss, Spread, loss_of_slot }
import ./ranking { Cost, gives_way }
import ./reservoir { Counts, Reservoir }

pub type Capacity = Int where it >= 1

pub data Stratum<T: Owned> { reservoir: Reservoir<T>, spread: Spread }

pub fn Stratum.seen(self) -> Size { @reservoir.seen }
pub fn Stratum.size(self) -> Size { @reservoir.size() }
fn Stratum.loss(self) -> Loss? { loss_of_slot(@seen(), @spread.deviation, @size()) }

fn Stratum.wait(self, load: Load) -> FiniteLoad? { wait_to_spare(@seen(), @size(), load) }

// A stratum is known by its position, which is the order in which it appeared.
pub type Pool<T: Owned> {
  pub readonly capacity: Capacity,
  pub readonly seen: Size,
  pub readonly strata: List<Stratum<T>>,
  donors: Donors,
}
  claim @strata.sum(stratum => stratum.seen()) == @seen
  claim @strata.sum(stratum => stratum.size()) == min(@seen, @capacity)
  claim every at, stratum in @strata { (stratum.size() >= 1) == (at < @capacity) }
  claim if @seen <= @capacity {
    every stratum in @strata { stratum.size() == stratum.seen() }
  }
  claim @strata.size <= @seen
    and is_ranked(@strata, @donors, Load { records: @seen, slots: @capacity })
  claim if 2 * @strata.size <= @capacity {
    every stratum in @strata { has_half_rate(stratum.reservoir.counts(), @capacity, @seen) }
  }

pub fn Pool.new(capacity: Capacity) -> Pool<T> {
  claim result.capacity == capacity and result.seen == 0 and result.strata.is_empty()

  Pool { capacity, seen: 0, strata: [], donors: Donors.new() }
}

// Adds a record to a stratum, or to a new one if `position` is just past the last.
pub fn Pool.add(edit self, position: Size, take record: T, measurement: F64?, edit dice: any Dice) {
  spec grows = wanted(old @strata, position, position).size > counts_at(old @strata, position).size
  spec needs_slot = grows and old @seen >= old @capacity

  require position <= @strata.size
  claim @capacity == old @capacity and @seen == old @seen + 1
  claim @strata.size == max(old @strata.size, position + 1)
  claim every at, stratum in @strata {
    stratum.seen() == seen_at(old @strata, at) + if at == position { 1 } else { 0 }
  }

  claim every at, stratum in @strata {
    identical(
      stratum.spread,
      spread_at(old @strata, at).including(if at == position { measurement } else { none }),
    )
  }

  // The record goes nowhere else, and no other is copied or moved.
  claim every at, stratum in @strata {
    every other: T {
      stratum.reservoir.copies_of(other)
        <= copies_at(old @strata, at, other) + Int(at == position and identical(other, record))
    }
  }

  // Only this stratum may gain a slot, and only the donor gives one up.
  claim every at, stratum in @strata {
    stratum.reservoir.counts()
      == if needs_slot and @is_donor(old @strata, position, at) {
        wanted(old @strata, position, at).after_eviction()
      } else {
        wanted(old @strata, position, at)
      }
  }

  // Any other stratum that still has its slots is just as it was.
  claim every at, before in old @strata {
    at == position or @strata[at].size() < before.size() or identical(@strata[at], before)
  }

  if position == @strata.size {
    @strata.push(Stratum { reservoir: Reservoir.new(), spread: Spread.new() })
    @donors.push()
  }

  @seen += 1
  load = Load { records: @seen, slots: @capacity }
  @donors.release(load)
  prove every at, stratum in @strata { @donors.waits.levels[at] == stratum.wait(load) } by {
    wait_holds(stratum.seen(), stratum.size(), Load { ..load, records: old @seen }, load)
  }

  size_before = @strata[position].size()
  @strata[position].spread = @strata[position].spread.including(measurement)
  @strata[position].reservoir.offer(record, edit dice)
  @donors.set(position, @strata[position].loss(), @strata[position].wait(load))
  if @seen <= @capacity or @strata[position].size() == size_before { return }

  // Once there's a stratum for every slot, a newcomer could only get one by emptying another.
  donor = if position >= @capacity { position } else { cheapest_donor(@strata, @donors, load) }

  @strata[donor].reservoir.evict(edit dice)
  @donors.set(donor, @strata[donor].loss(), @strata[donor].wait(load))
}

fn cheapest_donor<T: Owned>(strata: [Stratum<T>], donors: Donors, load: Load) -> Size {
  proved require is_ranked(strata, donors, load)
  proved require strata.sum(stratum => stratum.seen()) == load.records
  proved require strata.sum(stratum => stratum.size()) > load.slots
  proved require any stratum in strata { stratum.size() >= 2 }
  claim result < strata.size and strata[result].size() >= 2
  claim 2 * strata.size > load.slots
    or not falls_short(strata[result].seen(), strata[result].size(), load)
  claim every at, stratum in strata {
    if stratum.cost(load) is some(cost) {
      strata[result].cost(load) is some(least) and gives_way(least, result, cost, at)
    }
  }

  donor = donors.cheapest() else panic("with more records than strata, one has several slots")
  proof if falls_short(strata[donor].seen(), strata[donor].size(), load) {
    few_slots_if_none_spare(strata, load)
  }

  donor
}

spec fn Stratum.cost(self, load: Load) -> Cost? {
  (falls_short(@seen(), @size(), load), try @loss())
}

spec fn is_ranked<T: Owned>(strata: [Stratum<T>], donors: Donors, load: Load) -> Bool {
  donors.waits.levels.size == strata.size and every at, stratum in strata {
    donors.loss(at) == stratum.loss() and donors.waits.levels[at] == stratum.wait(load)
  }
}

spec fn seen_at<T: Owned>(strata: [Stratum<T>], at: Int) -> Int {
  if 0 <= at < strata.size { strata[at].seen() } else { 0 }
}

spec fn spread_at<T: Owned>(strata: [Stratum<T>], at: Int) -> Spread {
  if 0 <= at < strata.size { strata[at].spread } else { Spread.new() }
}

spec fn copies_at<T: Owned>(strata: [Stratum<T>], at: Int, record: T) -> Int {
  if 0 <= at < strata.size { strata[at].reservoir.copies_of(record) } else { 0 }
}

spec fn counts_at<T: Owned>(strata: [Stratum<T>], at: Int) -> Counts {
  if 0 <= at < strata.size { strata[at].reservoir.counts() } else { Counts {} }
}

// The counts of the stratum `at` if `position` is given a record, and nothing is evicted.
spec fn wanted<T: Owned>(strata: [Stratum<T>], position: Int, at: Int) -> Counts {
  if at == position { counts_at(strata, at).after_offer() } else { counts_at(strata, at) }
}

// Whether it would cost the stratum `at` least to give up one of the slots that it wants, going by
// the counts and spreads that include the new record.
spec fn Pool.is_donor(self, before: [Stratum<T>], position: Int, at: Int) -> Bool {
  if position >= @capacity { return at == position }
  least = @cost_at(at, wanted(before, position, at).size) else return false
  every other in 0..@strata.size {
    if @cost_at(other, wanted(before, position, other).size) is some(cost) {
      gives_way(least, at, cost, other)
    }
  }
}

spec fn Pool.cost_at(self, at: Int, slots: Int) -> Cost? {
  stratum = try @strata.get(at)
  loss = try loss_of_slot(stratum.seen(), stratum.spread.deviation, try Size.of(slots))
  (falls_short(stratum.seen(), slots, Load { records: @seen, slots: @capacity }), loss)
}
