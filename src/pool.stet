// The reservoirs of all the strata, which share a fixed number of slots.
//
// A reservoir grows when its stratum first appears, and whenever it can fairly hold another record.
// If that takes the pool over its capacity, donors.stet says who gives up a slot. The key items
// aren't ranked there, and only give one up if no other stratum can.

part adding, proofs/fixed_sizes, proofs/half_share, proofs/line, proofs/room

import random
import ./alarms { is_due }
import ./dice { Dice }
import ./donors { Donors, Stake, falls_short, wait_holds, wait_to_spare }
import ./load { FiniteLoad, Load }
import ./neyman { Spread, loss_of_slot }
import ./ranking { Rank, gives_way }
import ./reservoir { Counts, Reservoir }

pub type Capacity = Int where it >= 1
pub type Least = Int where it >= 1

pub data Stratum<T: Owned> { reservoir: Reservoir<T>, spread: Spread, is_key: Bool }

pub fn Stratum.seen(self) -> Size { @reservoir.seen }
pub fn Stratum.size(self) -> Size { @reservoir.size() }

fn Stratum.stake(self, least: Least) -> Stake? {
  if @is_key { return none }
  loss = try loss_of_slot(@seen(), @spread.deviation, @size())
  Stake { loss, below_least: max(least - (@size() - 1), 0) }
}

fn Stratum.wait(self, load: Load) -> FiniteLoad? {
  if @is_key { none } else { wait_to_spare(@seen(), @size(), load) }
}

// A stratum is known by its position, which is the order in which it appeared.
pub type Pool<T: Owned> {
  pub readonly capacity: Capacity,
  pub readonly least: Least,
  pub readonly seen: Size,
  pub readonly strata: List<Stratum<T>>,
  // The position of the key items' stratum, once there is one.
  pub readonly key: Size?,
  pub readonly key_items: Size,
  donors: Donors,
}
  claim @strata.sum(stratum => stratum.seen()) == @seen
  claim @strata.sum(stratum => stratum.size()) == min(@seen, @capacity)
  claim every at, stratum in @strata { (stratum.size() >= 1) == (at < @capacity) }
  claim if @seen <= @capacity {
    every stratum in @strata { stratum.size() == stratum.seen() }
  }
  claim every at, stratum in @strata { stratum.is_key == (@key == at) }
  claim if @key is some(at) {
    at < @strata.size and @key_items == @strata[at].seen() and @key_items >= 1
  } else {
    @key_items == 0
  }
  claim @strata.size <= @seen
    and @key_items <= @seen
    and is_ranked(@strata, @donors, @least, shared_load(@capacity, @seen, @key_items))
  claim if 2 * other_strata(@strata.size, @key) <= @capacity - @key_items {
    every stratum in @strata {
      stratum.is_key
        or has_half_rate(stratum.reservoir.counts(), @capacity - @key_items, @seen - @key_items)
    }
  }
  // Every key item is kept while there's room for them and a record of each other stratum.
  claim if @key is some(at) and @key_items + other_strata(@strata.size, @key) <= @capacity {
    @strata[at].size() == @key_items
  }
  claim if 2 * @least * other_strata(@strata.size, @key) <= @capacity - @key_items {
    every stratum in @strata { stratum.size() >= min(@least, stratum.seen()) }
  }

// The records and slots that shares by size are worked out from, which leave key items out.
fn shared_load(capacity: Capacity, seen: Size, key_items: Size) -> Load {
  require key_items <= seen

  Load { records: seen - key_items, slots: capacity - key_items }
}

pub fn other_strata(strata: Size, key: Size?) -> Int { strata - Int(key is not none) }

pub fn Pool.new(capacity: Capacity, least: Least) -> Pool<T> {
  claim result.capacity == capacity and result.least == least
  claim result.seen == 0 and result.strata.is_empty()

  Pool { capacity, least, seen: 0, strata: [], key: none, key_items: 0, donors: Donors.new() }
}

// Adds a record to a stratum, or to a new one if `position` is just past the last.
pub fn Pool.add(
  edit self,
  position: Size,
  is_key: Bool,
  take record: T,
  measurement: F64?,
  edit dice: any Dice,
) {
  require position <= @strata.size
  require if is_key { position == (@key else @strata.size) } else { @key != position }
  claim @key == if is_key { some(position) } else { old @key }
  claim @key_items == old @key_items + Int(is_key)
  claim @capacity == old @capacity and @least == old @least and @seen == old @seen + 1
  claim @strata.size == max(old @strata.size, position + 1)
  claim if (old self).none_is_short() and @has_room() { @none_is_short() }

  // adding.stet says what each of these means.
  claim @has_counted(old @strata, position)
  claim @has_measured(old @strata, position, measurement)
  claim @has_added_only(old @strata, position, record)
  claim @has_kept_key_items(old @strata, is_key, record)
  claim @has_evicted_only_donor(old @strata, position)
  claim @has_spared_half_shares(old @strata, position)
  claim @has_shared_shortfall(old @strata, position)
  claim @has_left_others_alone(old @strata, position)

  if position == @strata.size {
    @strata.push(Stratum { reservoir: Reservoir.new(), spread: Spread.new(), is_key })
    @donors.push()
    if is_key { @key = position }
  }

  // Counting the record lowers the shares by size, which may give some strata a slot to spare.
  @seen += 1
  if is_key { @key_items += 1 }
  load = shared_load(@capacity, @seen, @key_items)
  @donors.release(load)
  proof waits_hold(@strata, (old self).load(), load)

  // Its own stratum measures it, and may grow.
  size_before = @strata[position].size()
  @strata[position].spread = @strata[position].spread.including(measurement)
  @strata[position].reservoir.offer(record, edit dice)
  @donors.set(position, @strata[position].stake(@least), @strata[position].wait(load))
  proof half_rates_hold(old self, @strata, @key, position, load)
  if @seen <= @capacity or @strata[position].size() == size_before { return }

  // Once there's a stratum for every slot, a newcomer could only get one by emptying another.
  donor = if position >= @capacity {
    position
  } else {
    next_donor(@strata, @donors, @key, @least, load)
  }

  spec grown = @strata
  @strata[donor].reservoir.evict(edit dice)
  @donors.set(donor, @strata[donor].stake(@least), @strata[donor].wait(load))
  proof half_rate_after_eviction(grown[donor].reservoir.counts(), load)
  proof only_one_donor(self, old @strata, grown, position, donor)
}

fn next_donor<T: Owned>(
  strata: [Stratum<T>],
  donors: Donors,
  key: Size?,
  least: Least,
  load: Load,
) -> Size {
  proved require is_ranked(strata, donors, least, load)
  proved require is_overfull(strata, key, load)
  proved require any stratum in strata { stratum.size() >= 2 }
  claim result < strata.size and strata[result].size() >= 2
  claim key != result or every at, stratum in strata { at == result or stratum.size() <= 1 }
  claim key != result or other_strata(strata.size, key) > load.slots
  claim if fits(strata, key, least, load)
      or 2 * least * other_strata(strata.size, key) <= load.slots {
    key != result and strata[result].size() > least
  }

  claim if 2 * other_strata(strata.size, key) <= load.slots {
    not falls_short(strata[result].seen(), strata[result].size(), load)
  }

  claim every stratum in strata {
    if stratum.has_spare(load) {
      strata[result].has_spare(load)
        and (strata[result].size() > least or stratum.size() <= strata[result].size())
    }
  }

  claim is_first_in_line(strata, result, least, load)

  donor = donors.first() else key else panic("with more records than strata, one has several slots")
  proof if key == donor { few_slots_if_one_each(strata, donor) }
  proof spare_if_room(strata, key, least, load)

  // Half shares are all that a least of 1 asks for.
  proof spare_if_room(strata, key, 1, load)
  donor
}

// Whether these are the strata that `key` and `load` describe, and have more slots than there are.
spec fn is_overfull<T: Owned>(strata: [Stratum<T>], key: Size?, load: Load) -> Bool {
  key_items = key_items_in(strata, key)
  strata.sum(stratum => stratum.seen()) == load.records + key_items
    and strata.sum(stratum => stratum.size()) > load.slots + key_items
    and (if key is some(at) { at < strata.size })
    and every at, stratum in strata { stratum.is_key == (key == at) }
}

spec fn Pool.load(self) -> Load { shared_load(@capacity, @seen, @key_items) }

// Whether a stratum could give up a slot, and still have one and half its share by size.
spec fn Stratum.has_spare(self, load: Load) -> Bool {
  not @is_key and @size() >= 2 and not falls_short(@seen(), @size(), load)
}

spec fn Stratum.rank(self, least: Least, load: Load) -> Rank? {
  (try @stake(least)).rank(falls_short(@seen(), @size(), load))
}

spec fn is_first_in_line<T: Owned>(
  strata: [Stratum<T>],
  donor: Size,
  least: Least,
  load: Load,
) -> Bool {
  donor < strata.size and every at, stratum in strata {
    if stratum.rank(least, load) is some(rank) {
      strata[donor].rank(least, load) is some(lowest) and gives_way(lowest, donor, rank, at)
    }
  }
}

spec fn is_ranked<T: Owned>(
  strata: [Stratum<T>],
  donors: Donors,
  least: Least,
  load: Load,
) -> Bool {
  donors.stakes.size == strata.size and every at, stratum in strata {
    donors.stakes[at] == stratum.stake(least) and donors.waits.items[at] == stratum.wait(load)
  }
}

spec fn seen_at<T: Owned>(strata: [Stratum<T>], at: Int) -> Int {
  if 0 <= at < strata.size { strata[at].seen() } else { 0 }
}

spec fn key_items_in<T: Owned>(strata: [Stratum<T>], key: Size?) -> Int {
  if key is some(at) { seen_at(strata, at) } else { 0 }
}
