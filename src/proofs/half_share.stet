// Proves that while there are at most half as many strata as slots, each has at least half its
// share by size, rounded down. Key items are left out of all of these.
//
// It's enough for each to sample at half the rate of the whole pool, or more. The pool's rate only
// falls, and a stratum's only changes at an eviction, which leaves it that much if it had a slot to
// spare. With so few strata, one of them always has.

part of pool

spec fn has_half_rate(counts: Counts, capacity: Int, all_seen: Int) -> Bool {
  2 * counts.earns * max(all_seen, capacity) >= capacity * counts.price
}

proof fn half_rate_holds(counts: Counts, load: Load, later: Load) {
  require later.records >= load.records, 0 <= later.slots <= load.slots, counts.earns >= 0
  require counts.price >= 0, has_half_rate(counts, load.slots, load.records)
  claim has_half_rate(counts, later.slots, later.records)
}

proof fn half_rate_after_eviction(counts: Counts, load: Load) {
  require counts.size >= 1, not falls_short(counts.seen, counts.size, load)
  claim has_half_rate(counts.after_eviction(), load.slots, load.records)
}

pub proof fn has_half_share<T: Owned>(pool: Pool<T>, at: Size) {
  spec (capacity, all_seen) = (pool.capacity - pool.key_items, pool.seen - pool.key_items)

  require at < pool.strata.size, pool.key != at, all_seen >= capacity
  require 2 * other_strata(pool.strata.size, pool.key) <= capacity

  claim pool.strata[at].size() >= capacity * pool.strata[at].seen() / (2 * all_seen)

  size_follows_rate(pool.strata[at].reservoir.counts(), capacity, all_seen)
}

proof fn size_follows_rate(counts: Counts, capacity: Int, all_seen: Int) {
  require 1 <= capacity <= all_seen, has_half_rate(counts, capacity, all_seen)
  require counts.seen >= 0, 0 <= counts.credit < counts.price
  require counts.size * counts.price + counts.credit == counts.seen * counts.earns
  claim counts.size >= capacity * counts.seen / (2 * all_seen)

  mul_monotonic(counts.seen * counts.earns + 1, (counts.size + 1) * counts.price, 2 * all_seen)
}

// If a slot is needed and none has one to spare, the strata are over half as many as the slots.
proof fn many_strata_if_none_spare<T: Owned>(strata: [Stratum<T>], key: Size?, load: Load) {
  spec key_items = seen_at(strata, key else -1)

  require load.records > 0,
    if key is some(at) { at < strata.size and strata[at].size() <= key_items }
  require strata.sum(stratum => stratum.seen()) == load.records + key_items
  require strata.sum(stratum => stratum.size()) > load.slots + key_items
  require every at, stratum in strata {
    key == at or stratum.size() <= 1 or falls_short(stratum.seen(), stratum.size(), load)
  }

  claim 2 * other_strata(strata.size, key) > load.slots

  if load.slots >= 0 { few_slots_if_none_spare(strata, key else -1, load) }
}

// How many slots the strata have beyond one each, leaving out the one at `key`, if any.
spec fn surplus<T: Owned>(strata: [Stratum<T>], key: Int) -> Int {
  of_key = if 0 <= key < strata.size { strata[key].size() - 1 } else { 0 }
  strata.sum(stratum => stratum.size()) - strata.size - of_key
}

// Strata with no slot to spare have at most half their shares, and one more slot each.
proof fn few_slots_if_none_spare<T: Owned>(strata: [Stratum<T>], key: Int, load: Load) {
  require load.slots >= 0
  require every at, stratum in strata {
    at == key or stratum.size() <= 1 or falls_short(stratum.seen(), stratum.size(), load)
  }

  claim 2 * surplus(strata, key) * load.records
    <= load.slots * (strata.sum(stratum => stratum.seen()) - seen_at(strata, key))

  decreases strata.size

  if strata.size > 0 {
    few_slots_if_none_spare(strata[..strata.size - 1], key, load)
  }
}

proof fn no_surplus_if_one_each<T: Owned>(strata: [Stratum<T>], key: Int) {
  require every at, stratum in strata { at == key or stratum.size() <= 1 }
  claim surplus(strata, key) <= 0
  decreases strata.size

  if strata.size > 0 { no_surplus_if_one_each(strata[..strata.size - 1], key) }
}
