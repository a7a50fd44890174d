// Proves that while there are at most half as many strata as slots, each has at least half its
// share by size, rounded down. Key items are left out of all of these.
//
// It's enough for each to sample at half the rate of the whole pool, or more. The pool's rate only
// falls, and a stratum's only changes at an eviction, which leaves it that much if it had a slot to
// spare. With so few strata there's room for a least of 1, so by room.stet one of them always has.

part of pool

spec fn has_half_rate(counts: Counts, capacity: Int, all_seen: Int) -> Bool {
  2 * counts.earns * max(all_seen, capacity) >= capacity * counts.price
}

proof fn half_rate_holds(counts: Counts, load: Load, later: Load) {
  require later.records >= load.records, 0 <= later.slots <= load.slots, counts.earns >= 0
  require counts.price >= 0, has_half_rate(counts, load.slots, load.records)
  claim has_half_rate(counts, later.slots, later.records)
}

// `grown` is the pool's strata after a record was offered. Nobody has lost a slot yet, and the
// pool's rate hasn't risen.
proof fn half_rates_hold<T: Owned>(
  pool: Pool<T>,
  grown: [Stratum<T>],
  key: Size?,
  position: Size,
  load: Load,
) {
  spec others = other_strata(grown.size, key)

  require load.records >= pool.load().records, load.slots <= pool.load().slots
  require others >= other_strata(pool.strata.size, pool.key)
  require every at, stratum in grown {
    stratum.reservoir.counts() == wanted(pool.strata, position, at)
      and (stratum.is_key or pool.key != at)
  }

  claim every at, stratum in grown {
    if 2 * others <= load.slots and not stratum.is_key {
      has_half_rate(stratum.reservoir.counts(), load.slots, load.records)
    }
  } by {
    half_rate_holds(counts_at(pool.strata, at), pool.load(), load)
  }
}

proof fn half_rate_after_eviction(counts: Counts, load: Load) {
  require counts.size >= 1
  claim falls_short(counts.seen, counts.size, load)
    or has_half_rate(counts.after_eviction(), load.slots, load.records)
}

pub proof fn has_half_share<T: Owned>(pool: Pool<T>, at: Size) {
  spec (capacity, all_seen) = (pool.capacity - pool.key_items, pool.seen - pool.key_items)

  require at < pool.strata.size, pool.key != at, all_seen >= capacity
  require 2 * other_strata(pool.strata.size, pool.key) <= capacity

  claim pool.strata[at].size() >= capacity * pool.strata[at].seen() / (2 * all_seen)

  size_follows_rate(pool.strata[at].reservoir.counts(), capacity, all_seen)
}

proof fn size_follows_rate(counts: Counts, capacity: Int, all_seen: Int) {
  require 1 <= capacity <= all_seen, has_half_rate(counts, capacity, all_seen)
  require counts.seen >= 0, 0 <= counts.credit < counts.price
  require counts.size * counts.price + counts.credit == counts.seen * counts.earns
  claim counts.size >= capacity * counts.seen / (2 * all_seen)

  mul_monotonic(counts.seen * counts.earns + 1, (counts.size + 1) * counts.price, 2 * all_seen)
}
