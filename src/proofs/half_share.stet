// Proves that while there are at most half as many strata as slots, each has at least half its
// share by size, rounded down.
//
// It's enough for each to sample at half the rate of the whole pool, or more. The pool's rate only
// falls, and a stratum's only changes at an eviction, which leaves it that much if it had a slot to
// spare. With so few strata, one of them always has.

part of pool

spec fn has_half_rate(counts: Counts, capacity: Int, all_seen: Int) -> Bool {
  2 * counts.earns * max(all_seen, capacity) >= capacity * counts.price
}

pub proof fn has_half_share<T: Owned>(pool: Pool<T>, at: Size) {
  require at < pool.strata.size, pool.seen >= pool.capacity, 2 * pool.strata.size <= pool.capacity
  claim pool.strata[at].size() >= pool.capacity * pool.strata[at].seen() / (2 * pool.seen)

  size_follows_rate(pool.strata[at].reservoir.counts(), pool.capacity, pool.seen)
}

proof fn size_follows_rate(counts: Counts, capacity: Int, all_seen: Int) {
  require 1 <= capacity <= all_seen, has_half_rate(counts, capacity, all_seen)
  require counts.seen >= 0, 0 <= counts.credit < counts.price
  require counts.size * counts.price + counts.credit == counts.seen * counts.earns
  claim counts.size >= capacity * counts.seen / (2 * all_seen)

  mul_monotonic(counts.seen * counts.earns + 1, (counts.size + 1) * counts.price, 2 * all_seen)
}

// Strata with no slot to spare have at most half their shares, and one more slot each.
proof fn few_slots_if_none_spare<T: Owned>(strata: [Stratum<T>], load: Load) {
  require load.slots >= 0
  require every stratum in strata {
    stratum.size() <= 1 or falls_short(stratum.seen(), stratum.size(), load)
  }

  claim 2 * (strata.sum(stratum => stratum.size()) - strata.size) * load.records
    <= load.slots * strata.sum(stratum => stratum.seen())

  decreases strata.size

  if strata.size > 0 { few_slots_if_none_spare(strata[..strata.size - 1], load) }
}
