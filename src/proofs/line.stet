// Proves that the line of donors stays up to date, and that the first in it is the one that
// `Pool.is_donor` picks out.

part of pool

proof fn waits_hold<T: Owned>(strata: [Stratum<T>], load: Load, later: Load) {
  require later.records >= load.records, later.slots <= load.slots
  claim every stratum in strata {
    stratum.wait(later) == if is_due(stratum.wait(load), later) { none } else { stratum.wait(load) }
  } by {
    // It holds for each stratum by itself.
    wait_holds(stratum.seen(), stratum.size(), load, later)
  }
}

// `grown` is the strata after the record was offered, and `pool` has them after the eviction.
proof fn only_one_donor<T: Owned>(
  pool: Pool<T>,
  before: [Stratum<T>],
  grown: [Stratum<T>],
  position: Size,
  donor: Size,
) {
  require donor < grown.size, grown.size == pool.strata.size
  require every at, stratum in grown {
    stratum.size() == wanted(before, position, at).size
      and stratum.seen() == pool.strata[at].seen()
      and stratum.is_key == pool.strata[at].is_key
      and identical(stratum.spread, pool.strata[at].spread)
  }

  require if position >= pool.capacity {
    donor == position
  } else {
    grown[donor].size() >= 2 and is_first_in_line(grown, donor, pool.least, pool.load())
  }

  claim every at in 0..grown.size { pool.is_donor(before, position, at) == (at == donor) }

  prove every at, stratum in grown {
    pool.rank_at(at, wanted(before, position, at).size) == stratum.rank(pool.least, pool.load())
  }
}
