// Proves that the dice have no say in which stratum grows or is evicted. The proof in fairness.stet
// needs that, since it's about offers and evictions that are fixed before any dice are rolled.

part of pool

// A position beyond the last stratum starts a new one, as does the first key item.
pub data Entry { position: Size, is_key: Bool, measurement: F64? }

// Gives two pools the same stream, with different seeds.
pub fn fill_twice(
  capacity: Capacity,
  least: Least,
  stream: [Entry],
  seeds: (Int, Int),
) -> (Pool<Int>, Pool<Int>) {
  claim have_same_counts(result.0, result.1) and result.0.seen == stream.size

  var first = Pool<Int>.new(capacity, least), first_rng = random.new(seeds.0)
  var second = Pool<Int>.new(capacity, least), second_rng = random.new(seeds.1)
  for id, entry in stream {
    invariant have_same_counts(first, second) and first.seen == id

    position = if entry.is_key {
      first.key else first.strata.size
    } else {
      min(entry.position, first.strata.size)
    }

    is_key = entry.is_key or first.key == position
    spec (first_before, second_before) = (first.strata, second.strata)
    first.add(position, is_key, id, entry.measurement, edit first_rng)
    second.add(position, is_key, id, entry.measurement, edit second_rng)
    prove every at in 0..first.strata.size {
      wanted(first_before, position, at) == wanted(second_before, position, at)
    }

    prove every at in 0..first.strata.size {
      identical(first.strata[at].spread, second.strata[at].spread)
        and first.strata[at].seen() == second.strata[at].seen()
    }

    prove every at in 0..first.strata.size {
      first.rank_at(at, wanted(first_before, position, at).size)
        == second.rank_at(at, wanted(second_before, position, at).size)
    }

    prove every at in 0..first.strata.size {
      first.is_donor(first_before, position, at) == second.is_donor(second_before, position, at)
    }
  }

  (first, second)
}

spec fn have_same_counts(first: Pool<Int>, second: Pool<Int>) -> Bool {
  first.capacity == second.capacity
    and first.least == second.least
    and first.seen == second.seen
    and first.key == second.key
    and first.strata.size == second.strata.size
    and every at, stratum in first.strata {
      stratum.reservoir.counts() == second.strata[at].reservoir.counts()
        and identical(stratum.spread, second.strata[at].spread)
    }
}
