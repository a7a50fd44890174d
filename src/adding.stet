// What `Pool.add` claims. In each of these, `self` is the pool after the call, `before` is its
// strata before the call, and `position` is the stratum that was given the record.

part of pool

spec fn Pool.has_counted(self, before: [Stratum<T>], position: Int) -> Bool {
  every at, stratum in @strata {
    stratum.seen() == seen_at(before, at) + if at == position { 1 } else { 0 }
  }
}

spec fn Pool.has_measured(self, before: [Stratum<T>], position: Int, measurement: F64?) -> Bool {
  every at, stratum in @strata {
    identical(
      stratum.spread,
      spread_at(before, at).including(if at == position { measurement } else { none }),
    )
  }
}

// The record goes nowhere else, and no other is copied or moved.
spec fn Pool.has_added_only(self, before: [Stratum<T>], position: Int, record: T) -> Bool {
  every at, stratum in @strata {
    every other: T {
      stratum.reservoir.copies_of(other)
        <= copies_at(before, at, other) + Int(at == position and identical(other, record))
    }
  }
}

// No key item is lost while they have a slot each.
spec fn Pool.has_kept_key_items(self, before: [Stratum<T>], is_key: Bool, record: T) -> Bool {
  if @key is some(at) and @strata[at].size() == @key_items {
    every other: T {
      @strata[at].reservoir.copies_of(other)
        == copies_at(before, at, other) + Int(is_key and identical(other, record))
    }
  }
}

// Only this stratum may gain a slot, and only the donor gives one up.
spec fn Pool.has_evicted_only_donor(self, before: [Stratum<T>], position: Int) -> Bool {
  grows = wanted(before, position, position).size > counts_at(before, position).size
  needs_slot = grows and @seen > @capacity
  every at, stratum in @strata {
    stratum.reservoir.counts()
      == if needs_slot and @is_donor(before, position, at) {
        wanted(before, position, at).after_eviction()
      } else {
        wanted(before, position, at)
      }
  }
}

// However many strata there are, none goes under half its share while another could give way.
spec fn Pool.has_spared_half_shares(self, before: [Stratum<T>], position: Int) -> Bool {
  every at, stratum in @strata {
    if 1 <= stratum.size() < wanted(before, position, at).size {
      not falls_short(stratum.seen(), stratum.size() + 1, @load())
        or every place, other in @strata { place == at or not other.has_spare(@load()) }
    }
  }
}

// None gives up a slot that it needs for the least while one that has more could spare one.
spec fn Pool.has_shared_shortfall(self, before: [Stratum<T>], position: Int) -> Bool {
  every at, stratum in @strata {
    if 1 <= stratum.size() < min(@least, wanted(before, position, at).size) {
      every other in @strata {
        if other.has_spare(@load()) { other.size() <= stratum.size() + 1 }
      }
    }
  }
}

// Any other stratum that still has its slots is just as it was.
spec fn Pool.has_left_others_alone(self, before: [Stratum<T>], position: Int) -> Bool {
  before.size <= @strata.size and every at, stratum in before {
    at == position or @strata[at].size() < stratum.size() or identical(@strata[at], stratum)
  }
}

spec fn spread_at<T: Owned>(strata: [Stratum<T>], at: Int) -> Spread {
  if 0 <= at < strata.size { strata[at].spread } else { Spread.new() }
}

spec fn copies_at<T: Owned>(strata: [Stratum<T>], at: Int, record: T) -> Int {
  if 0 <= at < strata.size { strata[at].reservoir.copies_of(record) } else { 0 }
}

spec fn counts_at<T: Owned>(strata: [Stratum<T>], at: Int) -> Counts {
  if 0 <= at < strata.size { strata[at].reservoir.counts() } else { Counts {} }
}

// The counts of the stratum `at` if `position` is given a record, and nothing is evicted.
spec fn wanted<T: Owned>(strata: [Stratum<T>], position: Int, at: Int) -> Counts {
  if at == position { counts_at(strata, at).after_offer() } else { counts_at(strata, at) }
}

// Whether the stratum `at` is the first in line to give up one of the slots that it wants, going by
// the counts and spreads that include the new record. The key items only do if no other wants more
// than one.
spec fn Pool.is_donor(self, before: [Stratum<T>], position: Int, at: Int) -> Bool {
  if position >= @capacity { return at == position }
  if @key == at {
    return every other in 0..@strata.size {
      other == at or wanted(before, position, other).size <= 1
    }
  }

  lowest = @rank_at(at, wanted(before, position, at).size) else return false
  every other in 0..@strata.size {
    if @rank_at(other, wanted(before, position, other).size) is some(rank) {
      gives_way(lowest, at, rank, other)
    }
  }
}

// This says again what `Stratum.rank` works out, and mustn't call it, since it's the check on that.
spec fn Pool.rank_at(self, at: Int, slots: Int) -> Rank? {
  if @key == at { return none }
  stratum = try @strata.get(at)
  loss = try loss_of_slot(stratum.seen(), stratum.spread.deviation, try Size.of(slots))
  load = Load { records: @seen - @key_items, slots: @capacity - @key_items }
  if falls_short(stratum.seen(), slots, load) {
    return Rank { has_none_spare: true, below_least: 0, loss }
  }

  below_least = if slots > @least { 0 } else { @least + 1 - slots }
  Rank { has_none_spare: false, below_least, loss }
}
