// Says when there's room for the least, and proves that a slot can then always be taken from a
// stratum that has more, and one to spare. Only an eviction can leave a stratum short.

part of pool

pub spec fn Pool.none_is_short(self) -> Bool {
  every stratum in @strata { stratum.size() >= min(@least, stratum.seen()) }
}

// Whether there's a slot for every key item, and the other strata can all have what they need.
pub spec fn Pool.has_room(self) -> Bool {
  fits(@strata, @key, @least, shared_load(@capacity, @seen, @key_items))
}

spec fn fits<T: Owned>(strata: [Stratum<T>], key: Size?, least: Least, load: Load) -> Bool {
  other_strata(strata.size, key) <= load.slots and all_needed(strata, least, load) <= load.slots
}

spec fn all_needed<T: Owned>(strata: [Stratum<T>], least: Least, load: Load) -> Int {
  strata.sum(stratum => if stratum.is_key { 0 } else { needed(stratum.seen(), least, load) })
}

// A stratum needs the least, or all that it has seen if that's fewer. It also needs half its share
// by size, rounded up.
spec fn needed(seen: Int, least: Int, load: Load) -> Int {
  if load.records == 0 { return min(least, seen) }
  max(min(least, seen), (load.slots * seen).ceil_div(2 * load.records))
}

// If there's room and the strata have a slot too many, one of them has more than it needs.
proof fn spare_if_room<T: Owned>(strata: [Stratum<T>], key: Size?, least: Least, load: Load) {
  require is_overfull(strata, key, load)
  claim if fits(strata, key, least, load)
      or 2 * least * other_strata(strata.size, key) <= load.slots {
    any stratum in strata { stratum.has_spare(load) and stratum.size() > least }
  }

  if 2 * least * other_strata(strata.size, key) <= load.slots {
    room_if_few_strata(strata, key, least, load)
  }

  if every stratum in strata { not stratum.has_spare(load) or stratum.size() <= least } {
    all_within_needs(strata, key, least, load)
  }
}

proof fn all_within_needs<T: Owned>(strata: [Stratum<T>], key: Size?, least: Least, load: Load) {
  require every at, stratum in strata {
    stratum.is_key == (key == at) and (not stratum.has_spare(load) or stratum.size() <= least)
  }

  require strata.sum(stratum => stratum.seen()) <= load.records + key_items_in(strata, key)

  claim strata.sum(stratum => stratum.size())
    <= all_needed(strata, least, load) + key_items_in(strata, key)

  decreases strata.size

  if strata.last() is some(last) {
    if not last.is_key { within_need(last.seen(), last.size(), least, load) }

    all_within_needs(strata[..strata.size - 1], key, least, load)
  }
}

proof fn within_need(seen: Size, slots: Size, least: Least, load: Load) {
  require slots <= seen, slots <= least or falls_short(seen, slots, load)
  require load.records > 0 or seen == 0
  claim slots <= needed(seen, least, load)
}

// There's always room if the strata's leasts come to at most half of the slots that they share.
proof fn room_if_few_strata<T: Owned>(strata: [Stratum<T>], key: Size?, least: Least, load: Load) {
  require every at, stratum in strata { stratum.is_key == (key == at) }
  require if key is some(at) { at < strata.size }
  require strata.sum(stratum => stratum.seen()) == load.records + key_items_in(strata, key)
  require 2 * least * other_strata(strata.size, key) <= load.slots

  claim fits(strata, key, least, load)

  needs_beyond_leasts(strata, key, least, load)
}

// Beyond the least each, strata need at most half their shares.
proof fn needs_beyond_leasts<T: Owned>(strata: [Stratum<T>], key: Size?, least: Least, load: Load) {
  spec beyond = all_needed(strata, least, load)
    - least * (strata.size - Int(key is some(at) and at < strata.size))

  require load.slots >= 0, every at, stratum in strata { stratum.is_key == (key == at) }

  claim if load.records == 0 { beyond <= 0 }
  claim 2 * beyond * load.records
    <= load.slots * (strata.sum(stratum => stratum.seen()) - key_items_in(strata, key))

  decreases strata.size

  if strata.size > 0 {
    needs_beyond_leasts(strata[..strata.size - 1], key, least, load)
  }
}

// Strata that have at most a slot each have no more between them than their number.
proof fn few_slots_if_one_each<T: Owned>(strata: [Stratum<T>], left_out: Size) {
  require every at, stratum in strata { at == left_out or stratum.size() <= 1 }
  claim strata.sum(stratum => stratum.size())
    <= strata.size + if left_out < strata.size { strata[left_out].size() - 1 } else { 0 }
  decreases strata.size

  if strata.size > 0 { few_slots_if_one_each(strata[..strata.size - 1], left_out) }
}
