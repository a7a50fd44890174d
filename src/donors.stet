// Keeps track of which stratum should give up the next slot.
//
// A stratum's start can't tell us what follows, and a rate that it loses never comes back. So it
// has a slot to spare only if it would still have one, and half its share by size. The donor comes
// from the first of these groups that has any:
//
// 1. Those with a slot to spare, and more than the plan's least.
// 2. Those that have the most slots, of the strata with one to spare. That shares a shortfall.
// 3. Those with several slots but none to spare, whatever the least.
//
// Within a group, it's the one with the smallest loss, or in a tie the one that appeared later.

import ./alarms { Alarms, find_due, is_due }
import ./load { FiniteLoad, Load }
import ./neyman { Loss }
import ./ranking { Rank, Ranking, first_in_line, gives_way }

// Whether a stratum would have less than half its share by size if it gave up a slot, where the
// pool's load gives the slots that are shared and the records that share them.
pub spec fn falls_short(seen: Int, slots: Int, load: Load) -> Bool {
  opaque
  2 * (slots - 1) * load.records < load.slots * seen
}

// A stratum's share falls as the pool's load grows. If it has several slots but none to spare, this
// is the load at which it will have one.
pub fn wait_to_spare(seen: Size, slots: Size, load: Load) -> FiniteLoad? {
  claim (result is not none) == (slots >= 2 and falls_short(seen, slots, load))

  if slots <= 1 { return none }
  level: FiniteLoad = Load { records: seen, slots: 2 * (slots - 1) }
  if load.reaches(level) { none } else { level }
}

// A wait stays the same until it's over.
pub proof fn wait_holds(seen: Size, slots: Size, load: Load, later: Load) {
  spec wait = wait_to_spare(seen, slots, load)

  require later.records >= load.records, later.slots <= load.slots

  claim wait_to_spare(seen, slots, later) == if is_due(wait, later) { none } else { wait }
}

// What a stratum would lose by giving up a slot, and how far below the least that would leave it.
pub data Stake { loss: Loss, below_least: Int }

// The first group ties on a `below_least` of 0, and the second has the next lowest.
pub fn Stake.rank(self, has_none_spare: Bool) -> Rank {
  Rank { has_none_spare, below_least: if has_none_spare { 0 } else { @below_least }, loss: @loss }
}

// A stratum that can't give up a slot has no stake. One that's waiting has none to spare.
pub type Donors { pub readonly stakes: List<Stake?>, pub readonly waits: Alarms, ranking: Ranking }
  claim @waits.items.size == @stakes.size and @ranking.items.size == @stakes.size
  claim every at, stake in @stakes {
    @ranking.items[at] == stake.map(held => held.rank(@waits.items[at] is not none))
  }

pub fn Donors.new() -> Donors {
  Donors { stakes: [], waits: Alarms.new(), ranking: Ranking.new() }
}

// Adds a stratum that has no slots.
pub fn Donors.push(edit self) {
  claim @stakes == old @stakes + [none] and @waits.items == old @waits.items + [none]

  @stakes.push(none)
  @waits.push()
  @ranking.push()
}

pub fn Donors.set(edit self, position: Size, stake: Stake?, wait: FiniteLoad?) {
  require position < @stakes.size
  claim @stakes.size == old @stakes.size
  claim every at, level in @waits.items {
    if at == position {
      level == wait and @stakes[at] == stake
    } else {
      level == (old @waits.items)[at] and @stakes[at] == (old @stakes)[at]
    }
  }

  @stakes[position] = stake
  @waits.set(position, wait)
  @ranking.set(position, stake.map(held => held.rank(wait is not none)))
}

// Ends the waits that are over, now that the pool has this load.
pub fn Donors.release(edit self, load: Load) {
  claim @stakes.size == old @stakes.size
  claim every at, level in old @waits.items {
    @waits.items[at] == (if is_due(level, load) { none } else { level })
      and @stakes[at] == (old @stakes)[at]
  }

  while find_due(@waits, load) is some(due) {
    invariant every at, level in old @waits.items {
      (@waits.items[at] == level or (is_due(level, load) and @waits.items[at] == none))
        and @stakes[at] == (old @stakes)[at]
    }

    @set(due, @stakes[due], none)
  }
}

// Returns none only if no stratum has several slots.
pub fn Donors.first(self) -> Size? {
  claim if result is some(donor) { donor < @stakes.size and @stakes[donor] is not none }
  claim every at, level in @waits.items {
    if @stakes[at] is some(stake) {
      result is some(donor)
        and @stakes[donor] is some(lowest)
        and gives_way(
          lowest.rank(@waits.items[donor] is not none),
          donor,
          stake.rank(level is not none),
          at,
        )
    }
  }

  first_in_line(@ranking)?.position
}
