// Keeps track of which stratum should give up the next slot.
//
// A stratum's start can't tell us what follows, and a rate that it loses never comes back. So one
// that would be left with less than half its share by size, or less than the plan's least, only
// gives up a slot as a last resort.

import ./alarms { Alarms, is_due }
import ./load { FiniteLoad, Load }
import ./neyman { Loss }
import ./ranking { Cost, Ranking, gives_way }

// Whether a stratum would have less than half its share by size if it gave up a slot, where the
// pool's load gives the slots that are shared and the records that share them.
pub spec fn falls_short(seen: Int, slots: Int, load: Load) -> Bool {
  opaque
  2 * (slots - 1) * load.records < load.slots * seen
}

// A stratum's share falls as the pool's load grows. If it has several slots but none to spare, this
// is the load at which it will have one.
pub fn wait_to_spare(seen: Size, slots: Size, load: Load) -> FiniteLoad? {
  claim (result is not none) == (slots >= 2 and falls_short(seen, slots, load))

  if slots <= 1 { return none }
  level: FiniteLoad = Load { records: seen, slots: 2 * (slots - 1) }
  if load.reaches(level) { none } else { level }
}

// A wait stays the same until it's over.
pub proof fn wait_holds(seen: Size, slots: Size, load: Load, later: Load) {
  spec wait = wait_to_spare(seen, slots, load)

  require later.records >= load.records, later.slots <= load.slots

  claim wait_to_spare(seen, slots, later) == if is_due(wait, later) { none } else { wait }
}

// What a stratum would lose by giving up a slot, and whether it would still have the least.
pub data Stake { loss: Loss, is_above_least: Bool }

// The strata that have more than the least are ranked apart from the rest, since which of the two
// goes first changes as strata appear. In each ranking, a stratum that's waiting for a slot to
// spare comes after all that have one.
pub type Donors { above_least: Ranking, rest: Ranking, pub readonly waits: Alarms }
  claim @above_least.costs.size == @waits.levels.size and @rest.costs.size == @waits.levels.size
  claim every at, level in @waits.levels {
    (@above_least.costs[at] is none or @rest.costs[at] is none)
      and if (@above_least.costs[at] else @rest.costs[at]) is some(cost) {
        cost.0 == (level is not none)
      }
  }

pub fn Donors.new() -> Donors {
  Donors { above_least: Ranking.new(), rest: Ranking.new(), waits: Alarms.new() }
}

pub fn Donors.stake(self, at: Int) -> Stake? {
  if (try @above_least.costs.get(at)) is some(cost) {
    return Stake { loss: cost.1, is_above_least: true }
  }

  @rest.costs[at].map(cost => Stake { loss: cost.1, is_above_least: false })
}

// Adds a stratum that has no slots.
pub fn Donors.push(edit self) {
  claim @waits.levels == old @waits.levels + [none]
  claim every at in 0..@waits.levels.size { @stake(at) == (old self).stake(at) }

  @above_least.push()
  @rest.push()
  @waits.push()
}

pub fn Donors.set(edit self, position: Size, stake: Stake?, wait: FiniteLoad?) {
  require position < @waits.levels.size
  claim @waits.levels.size == old @waits.levels.size
  claim every at, level in @waits.levels {
    if at == position {
      level == wait and @stake(at) == stake
    } else {
      level == (old @waits.levels)[at] and @stake(at) == (old self).stake(at)
    }
  }

  cost = stake.map(held => (wait is not none, held.loss))
  is_above_least = stake is some(held) and held.is_above_least
  @above_least.set(position, if is_above_least { cost } else { none })
  @rest.set(position, if is_above_least { none } else { cost })
  @waits.set(position, wait)
}

// Ends the waits that are over, now that the pool has this load.
pub fn Donors.release(edit self, load: Load) {
  claim @waits.levels.size == old @waits.levels.size
  claim every at, level in old @waits.levels {
    @waits.levels[at] == (if is_due(level, load) { none } else { level })
      and @stake(at) == (old self).stake(at)
  }

  while @waits.due(load) is some(due) {
    invariant every at, level in old @waits.levels {
      (@waits.levels[at] == level or (is_due(level, load) and @waits.levels[at] == none))
        and @stake(at) == (old self).stake(at)
    }

    @set(due, @stake(due), none)
  }
}

// The lowest rank gives up a slot first. Half a share comes before the least while it's promised,
// and after it from then on.
pub type Rank = (Bool, Bool, Cost)

pub spec fn Stake.rank(self, has_none_spare: Bool, promises_half: Bool) -> Rank {
  (promises_half and has_none_spare, not @is_above_least, (has_none_spare, @loss))
}

// Returns none only if no stratum has several slots. `promises_half` says whether the strata are
// few enough that each must keep half its share by size.
pub fn Donors.cheapest(self, promises_half: Bool) -> Size? {
  claim if result is some(donor) { donor < @waits.levels.size and @stake(donor) is not none }
  claim every at, level in @waits.levels {
    if @stake(at) is some(stake) {
      result is some(donor)
        and @stake(donor) is some(lowest)
        and gives_way(
          lowest.rank(@waits.levels[donor] is not none, promises_half),
          donor,
          stake.rank(level is not none, promises_half),
          at,
        )
    }
  }

  above = @above_least.donor() else return @rest.donor()?.position
  if promises_half
      and not above.has_spare()
      and @rest.donor() is some(other)
      and other.has_spare() {
    return other.position
  }

  above.position
}
