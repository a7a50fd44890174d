// Keeps track of which stratum should give up the next slot.
//
// A stratum's start can't tell us what follows, and a rate that it loses never comes back. So one
// that would be left with less than half its share by size only gives up a slot as a last resort.

import ./alarms { Alarms, is_due }
import ./load { FiniteLoad, Load }
import ./neyman { Loss }
import ./ranking { Ranking, gives_way }

// Whether a stratum would have less than half its share by size if it gave up a slot, where the
// pool's load gives the slots that are shared and the records that share them.
pub spec fn falls_short(seen: Int, slots: Int, load: Load) -> Bool {
  opaque
  2 * (slots - 1) * load.records < load.slots * seen
}

// A stratum's share falls as the pool's load grows. If it has several slots but none to spare, this
// is the load at which it will have one.
pub fn wait_to_spare(seen: Size, slots: Size, load: Load) -> FiniteLoad? {
  claim (result is not none) == (slots >= 2 and falls_short(seen, slots, load))

  if slots <= 1 { return none }
  level: FiniteLoad = Load { records: seen, slots: 2 * (slots - 1) }
  if load.reaches(level) { none } else { level }
}

// A wait stays the same until it's over.
pub proof fn wait_holds(seen: Size, slots: Size, load: Load, later: Load) {
  spec wait = wait_to_spare(seen, slots, load)

  require later.records >= load.records, later.slots <= load.slots

  claim wait_to_spare(seen, slots, later) == if is_due(wait, later) { none } else { wait }
}

// A stratum that's waiting for a slot to spare is ranked after all that have one.
pub type Donors { ranking: Ranking, pub readonly waits: Alarms }
  claim @ranking.costs.size == @waits.levels.size
  claim every at, ranked in @ranking.costs {
    if ranked is some(cost) { cost.0 == (@waits.levels[at] is not none) }
  }

pub fn Donors.new() -> Donors { Donors { ranking: Ranking.new(), waits: Alarms.new() } }

// What a stratum would lose by giving up a slot.
pub fn Donors.loss(self, at: Int) -> Loss? { (try @ranking.costs.get(at)).map(cost => cost.1) }

// Adds a stratum that has no slots.
pub fn Donors.push(edit self) {
  claim @waits.levels == old @waits.levels + [none]
  claim every at in 0..@waits.levels.size { @loss(at) == (old self).loss(at) }

  @ranking.push()
  @waits.push()
}

pub fn Donors.set(edit self, position: Size, loss: Loss?, wait: FiniteLoad?) {
  require position < @waits.levels.size
  claim @waits.levels.size == old @waits.levels.size
  claim every at, level in @waits.levels {
    if at == position {
      level == wait and @loss(at) == loss
    } else {
      level == (old @waits.levels)[at] and @loss(at) == (old self).loss(at)
    }
  }

  @ranking.set(position, loss.map(lost => (wait is not none, lost)))
  @waits.set(position, wait)
}

// Ends the waits that are over, now that the pool has this load.
pub fn Donors.release(edit self, load: Load) {
  claim @waits.levels.size == old @waits.levels.size
  claim every at, level in old @waits.levels {
    @waits.levels[at] == (if is_due(level, load) { none } else { level })
      and @loss(at) == (old self).loss(at)
  }

  while @waits.due(load) is some(due) {
    invariant every at, level in old @waits.levels {
      (@waits.levels[at] == level or (is_due(level, load) and @waits.levels[at] == none))
        and @loss(at) == (old self).loss(at)
    }

    @set(due, @loss(due), none)
  }
}

// Returns none only if no stratum has several slots.
pub fn Donors.cheapest(self) -> Size? {
  claim if result is some(donor) { donor < @waits.levels.size and @loss(donor) is not none }
  claim every at, level in @waits.levels {
    if @loss(at) is some(loss) {
      result is some(donor)
        and @loss(donor) is some(least)
        and gives_way(
          (@waits.levels[donor] is not none, least),
          donor,
          (level is not none, loss),
          at,
        )
    }
  }

  @ranking.donor()?.position
}
