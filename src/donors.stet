// Keeps track of which stratum should give up the next slot.
//
// A stratum's start can't tell us what follows, and a rate that it loses never comes back. So one
// that would be left with less than half its share by size only gives up a slot as a last resort.

import ./alarms { Alarms, no_alarm }
import ./neyman { Loss }
import ./ranking { Ranking, gives_way }

// Whether a stratum would have less than half its share by size if it gave up a slot.
pub spec fn falls_short(seen: Int, slots: Int, capacity: Int, all_seen: Int) -> Bool {
  opaque
  2 * (slots - 1) * all_seen < capacity * seen
}

// A stratum's share falls as the others get records. If it has several slots but none to spare,
// this is how long the stream has to be before it does. Otherwise it's `no_alarm`.
pub fn wait_to_spare(seen: Size, slots: Size, capacity: Int, all_seen: Size) -> i128 {
  claim (result != no_alarm) == (slots >= 2 and falls_short(seen, slots, capacity, all_seen))

  if slots <= 1 { return no_alarm }
  (needed, per_record) = (i128(capacity) * seen, i128(2 * (slots - 1)))
  if per_record * all_seen >= needed { no_alarm } else { (needed - 1) / per_record + 1 }
}

// A wait stays the same until it's over.
pub proof fn wait_holds(seen: Size, slots: Size, capacity: Int, all_seen: Size, later: Size) {
  spec wait = wait_to_spare(seen, slots, capacity, all_seen)

  require all_seen <= later

  claim wait_to_spare(seen, slots, capacity, later) == if wait <= later { no_alarm } else { wait }
}

// A stratum that's waiting for a slot to spare is ranked after all that have one.
pub type Donors { ranking: Ranking, pub readonly waits: Alarms }
  claim @ranking.costs.size == @waits.times.size
  claim every at, ranked in @ranking.costs {
    if ranked is some(cost) { cost.0 == (@waits.times[at] != no_alarm) }
  }

pub fn Donors.new() -> Donors { Donors { ranking: Ranking.new(), waits: Alarms.new() } }

// What a stratum would lose by giving up a slot.
pub fn Donors.loss(self, at: Int) -> Loss? { (try @ranking.costs.get(at)).map(cost => cost.1) }

// Adds a stratum that has no slots.
pub fn Donors.push(edit self) {
  claim @waits.times == old @waits.times + [no_alarm]
  claim every at in 0..@waits.times.size { @loss(at) == (old self).loss(at) }

  @ranking.push()
  @waits.push()
}

pub fn Donors.set(edit self, position: Size, loss: Loss?, wait: i128) {
  require position < @waits.times.size
  claim @waits.times.size == old @waits.times.size
  claim every at, time in @waits.times {
    if at == position {
      time == wait and @loss(at) == loss
    } else {
      time == (old @waits.times)[at] and @loss(at) == (old self).loss(at)
    }
  }

  @ranking.set(position, loss.map(lost => (wait != no_alarm, lost)))
  @waits.set(position, wait)
}

// Ends the waits that are over, now that the stream has this many records.
pub fn Donors.release(edit self, all_seen: Size) {
  claim @waits.times.size == old @waits.times.size
  claim every at, time in old @waits.times {
    @waits.times[at] == (if time <= all_seen { no_alarm } else { time })
      and @loss(at) == (old self).loss(at)
  }

  while @waits.due(all_seen) is some(due) {
    invariant every at, time in old @waits.times {
      (@waits.times[at] == time or (time <= all_seen and @waits.times[at] == no_alarm))
        and @loss(at) == (old self).loss(at)
    }

    @set(due, @loss(due), no_alarm)
  }
}

// Returns none only if no stratum has several slots.
pub fn Donors.cheapest(self) -> Size? {
  claim if result is some(donor) { donor < @waits.times.size and @loss(donor) is not none }
  claim every at, time in @waits.times {
    if @loss(at) is some(loss) {
      result is some(donor)
        and @loss(donor) is some(least)
        and gives_way((@waits.times[donor] != no_alarm, least), donor, (time != no_alarm, loss), at)
    }
  }

  @ranking.donor()?.position
}
