// Keeps an alarm for each stratum, and finds one that's due without a pass over them all.

pub const no_alarm = i128.max_value()

// The strata form a binary tree, in which 2i + 1 and 2i + 2 are below i. `soonest[i]` is the
// earliest time among i and all that's below it. Unlike a Ranking it doesn't note whose that is,
// which saves a climb to the root for each of many alarms that are due at once.
pub type Alarms { pub readonly times: List<i128>, soonest: List<i128> }
  claim @soonest.size == @times.size
  claim every at in 0..@times.size { @soonest[at] == soonest_from(@times, @soonest, at) }

pub fn Alarms.new() -> Alarms { Alarms { times: [], soonest: [] } }

// Adds a stratum that has no alarm.
pub fn Alarms.push(edit self) {
  claim @times == old @times + [no_alarm]

  @times.push(no_alarm)
  @soonest.push(no_alarm)
}

pub fn Alarms.set(edit self, position: Size, time: i128) {
  require position < @times.size
  claim @times.size == old @times.size and @times[position] == time
  claim every at in 0..@times.size { at == position or @times[at] == (old @times)[at] }

  if @times[position] == time { return }
  @times[position] = time
  var at = position
  loop {
    invariant every other in 0..@times.size {
      other == at or @soonest[other] == soonest_from(@times, @soonest, other)
    }

    decreases at

    soonest = soonest_from(@times, @soonest, at)
    if @soonest[at] == soonest { return }
    @soonest[at] = soonest
    if at == 0 { return }
    at = (at - 1) / 2
  }
}

// Returns a stratum whose time has come, and none only if there isn't one.
pub fn Alarms.due(self, now: Size) -> Size? {
  claim if result is some(at) {
    at < @times.size and @times[at] <= now
  } else {
    every time in @times { time > now }
  }

  prove every at in 0..@times.size { @soonest[0] <= @times[at] } by { root_is_soonest(self, at) }
  if @soonest.is_empty() or @soonest[0] > now { return none }
  var at: Size = 0
  while @times[at] > now {
    // An alarm that's due is always here or below.
    invariant at < @times.size and @soonest[at] <= now
    decreases @times.size - at

    at = if @soonest[2 * at + 1] <= now { 2 * at + 1 } else { 2 * at + 2 }
  }

  at
}

fn soonest_from(times: [i128], soonest: [i128], at: Size) -> i128 {
  require at < times.size, soonest.size == times.size

  var best = times[at]
  if 2 * at + 1 < soonest.size { best = min(best, soonest[2 * at + 1]) }
  if 2 * at + 2 < soonest.size { best = min(best, soonest[2 * at + 2]) }
  best
}

proof fn root_is_soonest(alarms: Alarms, at: Size) {
  require at < alarms.times.size
  claim alarms.soonest[0] <= alarms.soonest[at]
  decreases at

  if at > 0 { root_is_soonest(alarms, (at - 1) / 2) }
}
