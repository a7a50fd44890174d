// Keeps an alarm for each stratum, which rings once the pool's load reaches a level, and finds one
// that's due without a pass over them all.

import ./load { FiniteLoad, Load }

// The strata form a binary tree, in which 2i + 1 and 2i + 2 are below i. `lowest[i]` is the lowest
// level among i and all that's below it. Unlike a Ranking it doesn't note whose that is, which
// saves a climb to the root for each of many alarms that are due at once.
pub type Alarms { pub readonly levels: List<FiniteLoad?>, lowest: List<FiniteLoad?> }
  claim @lowest.size == @levels.size
  claim every at in 0..@levels.size { @lowest[at] == lowest_from(@levels, @lowest, at) }

pub fn Alarms.new() -> Alarms { Alarms { levels: [], lowest: [] } }

// Adds a stratum that has no alarm.
pub fn Alarms.push(edit self) {
  claim @levels == old @levels + [none]

  @levels.push(none)
  @lowest.push(none)
}

pub fn Alarms.set(edit self, position: Size, level: FiniteLoad?) {
  require position < @levels.size
  claim @levels.size == old @levels.size and @levels[position] == level
  claim every at in 0..@levels.size { at == position or @levels[at] == (old @levels)[at] }

  if @levels[position] == level { return }
  @levels[position] = level
  var at = position
  loop {
    invariant every other in 0..@levels.size {
      other == at or @lowest[other] == lowest_from(@levels, @lowest, other)
    }

    decreases at

    lowest = lowest_from(@levels, @lowest, at)
    if @lowest[at] == lowest { return }
    @lowest[at] = lowest
    if at == 0 { return }
    at = (at - 1) / 2
  }
}

pub fn is_due(alarm: FiniteLoad?, load: Load) -> Bool {
  alarm is some(level) and load.reaches(level)
}

// Returns a stratum whose level has been reached, and none only if there isn't one.
pub fn Alarms.due(self, load: Load) -> Size? {
  claim if result is some(at) {
    at < @levels.size and is_due(@levels[at], load)
  } else {
    every level in @levels { not is_due(level, load) }
  }

  prove every at in 0..@levels.size {
    if is_due(@levels[at], load) { is_due(@lowest[0], load) }
  } by {
    root_is_due(self, at, load)
  }

  if @lowest.is_empty() or not is_due(@lowest[0], load) { return none }
  var at: Size = 0
  while not is_due(@levels[at], load) {
    // An alarm that's due is always here or below.
    invariant at < @levels.size and is_due(@lowest[at], load)
    decreases @levels.size - at

    at = if is_due(@lowest[2 * at + 1], load) { 2 * at + 1 } else { 2 * at + 2 }
  }

  at
}

fn lowest_from(levels: [FiniteLoad?], lowest: [FiniteLoad?], at: Size) -> FiniteLoad? {
  require at < levels.size, lowest.size == levels.size

  var best = levels[at]
  if 2 * at + 1 < lowest.size { best = lower(best, lowest[2 * at + 1]) }
  if 2 * at + 2 < lowest.size { best = lower(best, lowest[2 * at + 2]) }
  best
}

fn lower(first: FiniteLoad?, second: FiniteLoad?) -> FiniteLoad? {
  claim result == first or result == second
  claim every load: Load {
    is_due(result, load) == (is_due(first, load) or is_due(second, load))
  }

  a = first else return second
  b = second else return first
  if b.reaches(a) { a } else { b }
}

proof fn root_is_due(alarms: Alarms, at: Size, load: Load) {
  require at < alarms.levels.size
  claim if is_due(alarms.lowest[at], load) { is_due(alarms.lowest[0], load) }
  decreases at

  if at > 0 { root_is_due(alarms, (at - 1) / 2, load) }
}
