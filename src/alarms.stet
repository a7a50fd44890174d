// Keeps an alarm for each stratum, which rings once the pool's load reaches a level, and finds one
// that's due without a pass over them all.

import ./load { FiniteLoad, Load }
import ./min_tree { MinTree }

// Each stratum's level, if it has an alarm. Unlike a Donor, a level doesn't say whose it is, which
// saves a climb to the root for each of many alarms that are due at once.
pub type Alarms = MinTree<FiniteLoad>

pub fn is_due(alarm: FiniteLoad?, load: Load) -> Bool {
  alarm is some(level) and load.reaches(level)
}

// Returns a stratum whose level has been reached, and none only if there isn't one.
pub fn find_due(alarms: Alarms, load: Load) -> Size? {
  claim if result is some(at) {
    at < alarms.items.size and is_due(alarms.items[at], load)
  } else {
    every level in alarms.items { not is_due(level, load) }
  }

  prove every at in 0..alarms.items.size {
    if is_due(alarms.items[at], load) { is_due(alarms.lowest[0], load) }
  } by {
    min_tree.root_is_lowest(alarms, at)
  }

  if alarms.lowest.is_empty() or not is_due(alarms.lowest[0], load) { return none }
  var at: Size = 0
  while not is_due(alarms.items[at], load) {
    // An alarm that's due is always here or below.
    invariant at < alarms.items.size and is_due(alarms.lowest[at], load)
    decreases alarms.items.size - at

    at = if is_due(alarms.lowest[2 * at + 1], load) { 2 * at + 1 } else { 2 * at + 2 }
  }

  at
}
