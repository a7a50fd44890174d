// With few loads to choose from, ties are common.
type Few = Size where it <= 4
type Step = push | set(u8, Few, Few) | clear(u8)

test "the alarms that ring are those that a search finds" (steps: List<Step>, now: (Few, Few)) {
  var alarms = Alarms.new(), levels = List<FiniteLoad?>()
  for step in List.filled(each(0, 1, 12), Step.push) + steps {
    if step is :push or levels.is_empty() {
      alarms.push()
      levels.push(none)
    }

    (pick, level): (u8, FiniteLoad?) = match step {
      :push => continue
      :set(pick, records, slots) => (pick, Load { records, slots: slots + 1 })
      :clear(pick) => (pick, none)
    }

    levels[Int(pick) % levels.size] = level
    alarms.set(Int(pick) % levels.size, level)
  }

  load = Load { records: now.0, slots: now.1 - 1 }
  while find_due(alarms, load) is some(at) {
    expect levels[at] is some(level) and has_reached(load, level)
    levels[at] = none
    alarms.set(at, none)
  }

  expect not levels.any(alarm => alarm is some(level) and has_reached(load, level))
}

fn has_reached(load: Load, level: Load) -> Bool {
  load.slots <= 0 or F64(load.records) / F64(load.slots) >= F64(level.records) / F64(level.slots)
}
