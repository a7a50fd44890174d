// With few times to choose from, ties are common.
type Time = Size where it <= 3
type Step = push | set(u8, Time) | clear(u8)

test "the alarms that ring are those that a search finds" (steps: List<Step>, now: Time) {
  var alarms = Alarms.new(), times = List<i128>()
  for step in List.filled(each(0, 1, 12), Step.push) + steps {
    if step is :push or times.is_empty() {
      alarms.push()
      times.push(no_alarm)
    }

    (pick, time) = match step {
      :push => continue
      :set(pick, time) => (pick, i128(time))
      :clear(pick) => (pick, no_alarm)
    }

    times[Int(pick) % times.size] = time
    alarms.set(Int(pick) % times.size, time)
  }

  while alarms.due(now) is some(at) {
    expect times[at] <= now
    times[at] = no_alarm
    alarms.set(at, no_alarm)
  }

  expect times.all(time => time > now)
}
