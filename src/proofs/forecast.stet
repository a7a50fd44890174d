// The reasons behind fairness.stet: a formula for a record's average weight at each point in a run,
// and why no roll of the dice changes it on average.

part of reservoir

// The record's average weight in the final sample, once the first change has had `rolls`.
spec fn Run.forecast(self, rolls: [Int]) -> Fraction {
  opaque

  @weight(rolls).plus(whole(@later_offers()))
}

spec fn Run.weight(self, rolls: [Int]) -> Fraction {
  match @changes.first() {
    some(:offer(new)) => @reservoir.weight_in_offer(new, rolls, @record)
    else => @reservoir.weight_in_draw(rolls, @record)
  }
}

spec fn Run.later_offers(self) -> Int {
  if @changes.is_empty() { 0 } else { @changes[1..].count_of(:offer(@record)) }
}

// The left side of the equation in reservoir.stet, divided by the rate.
spec fn Reservoir.weight(self, record: T) -> Fraction {
  Fraction { top: @kept.count_of(record) * @price + @runners_up(record) * @credit, bottom: @earns }
}

spec fn Reservoir.runners_up(self, record: T) -> Int { @copies_of(record) - @kept.count_of(record) }

// An offer has one roll at most, which chooses between the new record and the runner-up.
spec fn Reservoir.weight_in_offer(self, new: T, rolls: [Int], record: T) -> Fraction {
  (newcomers, earlier) = (Int(identical(new, record)), @runners_up(record))
  if rolls.is_empty() {
    return Fraction { top: @weight(record).top + newcomers * @earns, bottom: @earns }
  }

  (chosen, other) = if rolls[0] == 1 { (newcomers, earlier) } else { (earlier, newcomers) }
  credit = @credit + @earns
  gain = if credit < @price { chosen * credit } else { other * @price + chosen * (credit - @price) }
  Fraction { top: @kept.count_of(record) * @price + gain, bottom: @earns }
}

// A sample or an eviction first settles whether the runner-up gets a place, and then which. An
// eviction has one more roll, for the record to drop.
spec fn Reservoir.weight_in_draw(self, rolls: [Int], record: T) -> Fraction {
  if rolls.is_empty() { return @weight(record) }
  (size, settling) = (Int(@kept.size), @rolls_to_settle(rolls))
  if rolls.size < settling {
    top = (size - 1) * @kept.count_of(record) + size * @runners_up(record)
    return Fraction { top: top * @seen, bottom: size * size }
  }

  settled = @settled(rolls)
  if rolls.size == settling {
    return Fraction { top: settled.count_of(record) * @seen, bottom: size }
  }

  dropped = Int(settled.get(rolls[settling]) is some(victim) and identical(victim, record))
  Fraction { top: (settled.count_of(record) - dropped) * @seen, bottom: size - 1 }
}

spec fn Reservoir.rolls_to_settle(self, rolls: [Int]) -> Int {
  if @credit == 0 { 0 } else if rolls.size >= 1 and rolls[0] == 1 { 2 } else { 1 }
}

spec fn Reservoir.settled(self, rolls: [Int]) -> [T] {
  if rolls.size >= 2
      and rolls[0] == 1
      and 0 <= rolls[1] < @kept.size
      and @runner_up is some(record) {
    @kept.with_item_at(rolls[1], record)
  } else {
    @kept
  }
}

// Whether a run can reach this point.
spec fn Run.can_roll(self, rolls: [Int]) -> Bool {
  (size, has_coin, has_change) = (@reservoir.size(), @reservoir.credit > 0, not @changes.is_empty())
  if @reservoir.earns == 0 or (size == 0 and @reservoir.seen > 0) { return false }
  if rolls.is_empty() { return true }
  if has_coin and not (0 <= rolls[0] <= 1) { return false }
  if @changes.first() is some(:offer(_)) {
    return has_coin and rolls.size == 1 and @reservoir.earns < @reservoir.price
  }

  if has_change and size < 2 { return false }
  rolls.size <= @reservoir.rolls_to_settle(rolls) + Int(has_change)
    and every at in Int(has_coin)..rolls.size { 0 <= rolls[at] < size }
}

// The average of the forecasts after winning and losing a chance.
spec fn Run.mixed(self, rolls: [Int], wins: Int, total: Int) -> Fraction {
  mix(@forecast(rolls + [1]), @forecast(rolls + [0]), wins, total)
}

// The sum of the forecasts after the first `count` answers to a pick, which have the same bottom.
spec fn Run.summed(self, rolls: [Int], count: Int) -> Fraction {
  Fraction { top: @sum_of_tops(rolls, count), bottom: @forecast(rolls + [0]).bottom }
}

spec fn Run.sum_of_tops(self, rolls: [Int], count: Int) -> Int {
  if count <= 0 {
    0
  } else {
    @sum_of_tops(rolls, count - 1) + @forecast(rolls + [count - 1]).top
  }
}

// Whether what comes after this point in a run has the same forecast, on average.
spec fn Run.keeps_forecast(self, rolls: [Int], next: Attempt) -> Bool {
  now = @forecast(rolls)
  match next {
    :sampled(sample) => @weight_in(sample).equals(now)
    :changed(reservoir) => {
      if @changes.is_empty() { return false }
      rest = Run { reservoir, changes: @changes[1..], record: @record }
      rest.can_roll([]) and rest.forecast([]).equals(now)
    }
    :needs(:chance(wins, total)) => total > 0
      and @can_roll(rolls + [1])
      and @can_roll(rolls + [0])
      and @mixed(rolls, wins, total).equals(now)
    :needs(:pick(count)) => count >= 1
      and @summed(rolls, count).times(1, count).equals(now)
      and every roll in 0..count {
        @can_roll(rolls + [roll])
          and @forecast(rolls + [roll]).bottom == @forecast(rolls + [0]).bottom
      }
  }
}

// What the real code does next, which `attempt` is proved to agree with.
spec fn is_next_in_offer(reservoir: Reservoir<Int>, new: Int, rolls: [Int], next: Attempt) -> Bool {
  (earns, price, credit) = (reservoir.earns, reservoir.price, reservoir.credit)
  if rolls.is_empty() and credit > 0 and earns < price {
    :needs(:chance(wins, total)) = next else return false
    return if credit + earns < price {
      wins == earns and total == credit + earns
    } else {
      wins == price - earns and total == 2 * price - credit - earns
    }
  }

  :changed(after) = next else return false
  after.earns == earns and after.size() >= 1 and every record: Int {
    after.weight(record).top == reservoir.weight_in_offer(new, rolls, record).top
  }
}

spec fn is_next_in_sample(reservoir: Reservoir<Int>, rolls: [Int], next: Attempt) -> Bool {
  if rolls.size < reservoir.rolls_to_settle(rolls) {
    return is_next_in_settling(reservoir, rolls, next)
  }

  next is :sampled(sample) and sample == reservoir.settled(rolls)
}

spec fn is_next_in_eviction(reservoir: Reservoir<Int>, rolls: [Int], next: Attempt) -> Bool {
  if reservoir.size() < 2 {
    return next is :changed(after) and identical(after, reservoir)
  }

  settling = reservoir.rolls_to_settle(rolls)
  if rolls.size < settling { return is_next_in_settling(reservoir, rolls, next) }
  if rolls.size == settling {
    return next is :needs(:pick(count)) and count == reservoir.size()
  }

  :changed(after) = next else return false
  0 <= rolls[settling] < reservoir.size()
    and after.kept == reservoir.settled(rolls).swap_removed(rolls[settling])
    and after.earns == after.size()
    and after.price == reservoir.seen
    and after.credit == 0
}

spec fn is_next_in_settling(reservoir: Reservoir<Int>, rolls: [Int], next: Attempt) -> Bool {
  if not rolls.is_empty() {
    return next is :needs(:pick(count)) and count == reservoir.size()
  }

  next is :needs(:chance(wins, total))
    and wins == reservoir.size() * reservoir.credit
    and total == reservoir.seen * reservoir.earns
}

proof fn step_is_fair(run: Run, rolls: [Int], next: Attempt) {
  require run.can_roll(rolls)
  require match run.changes.first() {
    none => is_next_in_sample(run.reservoir, rolls, next)
    some(:offer(new)) => is_next_in_offer(run.reservoir, new, rolls, next)
    some(:evict) => is_next_in_eviction(run.reservoir, rolls, next)
  }

  claim run.keeps_forecast(rolls, next)

  now = run.weight(rolls)
  prove run.forecast(rolls) == now.plus(whole(run.later_offers()))
  if next is :sampled(sample) {
    prove run.weight_in(sample).equals(now)
    return
  }

  if next is :changed(reservoir) {
    forecast_between_changes(Run { reservoir, changes: run.changes[1..], record: run.record })
    prove reservoir.weight(run.record) == now
    return
  }

  if next is :needs(:chance(wins, total)) {
    if run.changes.first() is some(:offer(new)) {
      offering_is_fair(run.reservoir, new, run.record, wins, total)
    } else {
      settling_is_fair(run.reservoir, run.record)
      prove wins == run.reservoir.size() * run.reservoir.credit
        and total == run.reservoir.seen * run.reservoir.earns
    }

    fraction.mix_shifts(run.weight([1]), run.weight([0]), wins, total, now, run.later_offers())
    return
  }

  picks_are_fair(run, rolls)
}

// Between two changes, the forecast is the record's weight now, plus 1 for each offer of it to
// come.
proof fn forecast_between_changes(run: Run) {
  claim run.forecast([])
    == run.reservoir.weight(run.record).plus(whole(run.changes.count_of(:offer(run.record))))
}

// An offer's odds leave the runner-up its weight, and give the new record a weight of 1.
proof fn offering_is_fair(
  reservoir: Reservoir<Int>,
  new: Int,
  record: Int,
  wins: i128,
  total: i128,
) {
  require is_next_in_offer(reservoir, new, [], :needs(:chance(wins, total))), reservoir.earns > 0
  claim mix(
    reservoir.weight_in_offer(new, [1], record),
    reservoir.weight_in_offer(new, [0], record),
    wins,
    total,
  ).equals(reservoir.weight_in_offer(new, [], record))
}

// The runner-up takes a place just often enough, because `size * price + credit == seen * earns`.
proof fn settling_is_fair(reservoir: Reservoir<Int>, record: Int) {
  require reservoir.size() >= 1, reservoir.credit > 0
  claim mix(
    reservoir.weight_in_draw([1], record),
    reservoir.weight_in_draw([0], record),
    reservoir.size() * reservoir.credit,
    reservoir.seen * reservoir.earns,
  ).equals(reservoir.weight(record))

  (size, seen, kept) = (Int(reservoir.size()), reservoir.seen, reservoir.kept.count_of(record))
  (won, lost) = (reservoir.weight_in_draw([1], record), reservoir.weight_in_draw([0], record))
  (wins, total, now) = (size * reservoir.credit, seen * reservoir.earns, reservoir.weight(record))

  // This is the claim, with its denominators cleared.
  prove won.top * wins + lost.top * size * (total - wins) == now.top * size * size * seen by {
    // It's the reservoir's own equation, multiplied through.
    multiply_both_sides(size * reservoir.price + reservoir.credit, total, kept * size * seen)
  }

  widened = Fraction { top: lost.top * size, bottom: size * size }
  fraction.mix_equals(won.top, widened.top, size * size, wins, total, now)
  fraction.mixes_agree(won, lost, won, widened, wins, total)
}

// A pick drops one kept record, either to make room for the runner-up or to evict it.
proof fn picks_are_fair(run: Run, rolls: [Int]) {
  require run.can_roll(rolls), run.changes.first() is not some(:offer(_))
  require run.reservoir.size() >= 1 + Int(not run.changes.is_empty())
  require Int(run.reservoir.credit > 0) <= rolls.size
  require rolls.size < run.reservoir.rolls_to_settle(rolls) + Int(not run.changes.is_empty())
  claim run.keeps_forecast(rolls, :needs(:pick(run.reservoir.size())))

  (reservoir, record, later) = (run.reservoir, run.record, run.later_offers())
  (size, seen, records) = (reservoir.size(), reservoir.seen, reservoir.settled(rolls))
  is_settling = rolls.size < reservoir.rolls_to_settle(rolls)
  copies = records.count_of(record) + if is_settling { reservoir.runners_up(record) } else { 0 }
  bottom = if is_settling { size } else { size - 1 }

  prove every roll in 0..size {
    run.forecast(rolls + [roll])
      == Fraction { top: (copies - Int(records[roll] == record)) * seen + later * bottom, bottom }
  }

  picks_add_up(run, rolls, records, copies, later * bottom, size)

  top = (size * copies - records.count_of(record)) * seen
  now = run.weight(rolls)
  prove run.sum_of_tops(rolls, size) == top + size * later * bottom
  prove run.forecast(rolls) == now.plus(whole(later))
  if is_settling {
    // While settling, the record's weight is already in this form.
    prove now == Fraction { top, bottom: size * size }
  } else {
    dropping_is_fair(size, seen, copies)
    if rolls.is_empty() {
      // With no runner-up, the record's weight is just that of its kept copies.
      prove Fraction { top: copies * seen, bottom: size }.equals(now)
      fraction.equals_carries(
        Fraction { top, bottom }.times(1, size),
        Fraction { top: copies * seen, bottom: size },
        now,
      )
    }
  }

  // Either way, the picks average out at the record's weight now.
  prove Fraction { top, bottom }.times(1, size).equals(now)
  fraction.mean_shifts(top, bottom, size, now, later)
}

// What a record loses by the chance of being evicted, it gains in weight if it stays.
proof fn dropping_is_fair(size: Int, seen: Int, copies: Int) {
  require size >= 2
  claim Fraction { top: (size * copies - copies) * seen, bottom: size - 1 }.times(1, size)
    .equals(Fraction { top: copies * seen, bottom: size })
}

// Each copy of the record is dropped by exactly one answer.
proof fn picks_add_up(run: Run, rolls: [Int], records: [Int], copies: Int, extra: Int, count: Int) {
  require 0 <= count <= records.size
  require every roll in 0..count {
    run.forecast(rolls + [roll]).top
      == (copies - Int(records[roll] == run.record)) * run.reservoir.seen + extra
  }

  claim run.sum_of_tops(rolls, count)
    == (count * copies - records[..count].count_of(run.record)) * run.reservoir.seen + count * extra
  decreases count

  if count > 0 { picks_add_up(run, rolls, records, copies, extra, count - 1) }
}
