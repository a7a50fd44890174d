import random
import sim
import ./outcomes { EveryOutcome }

type Step = offer | evict

// In a script, + offers the next number and - evicts a record, if there is one.
fn steps_of(script: Str) -> List<Step> {
  script.bytes.map(sign => if sign == '+' { Step.offer } else { Step.evict })
}

fn play(steps: [Step], edit dice: any Dice) -> Reservoir<Int> {
  var reservoir = Reservoir<Int>.new()
  for step in steps {
    if step == :offer {
      reservoir.offer(reservoir.seen, edit dice)
    } else if reservoir.size() > 0 {
      reservoir.evict(edit dice)
    }
  }

  reservoir
}

fn size_after(script: Str) -> Int {
  var rng = random.new(1)
  play(steps_of(script), edit rng).size()
}

// Adds up each record's chance over every outcome of the dice.
fn is_fair(script: Str) -> Bool {
  steps = steps_of(script)
  seen = steps.count(step => step == :offer)
  var dice = EveryOutcome.new(), chances = List.filled(seen, 0.0)
  loop {
    sample = play(steps, edit dice).sample(edit dice)
    if Set.of(sample).size != sample.size { return false }
    for record in sample { chances[record] += dice.likelihood }
    if not dice.advance() { break }
  }

  fair = F64(size_after(script)) / F64(seen)
  chances.all(chance => (chance - fair).abs() < 1e-12)
}

test size_after {
  "+++++"          => 5
  "++-"            => 1
  "++-+"           => 1
  "++-++"          => 2
  "++++-++++"      => 6
  "++++---+++++++" => 2
  "+-++++"         => 0
}

test "every record has the same chance, after any nine offers and evictions" {
  steps = each(0..512)
  expect is_fair(List.filled_by(9, bit => if (steps >> bit) % 2 == 0 { "+" } else { "-" }).join(""))
}

test "every record has the same chance when a reservoir shrinks and grows back" {
  expect is_fair(each("+++-++++++++", "+++++---++++++-+++", "++-+++-+++++-++", "+++-++-++-+++"))
}

// A long stream has too many outcomes to follow from its start, so the tests below reach a large
// reservoir with seeded dice, and follow every outcome of one more step.
//
// It holds `size` of `seen` records just after its last eviction, and is then offered `more`.
fn large_reservoir(size: Size, seen: Size, more: Size) -> Reservoir<Int> {
  var rng = random.new(1)
  play(steps_of("+".repeat(seen) + "-".repeat(seen - size) + "+".repeat(more)), edit rng)
}

// How many records each one stands for, by the equation at the top of reservoir.stet. Chances are
// equal if a record's weight starts at 1 on average, and no step changes its average.
fn add_weights(edit weights: [F64], reservoir: Reservoir<Int>, likelihood: F64) {
  rate = F64(reservoir.earns) / F64(reservoir.price)
  fraction = F64(reservoir.credit) / F64(reservoir.price)
  for record in reservoir.kept { weights[record] += likelihood / rate }
  if reservoir.runner_up is some(record) { weights[record] += likelihood * fraction / rate }
}

type Action = offer | evict | sample

test "no step changes a record's average weight, in a large reservoir or a long stream" {
  (size, seen) = each((2, 1000), (31, 200), (40, 230), (70, 5000))
  before = large_reservoir(size, seen, each(0, 1, 5, 71, 499))
  action = each(Action.all)

  var dice = EveryOutcome.new(), weights = List.filled(before.seen + 1, 0.0)
  loop {
    var after = copy before
    match action {
      :offer => after.offer(before.seen, edit dice)
      :evict => after.evict(edit dice)
      :sample => {
        sample = before.sample(edit dice)
        for record in sample {
          weights[record] += dice.likelihood * F64(before.seen) / F64(sample.size)
        }
      }
    }

    if action != :sample { add_weights(edit weights, after, dice.likelihood) }
    if not dice.advance() { break }
  }

  var fair = List.filled(before.seen + 1, 0.0)
  add_weights(edit fair, before, 1.0)
  if action == :offer { fair[before.seen] = 1.0 }
  expect every record in 0..fair.size { (weights[record] - fair[record]).abs() < 1e-8 }
}

// How many records a reservoir has memory for, found by filling it until it has to allocate.
fn room_in(take reservoir: Reservoir<Int>) -> Int {
  var records = take reservoir.kept
  while sim.bytes_allocated(() => records.push(0)) == 0 {}
  records.size - 1
}

test "a reservoir that gives up its slots gives up their memory too" {
  expect room_in(large_reservoir(10, 5000, 0)) < 100
}

// Each burst is a number of offers, and then of evictions.
type Bursts = List<(u8, u8)> where it.size <= 6

test "a reservoir's memory is in proportion to its size, whatever its past" (bursts: Bursts) {
  script = bursts.map(((offers, evictions)) => "+".repeat(offers) + "-".repeat(evictions)).join("")
  var rng = random.new(1)
  reservoir = play(steps_of(script), edit rng)
  size = reservoir.size()
  expect room_in(take reservoir) <= 4 * size + 8
}

test "a reservoir that keeps its size doesn't keep moving its records" {
  size = each(63, 64, 65, 500)
  var reservoir = large_reservoir(size, 1000, 0), rng = random.new(1)
  bytes = sim.bytes_allocated(
    () => for _ in 0..5000 {
      reservoir.offer(0, edit rng)
      if reservoir.size() > size { reservoir.evict(edit rng) }
    }
  )

  expect bytes <= 8 * 4 * size
}
