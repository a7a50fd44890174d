import random
import ./outcomes { EveryOutcome }

type Step = offer | evict

// In a script, + offers the next number and - evicts a record, if there is one.
fn steps_of(script: Str) -> List<Step> {
  script.bytes.map(sign => if sign == '+' { Step.offer } else { Step.evict })
}

fn play(steps: [Step], edit dice: any Dice) -> Reservoir<Int> {
  var reservoir = Reservoir<Int>.new()
  for step in steps {
    if step == :offer {
      reservoir.offer(reservoir.seen, edit dice)
    } else if reservoir.size() > 0 {
      reservoir.evict(edit dice)
    }
  }

  reservoir
}

fn size_after(script: Str) -> Int {
  var rng = random.new(1)
  play(steps_of(script), edit rng).size()
}

// Adds up each record's chance over every outcome of the dice.
fn is_fair(script: Str) -> Bool {
  steps = steps_of(script)
  seen = steps.count(step => step == :offer)
  var dice = EveryOutcome.new(), chances = List.filled(seen, 0.0)
  loop {
    sample = play(steps, edit dice).sample(edit dice)
    if Set.of(sample).size != sample.size { return false }
    for record in sample { chances[record] += dice.likelihood }
    if not dice.advance() { break }
  }

  fair = F64(size_after(script)) / F64(seen)
  chances.all(chance => (chance - fair).abs() < 1e-12)
}

test size_after {
  "+++++"          => 5
  "++-"            => 1
  "++-+"           => 1
  "++-++"          => 2
  "++++-++++"      => 6
  "++++---+++++++" => 2
  "+-++++"         => 0
}

test "every record has the same chance, after any nine offers and evictions" {
  steps = each(0..512)
  expect is_fair(List.filled_by(9, bit => if (steps >> bit) % 2 == 0 { "+" } else { "-" }).join(""))
}

test "every record has the same chance when a reservoir shrinks and grows back" {
  expect is_fair(each("+++-++++++++", "+++++---++++++-+++", "++-+++-+++++-++", "+++-++-++-+++"))
}
