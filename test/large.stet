// Samples a long stream with many strata, which keep appearing until its end.

import random
import stratify { Plan, Sampler }

type Celsius = F64 where -50.0 <= it <= 50.0

data Reading { sensor: Int, heat: Celsius }

const readings = 2_000_000
const sensors = 20_000
const capacity = 200_000

fn main() -> u8 {
  by: List<stratify.By> = [:value("sensor"), :bands("heat", 4)]
  var sampler = Sampler<Reading>.new(Plan { by, spread_of: "heat", capacity, seed: 1 })
  var rng = random.new(2), total = 0.0
  for at in 0..readings {
    heat = -20.0 + 70.0 * rng.float()
    total += heat
    sampler.add(Reading { sensor: rng.below(1 + at * sensors / readings), heat })
  }

  sample = sampler.sample()
  count = sample.sum(entry => entry.weight)
  error = sample.sum(entry => entry.weight * entry.record.heat) / total - 1.0
  Console.print("{sample.size} records stand for {count}, and their total is off by {error}")
  is_right =
    sample.size == capacity and (count - F64(readings)).abs() < 0.01 and error.abs() < 0.005
  if is_right { 0 } else { 1 }
}
