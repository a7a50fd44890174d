// Samples 100,000 strata with a least of 5, with room for it and without. If finding a stratum that
// has more than the least took a pass over them, this would take minutes instead of seconds.

import stratify { Plan, Sampler }

data Reading { sensor: Int, heat: Int }

const sensors = 100_000
const rounds = 10
const least = 5

// Sensor 0 has the first half of the stream to itself, and few of the others vary.
fn is_short_by(capacity: Size, expected: Int) -> Bool {
  plan = Plan { by: [:value("sensor")], spread_of: "heat", capacity, seed: 1, least }
  var sampler = Sampler<Reading>.new(plan)
  for at in 0..sensors * rounds { sampler.add(Reading { sensor: 0, heat: at }) }
  for round in 0..rounds {
    for sensor in 1..sensors {
      sampler.add(Reading { sensor, heat: if sensor % 10 == 0 { round % 2 } else { 0 } })
    }
  }

  strata = sampler.strata()
  short = strata.sum(stratum => stratum.short)
  Console.print(
    "{capacity} slots: the first stratum has {strata[0].slots}, and the others are {short} short"
  )
  half_share = capacity * strata[0].seen / (2 * sampler.seen())
  short == expected and strata[0].slots >= half_share and sampler.sample().size == capacity
}

fn main() -> u8 {
  // In the second, half of the first stratum's share is 125,001. In the third it's 41,667 after the
  // eighth round, which is the last in which another is due a slot.
  is_right = is_short_by(1_000_000, 0)
    and is_short_by(500_000, 125_001 - least)
    and is_short_by(150_000, (sensors - 1) * least - (150_000 - 41_667))
  if is_right { 0 } else { 1 }
}
