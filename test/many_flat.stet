// Samples 100,000 strata, most of which have no spread, and checks that none is starved. If finding
// a slot to spare took a pass over the strata, this would take minutes instead of seconds.

import stratify { Plan, Sampler }

data Reading { sensor: Int, heat: Int }

const sensors = 100_000
const rounds = 20

fn is_shared_fairly(capacity: Size) -> Bool {
  var sampler =
    Sampler<Reading>.new(Plan { by: [:value("sensor")], spread_of: "heat", capacity, seed: 1 })
  for round in 0..rounds {
    for sensor in 0..sensors {
      sampler.add(Reading { sensor, heat: if sensor % 10 == 0 { round % 2 } else { 0 } })
    }
  }

  half_share = max(capacity / sensors / 2, 1)
  starved = sampler.strata().count(stratum => stratum.records.size < half_share)
  Console.print("{capacity} slots: {starved} strata have fewer than {half_share}")
  starved == 0 and sampler.sample().size == capacity
}

fn main() -> u8 {
  if [Size(120_000), 200_000, 800_000].all(capacity => is_shared_fairly(capacity)) { 0 } else { 1 }
}
