// Uses the package from outside, so these tests see only what its users do.

import stratify { Plan, Sampler }
import ./records { Private }

test "a record with private fields can be sampled outside its own module" {
  plan = Plan { by: [:value("region")], spread_of: "amount", capacity: 2, seed: 1 }
  var sampler = Sampler<Private>.new(plan)
  sampler.add(Private.new("north", 200))
  expect sampler.strata().map(stratum => stratum.name) == ["region = north"]
}
