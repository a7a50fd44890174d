// Uses the package from outside, so these tests see only what its users do.

import stratify { KeyItems, Plan, Readable, Sampler }
import ./records { Generic, HalfPublic, Opaque, Private, Public, Skipping }

const plan = Plan {
  by: [:value("region"), :bands("amount", 2)],
  spread_of: "amount",
  capacity: 2,
  seed: 1,
}

test "a record with private fields can be sampled outside its own module" {
  var sampler = Sampler<Private>.new(plan)
  sampler.add(Private.example())
  expect sampler.strata().map(stratum => stratum.name) == ["region = north, 128 <= amount <= 255"]
}

// Makes each call that reads a record's fields, from a user's own generic code.
fn is_sampled<R: Owned + Copy + Readable>(record: R) -> Bool {
  var sampler = Sampler<R>.new(plan)
  sampler.add(record)
  sampler.labels_of(record) == [:value("north"), :band(1)]
    and sampler.seen_in([:value("north"), :band(1)]) == 1
    and sampler.sample().size == 1
}

test "a record can be sampled however it's declared" {
  expect is_sampled(Public.example())
  expect is_sampled(Private.example())
  expect is_sampled(Opaque.example())
  expect is_sampled(HalfPublic.example())
  expect is_sampled(Generic<List<Int>>.example([1]))
  expect is_sampled(Skipping.example())
}

type Northern = Public where it.region == "north"
type PrivateNorthern = Private where it.is_northern()

test "a refinement of a record can be sampled, even if its fields are private" {
  expect is_sampled<Northern>(Public.example()) and is_sampled<PrivateNorthern>(Private.example())
}

test "a field that its record skips can't be chosen" {
  expect Sampler<Skipping>.new(Plan { ..plan, by: [:value("password")] }) fails :no_such_field(
    "password"
  )
}

test "a private field can be cut at edges, and can pick out key items" {
  (high, name) = each(("200", "key items"), ("201", "100 <= amount"))
  key_items = KeyItems { field: "amount", high }
  var sampler = Sampler<Opaque>.new(Plan { ..plan, by: [:edges("amount", ["100"])], key_items })
  sampler.add(Opaque.example())
  expect sampler.strata().map(stratum => stratum.name) == [name]
}
