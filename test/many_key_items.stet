// Samples 100,000 strata, cut at listed edges, and as many key items. Each key item changes every
// stratum's share by size, so if that took a pass over the strata, this would take minutes instead
// of seconds.

import stratify { KeyItems, Plan, Sampler, TooManyKeyItems }

data Invoice { vendor: Int, amount: Int }

const vendors = 100_000
const rounds = 20
const limit = 1_000_000

// Every 20th record is followed by a key item. Most vendors' amounts are flat.
fn sampler_of(capacity: Size) -> Sampler<Invoice> {
  var sampler = Sampler<Invoice>.new(Plan {
    by: [:edges("vendor", List.filled_by(vendors - 1, at => "{at + 1}"))],
    spread_of: "amount",
    capacity,
    seed: 1,
    key_items: KeyItems { field: "amount", high: "{limit}" },
  })

  for at in 0..vendors * rounds {
    vendor = at % vendors
    sampler.add(Invoice { vendor, amount: if vendor % 10 == 0 { at / vendors % 2 } else { 0 } })
    if at % rounds == 0 { sampler.add(Invoice { vendor, amount: limit + at }) }
  }

  sampler
}

fn has_every_key_item(capacity: Size) -> Bool {
  sampler = sampler_of(capacity)
  sample = sampler.sample()
  taken = sample.filter(entry => entry.record.amount >= limit and entry.weight == 1.0)
  distinct = Set.of(taken.map(entry => entry.record.amount)).size
  half_share = max((capacity - vendors) / vendors / 2, 1)
  starved = sampler.strata().count(stratum => stratum.records.size < half_share)
  Console.print(
    "{capacity} slots: {distinct} key items, and {starved} strata with under {half_share}"
  )
  distinct == vendors and starved == 0 and sample.size == capacity
}

fn is_refused(capacity: Size) -> Bool {
  _ = sampler_of(capacity).sample() catch TooManyKeyItems(error) {
    Console.print("{error}")
    return error == TooManyKeyItems { key_items: vendors, capacity, needed: 2 * vendors }
  }

  false
}

fn main() -> u8 {
  is_right = [Size(200_000), 300_000, 900_000].all(capacity => has_every_key_item(capacity))
    and [Size(120_000), 199_999].all(capacity => is_refused(capacity))
  if is_right { 0 } else { 1 }
}
