// Samples a long stream with many seeds, and checks that each record is sampled as often as the
// rest of its stratum. It does so with hundreds of slots and with thousands.

import stratify { Plan, Sampler }

data Sale { shop: Int, amount: Int, id: Int }

// Shop 0 has the stream to itself and then goes on slowly, shop 1 outgrows it, and shop 2 opens
// late.
fn stream(size: Size) -> List<Sale> {
  List.filled_by(size, id => {
    shop = if id < size / 4 or id % 7 == 0 {
      0
    } else if id < size / 2 or id % 3 > 0 {
      1
    } else {
      2
    }

    Sale { shop, amount: id % (10 + 10 * shop), id }
  })
}

fn sampler_of(sales: [Sale], capacity: Size, seed: Int) -> Sampler<Sale> {
  var sampler =
    Sampler<Sale>.new(Plan { by: [:value("shop")], spread_of: "amount", capacity, seed })
  for sale in sales { sampler.add(sale) }
  sampler
}

// How many standard deviations a count is from what this chance should give.
fn surprise(count: Int, tries: Int, chance: F64) -> F64 {
  (F64(count) - F64(tries) * chance).abs() / (F64(tries) * chance * (1.0 - chance)).sqrt()
}

fn is_fair(size: Size, capacity: Size, runs: Size) -> Bool {
  sales = stream(size)
  var times_sampled = List.filled(size, 0)
  for seed in 0..runs {
    for entry in sampler_of(sales, capacity, seed).sample() { times_sampled[entry.record.id] += 1 }
  }

  // A slight tilt toward early or late records only shows in a run of them.
  var surprises = List<F64>()
  for shop, stratum in sampler_of(sales, capacity, 0).strata() {
    counts = sales.filter(sale => sale.shop == shop).map(sale => times_sampled[sale.id])
    chance = F64(stratum.slots) / F64(counts.size)
    for length in [1, 100] {
      for run in counts.chunks(length) {
        surprises.push(surprise(run.sum(), runs * run.size, chance))
      }
    }
  }

  unfair = surprises.count(deviations => not (deviations < 5.5))
  Console.print("{capacity} slots for {size} records: {unfair} of {surprises.size} counts are off")
  surprises.size > size and unfair == 0
}

fn main() -> u8 {
  if is_fair(3001, 200, 3000) and is_fair(30_001, 6000, 400) { 0 } else { 1 }
}
