// Cuts ranges that are declared in many ways, from outside the package.

import stratify { Plan, Readable, Sampler }

// Describes the strata that equal bands of a field give these records.
fn bands_of<R: Owned + Copy + Readable>(records: [R], field: Str, count: Size) -> List<Text> {
  plan = Plan { by: [:bands(field, count)], spread_of: none, capacity: 20, seed: 1 }
  var sampler = Sampler<R>.new(plan)
  for record in records { sampler.add(record) }
  sampler.strata().map(stratum => "{stratum.name}: {stratum.seen}")
}

type Usd = Decimal(2)
type Amount = Usd where 0 <= it <= 1_000_000

const written_limit: Usd = 100
const petty_limit = Usd(100)

data Written { amount: Amount } where 0 <= amount <= written_limit
data Receipt { amount: Amount } where 0 <= amount <= petty_limit

test "a range that ends in a constant is cut, or refused if the constant can't be read" {
  written = List.filled_by(100, at => Written { amount: Usd(at + 1) })
  expect bands_of(written, "amount", 4) == [
    "0.00 <= amount <= 25.00: 25",
    "25.01 <= amount <= 50.00: 25",
    "50.01 <= amount <= 75.00: 25",
    "75.01 <= amount <= 100.00: 25",
  ]

  receipts = List.filled_by(100, at => Receipt { amount: Usd(at + 1) })
  expect bands_of(receipts, "amount", 4) fails :no_range("amount")
}
