// An auditor checks 200 of a year's 100,000 invoices, and estimates their total from those. An
// office in the west opens in the middle of the year.

import random { Rng }
import stratify { Plan, Sampler }

type Usd = Decimal(2)
type Amount = Usd where 0 <= it < 9_000
type Office = north | south | west

data Invoice { office: Office, amount: Amount }

const invoices_in_year = 100_000

// Most invoices are small, and the west's are the largest.
fn next_invoice(number: Int, edit rng: Rng) -> Invoice {
  office = Office.all[rng.below(if number < invoices_in_year / 2 { 2 } else { 3 })]
  most_cents = match office {
    :north => 100_000
    :south => 600_000
    :west => 900_000
  }

  Invoice { office, amount: Usd.units(rng.below(1 + rng.below(most_cents))) }
}

fn main() {
  var sampler = Sampler<Invoice>.new(Plan {
    by: [:value("office"), :bands("amount", 3)],
    spread_of: "amount",
    capacity: 200,
    seed: 2027,
  })

  var rng = random.new(1), total: Usd = 0
  for number in 0..invoices_in_year {
    invoice = next_invoice(number, edit rng)
    total += invoice.amount
    sampler.add(invoice)
  }

  print_row("stratum", ["seen", "spread", "sampled", "weight"])
  for stratum in sampler.strata() {
    weight = stratum.weight().map(weight => weight.to_fixed(1)) else "-"
    print_row(stratum.name, [
      "{stratum.seen}",
      stratum.spread.to_fixed(0),
      "{stratum.slots}",
      weight,
    ])
  }

  estimate = sampler.sample().sum(entry => entry.weight * F64(entry.record.amount))
  Console.print("\nestimated total: ${(estimate / 1e6).to_fixed(1)} million")
  Console.print("true total:      ${(F64(total) / 1e6).to_fixed(1)} million")
}

fn print_row(name: Str, cells: [Text]) {
  Console.print(name.pad_end(46) + cells.map(cell => cell.pad_start(9)).join(""))
}
