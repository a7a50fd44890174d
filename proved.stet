// Code that reads a record's fields is only proved for a record type that something gives it, so
// this file gives it one. The package's users can't import it.

import ./stratify { Plan, Sampler }

pub type Usd = Decimal(2)
pub type Amount = Usd where 0 <= it < 10_000
pub type Risk = F64 where 0.0 <= it <= 1.0
pub data Invoice { vendor: Text, amount: Amount, risk: Risk? }

pub fn sample_all(plan: Plan, invoices: [Invoice]) -> Sampler<Invoice> {
  claim if succeeds {
    result.seen() == invoices.size and result.capacity() == plan.capacity
  }

  var sampler = Sampler<Invoice>.new(plan)
  for invoice in invoices { sampler.add(invoice) }
  sampler
}
