// Code that reads a record's fields is only proved for a record type that something gives it, so
// this file gives it one. The package's users can't import it.

import ./stratify { Label, Plan, Sampler }

pub type Usd = Decimal(2)
pub type Amount = Usd where 0 <= it < 10_000
pub type Risk = F64 where 0.0 <= it <= 1.0
pub data Invoice { vendor: Text, amount: Amount, risk: Risk? }

pub fn sample_all(plan: Plan, invoices: [Invoice]) -> Sampler<Invoice> {
  claim if succeeds {
    result.seen() == invoices.size and result.capacity() == plan.capacity
  }

  // An invoice is reported only under its own labels, and no more often than it was added.
  claim if succeeds {
    every stratum in result.strata() {
      every invoice in stratum.records {
        result.labels_of(invoice) == stratum.labels
          and 1 <= stratum.records.count_of(invoice) <= invoices.count_of(invoice)
      }
    }
  }

  var sampler = Sampler<Invoice>.new(plan)
  for at, invoice in invoices {
    invariant holds_only(sampler, invoices[..at])

    sampler.add(invoice)
  }

  sampler
}

// A stratum holds only its own invoices, and none more often than it was added.
spec fn holds_only(sampler: Sampler<Invoice>, added: [Invoice]) -> Bool {
  every labels: List<Label> {
    every invoice: Invoice {
      sampler.copies_in(labels, invoice) == 0
        or (sampler.copies_in(labels, invoice) <= added.count_of(invoice)
          and sampler.labels_of(invoice) == labels)
    }
  }
}
