// Code that reads a record's fields is only proved for a record type that something gives it, so
// this file gives it one. The package's users can't import it.

import ./stratify { Label, Plan, Sampler, Stratum, Weighted }

pub type Usd = Decimal(2)
pub type Amount = Usd where 0 <= it < 10_000
pub type Risk = F64 where 0.0 <= it <= 1.0
pub data Invoice { vendor: Text, amount: Amount, risk: Risk? }

pub fn sample_all(plan: Plan, invoices: [Invoice]) -> Sampler<Invoice> {
  claim if succeeds {
    result.seen() == invoices.size and result.capacity() == plan.capacity
  }

  // An invoice is reported only under its own labels, and no more often than it was added.
  claim if succeeds {
    every stratum in result.strata() {
      every invoice in stratum.records {
        result.labels_of(invoice) == stratum.labels
          and 1 <= stratum.records.count_of(invoice) <= invoices.count_of(invoice)
      }
    }
  }

  // While there's room, no key item is missing from what's reported.
  claim if succeeds and result.key_items_fit() {
    every invoice in invoices {
      result.labels_of(invoice) != [:key_item] or any stratum in result.strata() {
        stratum.labels == [:key_item]
          and stratum.records.count_of(invoice) == invoices.count_of(invoice)
      }
    }
  }

  var sampler = Sampler<Invoice>.new(plan)
  for at, invoice in invoices {
    invariant holds_only(sampler, invoices[..at])
    invariant if sampler.key_items_fit() { holds_key_items(sampler, invoices[..at]) }

    sampler.add(invoice)
  }

  sampler
}

// A stratum holds only its own invoices, and none more often than it was added.
spec fn holds_only(sampler: Sampler<Invoice>, added: [Invoice]) -> Bool {
  every labels: List<Label> {
    every invoice: Invoice {
      sampler.copies_in(labels, invoice) == 0
        or (sampler.copies_in(labels, invoice) <= added.count_of(invoice)
          and sampler.labels_of(invoice) == labels)
    }
  }
}

spec fn holds_key_items(sampler: Sampler<Invoice>, added: [Invoice]) -> Bool {
  every invoice: Invoice {
    sampler.labels_of(invoice) != [:key_item]
      or sampler.copies_in([:key_item], invoice) == added.count_of(invoice)
  }
}

pub fn sample_of(plan: Plan, invoices: [Invoice]) -> List<Weighted<Invoice>> {
  // The sample as a whole has no invoice more often than it was added.
  claim if succeeds {
    every invoice: Invoice { times_in(result, invoice) <= invoices.count_of(invoice) }
  }

  sampler = sample_all(plan, invoices)
  sample = sampler.sample()
  spec strata = sampler.strata()
  prove every invoice: Invoice { times_in(sample, invoice) <= invoices.count_of(invoice) } by {
    in_one_stratum(strata, invoice, invoices.count_of(invoice))
  }

  sample
}

spec fn times_in(sample: [Weighted<Invoice>], invoice: Invoice) -> Int {
  sample.count(entry => identical(entry.record, invoice))
}

// If only one stratum has an invoice, the sample has it no more often than that stratum does.
proof fn in_one_stratum(strata: [Stratum<Invoice>], invoice: Invoice, most: Int) {
  require most >= 0, every stratum in strata { stratum.records.count_of(invoice) <= most }
  require every at, stratum in strata {
    every earlier in strata[..at] {
      stratum.records.count_of(invoice) == 0 or earlier.records.count_of(invoice) == 0
    }
  }

  claim times_in(strata.flat_map(stratum => stratum.weighted()), invoice) <= most
  decreases strata.size

  if strata.last() is some(last) {
    in_one_stratum(
      strata[..strata.size - 1],
      invoice,
      if last.records.count_of(invoice) > 0 { 0 } else { most },
    )
  }
}
