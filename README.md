# stratify
Keeps a fair sample from each group in a stream of records, without knowing the groups in advance or holding the stream. You name fields of your own record type, and each combination of their values is a group, or *stratum*. The strata share a fixed number of slots by Neyman allocation, which gives more to those that are larger or more varied, but leaves each at least half its share by size where there's room.

Add it to a project with `stet add DIR me/stratify`, where DIR is this folder.

```stet
import me/stratify { Plan, Sampler }

type Amount = Int where 0 <= it <= 999

data Invoice { region: Text, amount: Amount }

fn main() {
  var sampler = Sampler<Invoice>.new(Plan {
    by: [:value("region"), :bands("amount", 2)],
    spread_of: "amount",
    capacity: 50,
    seed: 2027,
  })

  for n in 0..6000 { sampler.add(Invoice { region: "north", amount: n % 1000 }) }
  for n in 0..4000 { sampler.add(Invoice { region: "south", amount: n % 250 }) }

  for stratum in sampler.strata() {
    Console.print("{stratum.name}: {stratum.records.size} of {stratum.seen}")
  }

  total = sampler.sample().sum(entry => entry.weight * F64(entry.record.amount))
  Console.print("estimated total: {total.round()}")
}
```
```
region = north, 0 <= amount <= 499: 19 of 3000
region = north, 500 <= amount <= 999: 19 of 3000
region = south, 0 <= amount <= 499: 12 of 4000
estimated total: 3449035
```

demo/main.stet is a longer example.

| Call | What it does |
|-|-|
| `Sampler<R>.new(plan)` | Fails with a `FieldError` if a field is missing or can't be used as the plan asks. |
| `add(record)` | Counts a record in its stratum, and may keep it. |
| `strata()` | Returns each stratum's `labels`, `name`, `seen`, `spread`, `slots`, sampled `records` and `weight()`. |
| `sample()` | Returns the same records in one list, each with the number of records that it stands for. It fails if there are more strata than slots, since the list would leave some out. |
| `labels_of(record)`, `seen_in(labels)` | Say which stratum a record belongs to, and how many records a stratum has seen. |

You can ask for the sample at any point, and go on adding. The same seed and stream give the same sample.

## Choosing fields
- `:value(name)` makes a group for each value of a Text, Bool, Char, Date, integer or Decimal, or for each case of a variant.
- `:bands(name, count)` cuts an integer's, Decimal's or float's range into bands of equal width. The range comes from a `where` on the field's type or on the record, such as `0 <= it < 100`, with a number or a constant at each end. Write it as a condition of its own: `where 1 <= stars <= 5, age >= 18` is read, but not if `and` joins the two. An 8-bit or 16-bit integer type is a range by itself, and an unsigned type's 0 counts as declared. Any other end has to be declared, so a plain `i32`, `u32` or `Int` fails with `no_range`.
- `spread_of` names the number whose total or mean you want to estimate. With `none`, slots go by size alone.

Two kinds of range aren't read as they're written, and give no error:
- A condition that isn't a plain range, such as `it is 50..=100`, is passed over if a wider range is also declared, and the wider one is cut. Write `50 <= it <= 100` instead.
- A Decimal bound that's a named constant of over 15 digits is read rounded, so a value may lie just beyond the outer band that it's put in. Write the number itself in the `where` instead.

A chosen field may be optional, and none is then a group of its own. The record's other fields can have any type. If it's declared with `type` and not `data`, add the line `pub Invoice is stratify.Readable { may read }` beside it. Your own generic code asks for `R: stratify.Readable`.

## How it stays fair
A new stratum takes a slot from the stratum that Neyman allocation values least among those with one to spare, which evicts a random record. Slots go on moving in that way as sizes and spreads change.

A stratum's *share by size* is the capacity, times the records seen in it, divided by all the records seen. It has a slot to spare only if, without that slot, it would still have at least one, and at least half its share by size. If none has one to spare, as can happen when the strata are more than half as many as the slots, the choice is among all that have more than one. This goes for every plan, whether or not it names a spread.

A record that was dropped is gone, so filling a new slot at once would favor recent records. A reservoir only takes a slot when it can fill it without raising anyone's chance. That has two consequences:
- The share of a stratum's records that's sampled never rises. Keeping half its share by size limits the harm of a flat start, but no more. A stratum whose first measurements are alike, as in a sorted stream, may still end well short of its Neyman share, and one that stays flat keeps slots that others could use. Either makes estimates less precise. If flat starts are likely, consider `spread_of: none`, which goes by size alone.
- Each record in a stratum is equally likely, but not each *set* of records, which no reservoir that grows back can offer. Weighted totals are unbiased, but the usual formula for their standard error is only an approximation.

It holds `capacity` records, at most one more for each stratum that has a slot, and each stratum's labels and counts. Its lists may have room for up to about four times that many records. It takes in one to five million small records a second, fewer as strata run into the tens of thousands.

## What's proved
**Equal chances,** in two parts, for any size of reservoir and any length of stream:
- After any sequence of arrivals and evictions that leaves a reservoir a slot, each record's chance of being in its sample is exactly its size divided by the number seen. The proof runs the real reservoir on every outcome of its random choices (src/proofs/fairness.stet). It supposes that each choice falls with the odds that were asked for, whatever came before.
- Random choices never affect which stratum grows or is evicted, so they can't change that sequence (src/proofs/fixed_sizes.stet).

That the two add up to a fair `Sampler`, with its real random numbers, is only tested.

**What's in the sample**
- A sampled record is one that was added, and is in the sample no more often than it was added. It's reported under the labels that `labels_of` gives it, and no two strata have the same labels.
- `sample()` has exactly the records of `strata()`, in order. Each one's weight is its stratum's `seen` divided by the number of records sampled there, which is also what `weight()` returns.
- `sample()` fails exactly when there are more strata than slots.

**Counts and slots**
- Adding a record raises the count of the stratum with its labels by one, and no other. The counts add up to the number of records added.
- A record changes no other stratum's spread, and none at all if its measurement is missing, infinite or NaN.
- From the first record on, the slots add up to the capacity. The sample has that many records, or as many as have been added if that's fewer.
- The first `capacity` strata each have at least one record in the sample.
- When one of those earns a slot and none is empty, the slot comes from the stratum with the lowest Neyman score among those that have one to spare, or if none has, among those with more than one. In a tie it's the one that appeared later. That may be the same stratum. Every other stratum is left as it was.
- Once the slots are full, and while there are at most half as many strata as slots, every stratum's sample has at least half its share by size, rounded down, after every record.
- An integer or a Decimal that's inside the range that was read lies between the edges of the band that it's given. Reading the range is only tested, and has the two limits under "Choosing fields".

The proofs cover calls that return. They're checked for the record type in proved.stet, and those of equal chances for records that are numbers. They aren't run again for your own type.

## What's only tested
- That the random numbers fall with the right odds, and that a whole `Sampler` gives equal chances. The tests count each record over many seeds, with up to 6,000 slots and 30,000 records.
- The formulas for the spread and the Neyman score, against the textbook's.
- On one long stream whose strata show their true spreads from their first records, and whose Neyman shares are over half their shares by size, the slots come within one of Neyman's shares, whether the strata are mixed or come one after another. Other streams can end far from those shares.
- That a stratum's weights add up to its count, to within rounding, and the bias and variance of an estimated total.
- Reading fields and their ranges, and so giving a record its labels and its measurement. That bands are of equal width, the edges of a float's bands, and the strata's names.
- That a reservoir's memory stays in proportion to its size.
