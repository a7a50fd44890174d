# stratify
This Stet package draws a fair random sample from each group in a stream of records. It's for someone like an auditor, who can check only 200 of a year's invoices and wants some from every office, or a researcher whose sensor logs are too long to keep. A plain random sample could miss a small group altogether. This one has a record from every group, so long as it's large enough for that. It also says how many records each sampled one stands for, so that you can estimate a total for the whole stream. You don't have to know the groups in advance, or hold the stream in memory.

## Taking a sample
You write a plan that names the fields to group your records by, and how large the sample should be. Then you add the records one at a time.

To try it, run `stet add DIR me/stratify` in your project, where DIR is this folder. Save this program there as sample.stet, and run it with `stet run sample.stet`. It samples 50 of 10,000 invoices, grouped by region and by whether the amount is in the lower or the upper half of its range.

```stet
import me/stratify { Plan, Sampler }

type Amount = Int where 0 <= it <= 999

data Invoice { region: Text, amount: Amount }

fn main() {
  var sampler = Sampler<Invoice>.new(Plan {
    by: [:value("region"), :bands("amount", 2)],
    spread_of: "amount",
    capacity: 50,
    seed: 2027,
  })

  for n in 0..6000 { sampler.add(Invoice { region: "north", amount: n % 1000 }) }
  for n in 0..4000 { sampler.add(Invoice { region: "south", amount: n % 250 }) }

  for stratum in sampler.strata() {
    Console.print("{stratum.name}: {stratum.records.size} of {stratum.seen}")
  }

  total = sampler.sample().sum(entry => entry.weight * F64(entry.record.amount))
  Console.print("estimated total: {total.round()}")
}
```
It prints:
```
region = north, 0 <= amount <= 499: 19 of 3000
region = north, 500 <= amount <= 999: 19 of 3000
region = south, 0 <= amount <= 499: 12 of 4000
estimated total: 3449035
```

Each combination of the chosen fields is a group, or *stratum*. The sample has `capacity` places, or *slots*, each of which holds one record. The strata share those by *Neyman allocation*, which gives more to the ones that are larger or more varied, since that makes an estimate more precise. Unless the strata are too many, each still keeps at least half of what it would get by its size alone.

For a longer example, run `stet run demo/main.stet` in this folder.

| Call | What it does |
|-|-|
| `Sampler<R>.new(plan)` | It makes an empty sampler, or fails with a `FieldError` if a field is missing or can't be used as the plan asks. |
| `add(record)` | It counts a record in its stratum, and may keep it. |
| `strata()` | It returns each stratum's `labels`, `name`, `seen`, `spread`, `slots`, sampled `records`, `weight()` and how `short` it is. |
| `sample()` | It returns the same records in one list, each with the number of records that it stands for. It fails with `TooManyStrata` if there are more strata than slots, since the list would leave some out, or else with `TooManyKeyItems` if a key item has been left out. |
| `labels_of(record)`, `seen_in(labels)` | They say which stratum a record belongs to, and how many records a stratum has seen. |

You can ask for the sample at any point, and go on adding. The same seed and stream give the same sample.

## Choosing fields
A plan's `by` lists the ways to divide the records. If it's empty, they form one stratum, apart from any key items (see "An audit").
- `:value(name)` makes a group for each value of a Text, Bool, Char, Date, integer or Decimal, or for each case of a variant, whatever the case holds.
- `:bands(name, count)` cuts an integer's, Decimal's or float's range into bands of equal width. The range comes from a `where` on the field's type or on the record, such as `0 <= it < 100`. The plan is refused with `no_range` if there's none that can be read, as "The fine print on ranges" explains.
- `:edges(name, ["100", "500", "2000"])` cuts an integer, a Decimal or a float at edges that you list, and needs no declared range. Three edges make four bands, counted from 0: below the first, between neighbors, and from the last up. Infinities are in the outer bands, and NaN goes with the missing values.

With either kind of band, a value on an edge is in the upper one. A chosen field may be optional, and none is then a group of its own.

The plan's `spread_of` names the number whose total or mean you want to estimate. With `none`, only the strata's sizes are used in sharing the slots.

Edges are written as text, such as `"-0.5"`, `"1e6"` or `"{amount}"`, with no commas or underscores. That keeps an integer's or a Decimal's exact, however large, and a float's are rounded to the field's own type. A plan is refused if it has no edges, if they don't strictly rise after any rounding, or if one isn't a finite number or is finer than an integer or a Decimal field can hold.

The record's other fields can have any type. If the record is declared with `type` and not `data`, add the line `pub Invoice is stratify.Readable { may read }` beside it. Your own generic code asks for `R: stratify.Readable`.

## An audit
Most invoices are small, so equal bands would put nearly all of them in the first. This plan picks its own edges, and takes every very large invoice or credit note.

```stet
import me/stratify { KeyItems, Plan, Sampler }

type Usd = Decimal(2)

data Invoice { number: Int, amount: Usd }

fn main() {
  var sampler = Sampler<Invoice>.new(Plan {
    by: [:edges("amount", ["200", "1000", "5000"])],
    key_items: KeyItems { field: "amount", low: "-50000", high: "50000" },
    spread_of: "amount",
    capacity: 100,
    seed: 2027,
  })

  for number in 0..10_000 {
    sampler.add(Invoice { number, amount: Usd(1_000_000 / (1 + number * 7919 % 10_000)) })
  }

  sampler.add(Invoice { number: 10_000, amount: -75_000 })  // A credit note.

  for stratum in sampler.strata() {
    Console.print("{stratum.name}: {stratum.records.size} of {stratum.seen}")
  }

  total = sampler.sample().sum(entry => entry.weight * F64(entry.record.amount))
  Console.print("estimated total: {total.round()}")
}
```
It prints:
```
key items: 21 of 21
amount < 200.00: 20 of 5000
200.00 <= amount < 1000.00: 17 of 4000
1000.00 <= amount < 5000.00: 13 of 800
5000.00 <= amount: 29 of 180
estimated total: 9910311
```

`key_items` names any one numeric field, with a `high` limit, a `low` limit or both. They're written and checked as edges are, and the low one has to be below the high one. A record at or above the high one, or at or below the low one, is a *key item*. A missing value or NaN never is. Whatever their other fields hold, key items form one stratum, named "key items", whose labels are `[:key_item]`. With nothing in `by`, the rest is named "all other records".

**Many key items leave few slots for the rest.** Each takes one of the same `capacity` slots, so the other strata can be left with just one record each. Nothing fails at that point, but the estimate for them is very rough. Allow for the key items that you expect on top of the sample that you want, and look at each stratum's `slots`.

If the key items and the other strata together come to more than the capacity, the key items are sampled like any stratum, and weighted to match. From then on `sample()` fails with `TooManyKeyItems`, which gives their number, the capacity, and the least capacity that would have held them (`needed`). You can still read `strata()` and add records.

## A least number from each stratum
One or two records say little about a stratum. With `least: 5`, each has five in its sample after every record, or all of them if it has seen fewer, so long as there's room. It can't be below 1, which is what it is if you leave it out.

```stet
import me/stratify { Plan, Sampler }

data Entry { kind: Text, amount: Int }

fn main() {
  var sampler = Sampler<Entry>.new(Plan {
    by: [:value("kind")],
    spread_of: "amount",
    capacity: 40,
    least: 5,
    seed: 2027,
  })

  for amount in 1..=1000 { sampler.add(Entry { kind: "sale", amount }) }
  for _ in 0..20 { sampler.add(Entry { kind: "fee", amount: 25 }) }

  for stratum in sampler.strata() {
    Console.print("{stratum.name}: {stratum.slots} of {stratum.seen}, short by {stratum.short}")
  }
}
```
It prints:
```
kind = sale: 35 of 1000, short by 0
kind = fee: 5 of 20, short by 0
```

Without the least, the fees would have one slot. The capacity stays as you gave it, so the other four come from the sales.

**When there's room.** A capacity of twice the least for each stratum, plus one for each key item, is always enough. Less often will do. There's room if the capacity covers all of these:
- A slot for each key item.
- For each other stratum, the least or the number that it has seen, whichever is smaller.
- Any more that a stratum needs to have half its share by size (defined below), rounded up.

So key items and half shares come before the least, however many strata there are. With 40 slots and a least of 5, a stratum of 1,000 keeps 20 slots, even if that leaves seven strata of 5 only 20 between them. There has to have been room after every record so far, since a record that was dropped can't be brought back.

**Where there isn't, nothing fails,** so look at each stratum's `short`. That's the least or the number that it has seen, whichever is smaller, minus the number in its sample, and never below 0. The shortfall is shared, so with 12 slots and a least of 5, three strata of 100 have 4 each. The sample is still fair, and its weights are still right.

## How it stays fair
A new stratum takes a slot from the stratum that Neyman allocation values least among those with one to spare, which evicts a random record. A slot moves in the same way whenever a stratum can fairly hold one more record.

A stratum's *share by size* is the capacity, times the records seen in it, divided by all the records seen. It has a slot to spare only if, without that slot, it would still have at least one, and at least half its share by size. If none has one to spare, as can happen when the strata are more than half as many as the slots, the choice is among all that have more than one. This goes for every plan, whether or not it names a spread.

With a least above 1, the choice is first among the strata that have both a slot to spare and more than the least. If there are none, it's among those that have the most slots, of the strata with one to spare, so that the shortfall is shared. If none has one to spare, it's made as above. A stratum that's due a slot counts it as its own.

Shares by size leave key items out: their number comes off the capacity, and off all the records seen. The key items give up a slot only when one is needed and no other stratum has more than one.

A record that was dropped is gone, so filling a new slot at once would favor recent records. A stratum's *reservoir*, which holds its sampled records, only takes a slot when it can fill it without raising anyone's chance. That has three consequences:
- The share of a stratum's records that's sampled never rises. Keeping half its share by size limits the harm of a flat start, but no more. A stratum whose first measurements are alike, as in a sorted stream, may still end well short of its Neyman share, and one that stays flat keeps slots that others could use. Either makes estimates less precise. If flat starts are likely, consider `spread_of: none`, which goes by size alone.
- A stratum that starts late can end under its share by size, even with `spread_of: none`. With 1,000 slots, 730,000 records of one stratum and then 36,500 of another end with 965 slots and 35. If the same records are mixed evenly, they end with 952 and 48.
- Each record in a stratum is equally likely, but not each *set* of records, which no reservoir that grows back can offer. Weighted totals are unbiased, but the usual formula for their standard error can be off either way. In one trial of a late stratum, the true standard error was 1.4 times the formula's on values that alternate, and about a hundredth of it on sorted ones.

## Memory and speed
A sampler holds `capacity` records, at most one more for each stratum that has a slot, and each stratum's labels and counts. Its lists may have room for up to about four times that many records. It takes in one to five million small records a second, fewer as strata run into the tens of thousands.

## The fine print on ranges
This section only matters for `:bands`. If several `where`s give a field a range, the narrowest is cut. An 8-bit or 16-bit integer type is a range by itself, and an unsigned type's 0 counts as declared. Any other end has to be declared, so a plain `i32`, `u32`, `SafeInt` or `Int` fails with `no_range`. A record keeps its ranges inside a Box, a Frozen or a distinct type.

**Equal bands fail with `no_range` if any bound on the field can't be read,** even where a wider range is declared too. Cut the field with `:edges`, which always works, or write the bound so that it's read:
- Make it a number, or a constant that's set to one. `const limit: Usd = 100` is read, but `Usd(100)`, `10.pow(2)` and a constant that's worked out from another Usd or F64 aren't.
- Give it a condition of its own. `where 1 <= stars <= 5, age >= 18` is read, but not if `and` joins the two. Write `0 <= paid <= amount` as `0 <= paid, paid <= amount`.
- Put it on the field's type or on the record itself. One on a refinement of the record, such as `Review where 1 <= it.stars <= 5`, isn't read.
- Compare the field itself, as in `50 <= it <= 100`, and not `it is 50..=100` or `Int(it) <= 100`.

A condition that sets no fixed bound, such as `amount != 7` or `paid <= amount`, doesn't stop a declared range from being cut.

Two kinds of range aren't read as they're written, and give no error:
- One that's only implied, as by `is_rating(it)`, `it.abs() <= 5` or an `or`, is passed over if a wider range is also declared, and the wider one is cut. One that's stated in a `claim` isn't seen at all. Declare a plain range in a `where` as well.
- A Decimal bound that's a named constant of over 15 digits is read rounded, so a value may lie just beyond the outer band that it's put in. Write the number itself in the `where` instead.

## What's proved
Stet's prover checks each of these for every input, when you run `stet prove --thorough`.

**Equal chances** are proved in two parts, for any size of reservoir and any length of stream:
- After any sequence of arrivals and evictions that leaves a reservoir a slot, each record's chance of being in its sample is exactly its size divided by the number seen. The proof runs the real reservoir on every outcome of its random choices (src/proofs/fairness.stet). It supposes that each choice falls with the odds that were asked for, whatever came before.
- Random choices never affect which stratum grows or is evicted, so they can't change that sequence (src/proofs/fixed_sizes.stet).

That the two add up to a fair `Sampler`, with its real random numbers, is only tested.

**What's in the sample**
- A sampled record is one that was added, and is in the sample no more often than it was added. It's reported under the labels that `labels_of` gives it, and no two strata have the same labels.
- `sample()` has exactly the records of `strata()`, in order. Each one's weight is its stratum's `seen` divided by the number of records sampled there, which is also what `weight()` returns.
- While the capacity covers a slot for each key item and one for each other stratum, every record that's labeled a key item is in the sample, as often as it was added. Their stratum has as many records as it has seen, so each stands for one.
- `sample()` fails exactly when the capacity doesn't cover those. The error is `TooManyStrata` if there are more strata than slots, and otherwise `TooManyKeyItems`. Each has the right numbers.

**Counts and slots**
- Adding a record raises the count of the stratum with its labels by one, and no other. The counts add up to the number of records added.
- A record changes no other stratum's spread, and none at all if its measurement is missing, infinite or NaN.
- From the first record on, the slots add up to the capacity. The sample has that many records, or as many as have been added if that's fewer.
- The first `capacity` strata each have at least one record in the sample.
- When one of those strata is due another slot and none is empty, one stratum gives up a slot, and the rest are left as they were. Of the strata that "How it stays fair" chooses among, it's the one with the lowest Neyman score (what it would lose by giving up a slot), or in a tie the one that appeared later. That may be the stratum that was due the slot, which then doesn't grow. The key items give one up only if no other stratum has more than one.
- Once the slots are full, and while there are at most half as many strata as slots, every stratum's sample has at least half its share by size, rounded down, after every record, whatever the least. With key items, this is about the other strata and the slots that the key items leave.
- However many strata there are, none gives up a slot that leaves it under half its share by size while another has one to spare. Nor does one give up a slot that leaves it under the least while another has one to spare and had more slots than it did.
- A stratum's `short` is the least or the number that it has seen, whichever is smaller, minus the number in its sample, and never below 0.
- No stratum is short while the capacity covers a slot for each key item and twice the least for each other stratum. Nor is one short while there has been room after every record, as "When there's room" defines that. The least for each stratum isn't always room enough, since half shares come first.

**Bands**
- For equal bands of an integer or a Decimal, the arithmetic picks a band whose edges hold the value, if the value is in the range that was read. That a record is then labeled with that band is only tested. So is reading the range, which can go wrong in the two ways under "The fine print on ranges", and refusing one that can't be read.
- Unless its record is a key item, a value that's cut at listed edges isn't below its band's lower edge, and is below its upper one. Reading the edges, and comparing a value with one, are only tested.

The proofs cover calls that return. They're checked for the record type in proved.stet, and those of equal chances for records that are numbers. They aren't run again for your own type.

## What's only tested
These are checked on examples and generated inputs, when you run `stet test --thorough --scripts`.
- The random numbers fall with the right odds, and a whole `Sampler` gives equal chances. The tests count each record over many seeds, with up to 6,000 slots and 30,000 records.
- The formulas for the spread and the Neyman score agree with the textbook's.
- On one long stream whose strata show their true spreads from their first records, and whose Neyman shares are over half their shares by size, the slots come within one of Neyman's shares, whether the strata are mixed or come one after another. Other streams can end far from those shares.
- A stratum's weights add up to its count, to within rounding. On one stream that drifts, an estimated total is unbiased, and about as steady as the textbook's.
- Fields and their ranges are read rightly, so a record gets the right labels and measurement. Bands are of equal width, a float's bands have the right edges, and the strata have the right names.
- Edges and limits are read rightly, the right plans are refused, and the right records are key items.
- For several plans, a seed gives exactly the sample that's written in the tests.
- A reservoir's memory stays in proportion to its size.

A module's tests are in the .tests file beside it. Those in api_tests/ import the package as you would, and test/ has programs that sample long streams.
