# Reviews
Each review describes the code at the commit that it names. The three bugs below have since been fixed, and README.md says what holds today.

## 2027-01-07, after the least was added (2c7c0c8)

### Bug: a range that's declared on a refinement of the record is ignored

```stet
data Review { stars: u8 }
type Rated = Review where 1 <= it.stars <= 5

var sampler = Sampler<Rated>.new(Plan { by: [:bands("stars", 5)], spread_of: none, capacity: 20, seed: 1 })
for n in 0..100 { sampler.add(Review { stars: u8(1 + n % 5) }) }
```

- **Right answer:** five strata, `stars = 1` to `stars = 5`, of 20 records each. That's what `data Review { stars: u8 } where 1 <= stars <= 5` gives. SPEC.md says that the type's declared ranges are cut, and NOTES.md that the narrowest `where` counts. This is a plain range on the record type that was given, so it's neither of the two exceptions in README.md. A refusal would at least be safe.
- **What it did:** it gave no error and one stratum, `0 <= stars <= 51`, of 100 records. So the sample isn't stratified, and a least wouldn't apply to each rating.
- **Likewise,** with `data Invoice { amount: Int } where 0 <= amount <= 1_000_000` and `type Petty = Invoice where 0 <= it.amount <= 99`, four bands of a `Sampler<Petty>` put the amounts 0 to 99 in one stratum, `0 <= amount <= 250000`, and not in four of 25. Without Invoice's own range, the plan is refused with `no_range`, though both ends are declared.

### For the owner to decide
README.md or NOTES.md names each of these, so they aren't counted as bugs.

1. **Strata can be short though there are slots for every least, at the ticket's own size.** This is the open question in NOTES.md. Take 50,000 amounts, made as in the ticket's case 6, with invoice i in region `(i + i / 10000) % regions`. Cut them by region and at 1,000, 5,000, 20,000 and 50,000, and measure the amount, with 200 slots and a least of 5.
   - With 5 regions, no stratum is short.
   - With 6 regions, five each would take 150 slots. Six strata are 12 short between them, while six others have 15 or 16 each.
   - With 7 regions, five each would take 175. The strata are 31 short, and three have just one record, which is what the ticket set out to end. Seven others have 13 each.

   Only `short` shows it, since `sample()` succeeds. If "where there's room" meant the least times the strata, this breaks "Must hold" 1.
2. **A flat start starves a stratum that turns out to matter most.** With 100 slots, add 10,000 records of `i % 100`. Then add a stratum of 500 whose first 400 are 25, and whose others are `i * 1000`. It gets 2 slots, or 6 with a least of 5, where Neyman allocation would give it 99.
3. **Key items can leave one record to each other stratum.** With 100 slots, a least of 5, three strata of about 3,333 and then 97 key items, each of the three has one record, and `sample()` succeeds.
4. **A condition that isn't a plain range gives way to a wider range, with no error.** If a field's type allows 0 to 1,000 and its record says `x is 50..=100`, or `50 <= x <= 100 and y > 0`, four bands put every record in `0 <= x <= 250`.

### What else was tried, with no bug found
- 60,000 random plans of 300 records, checked from outside after each record: the slots' sum, `short`, README.md's room, half shares, each sampled record's labels, and when `sample()` fails.
- Equal chances with a least and key items, with room and without: eight plans and streams, with 100,000 seeds each.
- "Must hold" 2: 20,000 random plans gave the same samples as the code from before the ticket (692b7eb).
- About 40 ways to declare a range, 27 odd spellings of an edge, the ends of F64, u64 and i128, NaN and infinities, text that looks like a stratum's name, and the largest capacity and least.
- 5 million records took about a second with 10 strata, and 7 to 10 seconds with 300,000 or more. A least of 5 was no slower than one of 1.
- README.md's three examples print what it shows, from a project that added the package.

One oddity is too remote to count. Measurements are rounded to an F64, so integers from 1.8e18 to 99 more than that report a spread of 0.

### What's called proved
One sentence in README.md said more than its claims: that an integer or a Decimal lies within the equal band that it's given. Only the arithmetic is proved. With `Grouping.labels` changed to give every such record band 0, its claims were still proved.

## 2027-01-07, a second review of the same code (e993860)

Both bugs leave a sample unstratified, with no error. Neither is the bug above, which is still open.

### Bug 1: a plain range is ignored if an end is a constant such as `Usd(100)`

```stet
type Usd = Decimal(2)
type Amount = Usd where 0 <= it <= 1_000_000
const petty_limit = Usd(100)
data Receipt { amount: Amount } where 0 <= amount <= petty_limit

var sampler = Sampler<Receipt>.new(Plan { by: [:bands("amount", 4)], spread_of: none, capacity: 20, seed: 1 })
for n in 1..=100 { sampler.add(Receipt { amount: Usd(n) }) }
```

- **Right answer:** four strata of 25 records, from `0.00 <= amount <= 25.00` to `75.01 <= amount <= 100.00`. That's what the same constant gives if it's written `const petty_limit: Usd = 100`. README.md says that a range may have "a number or a constant at each end", and NOTES.md that the narrowest `where` counts. It's a plain range, and the constant has three digits, so it's neither of README.md's two exceptions. A refusal would at least be safe.
- **What it did:** it gave no error and one stratum, `0.00 <= amount <= 250000.00`, of 100 records. So it did with the range on the field's type, as `type Petty = Amount where 0 <= it <= petty_limit`.
- **Likewise** for each of these constants:
  - a Decimal's `Usd.units(10_000)`, or `limit` or `limit * 2`, where `limit` is another Usd constant
  - an F64's `limit * 2.0`, after `const limit: F64 = 50.0`, though it's read if `limit` has no type
  - an Int's `10.pow(2)`
- With no wider range, as when `amount` is a plain Usd, the plan is refused with `no_range`. The message says to declare both ends, though they are declared.

### Bug 2: a plain SafeInt is cut into useless bands

```stet
data Invoice { amount: SafeInt }

var sampler = Sampler<Invoice>.new(Plan { by: [:bands("amount", 5)], spread_of: none, capacity: 20, seed: 1 })
for amount in [5, 5_000_000] { sampler.add(Invoice { amount }) }
```

- **Right answer:** `no_range`, as for an Int, an i32 or a Size. SafeInt is the prelude's Int from -2^53 to 2^53, and the caller declared neither end. README.md says that only an 8-bit or 16-bit type is a range by itself, and that "any other end has to be declared". The owner reported just this as a fault for an i32, with the same amounts (65178bc). The prelude does give SafeInt a range, but so it does Size, which is refused.
- **What it did:** it gave no error, and put both in `-1801439850948198 <= amount <= 1801439850948198`.
- **Likewise** for a `SafeInt?`, and for a SafeInt with only `amount >= 0`, only `amount <= 999`, or `amount is 0..=999`. With `0 <= amount <= 999`, the bands are right.

### For the owner to decide
README.md or NOTES.md allows each of these, so they aren't counted as bugs.

1. **With a least, one more small stratum can take the main one from 50 slots to 5.** With 100 slots and a least of 5, add some strata of five 25s each, and then one of 50,000 records of `i * 7919 % 1000`. Measure that number.
   - With 49 small strata, the large one has 50 slots, and the estimated total is off by 8% (root mean square, over 200 seeds).
   - With 50, the strata are too many for half shares. The large one has 5 slots for 99.5% of the records, and the total is off by 25%. It isn't short, `sample()` succeeds, and the small ones are still 155 short between them.
   - With 50 and no least, it has 50 slots, and the total is off by 8%.

   This bears on the open question in NOTES.md: it shows what can happen where the least does outrank half a share.
2. **A late stratum can end a quarter under its share, even with `spread_of: none`.** With 1,000 slots, add 730,000 records of one stratum and then 36,500 of another. The second gets 35 slots. Its share by size is 48, which it gets if the two are mixed. README.md says that such a plan "goes by size alone", and offers it as the cure for a flat start.
3. **The usual standard error can be too small, or far too large.** With 1,000 slots and no spread, add 1,500 records of one stratum and then 400 of another, whose values are 0 and 100 by turns. Over 4,000 seeds, the second's true standard error is 1.4 times the formula's, and a 95% interval holds its total 82% of the time. If its values are 0 to 399 in order, the true one is about a hundredth of the formula's. README.md just calls the formula an approximation, and the ticket wants the least for a standard error.
4. **A range that's stated as a claim is passed over, with no error.** With `claim 1 <= @stars <= 5` below `type Review { stars: u8 }`, four bands put every record in `0 <= stars <= 63`. README.md does say that the range comes from a `where`.

### What else was tried, with no bug found
All of it was run from a project that added the package.
- About 100 ways to declare a field or its range, such as negated, imported and hex bounds, Decimals of 0 to 18 places, distinct types, and float ranges of one or two values.
- About 50 types of field, chosen or just beside the chosen one: std's own, recursive ones, another module's private ones, a stored function, a variant of 300 cases and a record of 301 fields. A record that holds a borrow, a secret, or a private variant or distinct type doesn't compile as it stands, and the error says what to do. A Frozen or a distinct type around the record doesn't compile either.
- Reading the sample, or adding to a copy of the sampler, in mid-stream never changed the final sample, over 50 seeds. A release of the calling program passed, and its sampled records' numbers had the same sum as under `stet run`.
- Late strata with ten times the spread, from uniform, normal and log-normal values. The variance was at most 1.2 times that of Neyman's shares.
- Times for 10,000 edges, 999 float bands, a grid of 630,000 strata, and strata that take the slots from each other by turns. The slowest took about a second for a million records.
- A million records of 100 KB, with about 200 strata and 300 slots, took 49 MB at most.
