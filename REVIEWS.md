# Reviews

## 2027-01-07, after the least was added (2c7c0c8)

### Bug: a range that's declared on a refinement of the record is ignored

```stet
data Review { stars: u8 }
type Rated = Review where 1 <= it.stars <= 5

var sampler = Sampler<Rated>.new(Plan { by: [:bands("stars", 5)], spread_of: none, capacity: 20, seed: 1 })
for n in 0..100 { sampler.add(Review { stars: u8(1 + n % 5) }) }
```

- **Right answer:** five strata, `stars = 1` to `stars = 5`, of 20 records each. That's what `data Review { stars: u8 } where 1 <= stars <= 5` gives. SPEC.md says that the type's declared ranges are cut, and NOTES.md that the narrowest `where` counts. This is a plain range on the record type that was given, so it's neither of the two exceptions in README.md. A refusal would at least be safe.
- **What it did:** it gave no error and one stratum, `0 <= stars <= 51`, of 100 records. So the sample isn't stratified, and a least wouldn't apply to each rating.
- **Likewise,** with `data Invoice { amount: Int } where 0 <= amount <= 1_000_000` and `type Petty = Invoice where 0 <= it.amount <= 99`, four bands of a `Sampler<Petty>` put the amounts 0 to 99 in one stratum, `0 <= amount <= 250000`, and not in four of 25. Without Invoice's own range, the plan is refused with `no_range`, though both ends are declared.

### For the owner to decide
README.md or NOTES.md names each of these, so they aren't counted as bugs.

1. **Strata can be short though there are slots for every least, at the ticket's own size.** This is the open question in NOTES.md. Take 50,000 amounts, made as in the ticket's case 6, with invoice i in region `(i + i / 10000) % regions`. Cut them by region and at 1,000, 5,000, 20,000 and 50,000, and measure the amount, with 200 slots and a least of 5.
   - With 5 regions, no stratum is short.
   - With 6 regions, five each would take 150 slots. Six strata are 12 short between them, while six others have 15 or 16 each.
   - With 7 regions, five each would take 175. The strata are 31 short, and three have just one record, which is what the ticket set out to end. Seven others have 13 each.

   Only `short` shows it, since `sample()` succeeds. If "where there's room" meant the least times the strata, this breaks "Must hold" 1.
2. **A flat start starves a stratum that turns out to matter most.** With 100 slots, add 10,000 records of `i % 100`. Then add a stratum of 500 whose first 400 are 25, and whose others are `i * 1000`. It gets 2 slots, or 6 with a least of 5, where Neyman allocation would give it 99.
3. **Key items can leave one record to each other stratum.** With 100 slots, a least of 5, three strata of about 3,333 and then 97 key items, each of the three has one record, and `sample()` succeeds.
4. **A condition that isn't a plain range gives way to a wider range, with no error.** If a field's type allows 0 to 1,000 and its record says `x is 50..=100`, or `50 <= x <= 100 and y > 0`, four bands put every record in `0 <= x <= 250`.

### What else was tried, with no bug found
- 60,000 random plans of 300 records, checked from outside after each record: the slots' sum, `short`, README.md's room, half shares, each sampled record's labels, and when `sample()` fails.
- Equal chances with a least and key items, with room and without: eight plans and streams, with 100,000 seeds each.
- "Must hold" 2: 20,000 random plans gave the same samples as the code from before the ticket (692b7eb).
- About 40 ways to declare a range, 27 odd spellings of an edge, the ends of F64, u64 and i128, NaN and infinities, text that looks like a stratum's name, and the largest capacity and least.
- 5 million records took about a second with 10 strata, and 7 to 10 seconds with 300,000 or more. A least of 5 was no slower than one of 1.
- README.md's three examples print what it shows, from a project that added the package.

One oddity is too remote to count. Measurements are rounded to an F64, so integers from 1.8e18 to 99 more than that report a spread of 0.

### What's called proved
One sentence in README.md said more than its claims: that an integer or a Decimal lies within the equal band that it's given. Only the arithmetic is proved. With `Grouping.labels` changed to give every such record band 0, its claims were still proved.
