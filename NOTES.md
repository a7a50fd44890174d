# Notes

## Rules that must always hold
README.md defines a share by size, a slot to spare and room.

1. Within a stratum, every record seen has the same chance of being in the sample, however often slots have moved. That goes for the key items' stratum too.
2. The reservoirs' sizes add up to the capacity, and no slot is empty once that many records have been seen.
3. While there are no more strata than slots, every stratum has at least one record in the sample.
4. Every record seen is counted in exactly one stratum, and can only be sampled there.
5. A stratum's weights add up to the number of records seen in it.
6. A slot is always taken from the stratum where Neyman allocation values it least, in the first of these groups that has any:
   - those with more than the least, and one to spare
   - those that have the most slots, of the strata with one to spare
   - those with more than one, whatever the least

   A stratum that's due a slot counts it as its own. The key items aren't in any of them: they give up a slot only when one is needed and no other stratum has more than one.
7. Once the slots are full, and while there are at most half as many strata as slots, every stratum's sample has at least half its share by size, rounded down, after every record. Key items are left out of this and of rule 6's shares: their stratum isn't counted, and their number comes off the capacity and off all the records seen.
8. Equal bands are never cut from a wider range than the caller declared in a plain `where`, nor from an undeclared limit of a 32-bit type or a SafeInt, apart from a u32's 0. If an end is missing, or a bound can't be read, they're refused.
9. While the key items and the other strata together number no more than the capacity, every key item is in the sample, with weight 1. Beyond that, the whole sample is refused.
10. A value is always in the band that its edges give it, unless its record is a key item.
11. While there has been room after every record, no stratum is short: each has the plan's least in its sample, or all that it has seen if that's fewer.

## Other rules
These are the ones that neither SPEC.md nor README.md gives.

### Slots and spreads
- A reservoir's size is its slots, full or empty. Every record is kept until the slots run out, and the empty ones are counted with the first stratum until another needs them. That may be the key items' stratum, which takes its place among the others when its first record comes.
- With more strata than slots, a later one is still counted, but it has no sample.
- The key items' stratum, and one that has no slot, report how short they are as any other does. So a stratum can be short with a least of 1.
- In deciding who has a slot to spare, a share by size counts the record that's being added, or leaves it out if it's a key item. Half of it isn't rounded, and exactly half is enough.
- A stratum's spread is the standard deviation of all its records, sampled or not, with n as the divisor. A record whose measured field is none, infinite or NaN is left out of that, but is counted and sampled like any other.
- A stratum with no spread gives up the slots that it can spare before any that has a spread. Among themselves, such strata give them up so as to stay in proportion to their sizes.

### Fields and their ranges
- Only a record's own fields can be chosen, and not those of a record inside it.
- A Duration or a Moment can't be chosen or measured, even with a declared range.
- An integer's or a Decimal's range with fewer values than bands gets a band for each value.
- The edges of a float's equal bands are worked out in decimal, to 18 digits of the range's larger end, and rounded to the field's own type.
- The limits of an integer type of over 16 bits don't narrow a declared range, apart from the 0 of u32, u64 and Size. A declared bound beyond 2^64 either way isn't read for an integer or a Decimal.
- A fixed bound is one that names no field and is compared with the field itself, in a condition or in a part that `and` joins to the rest. So `0 <= paid <= amount` sets one on `paid`, and none on `amount`. One that can't be read stops equal bands even if it's wider than a range that can.
- If a condition that isn't a plain range, or any on a refinement of the record, mentions a field, its integer type's limits don't count, apart from an unsigned type's 0. Bands are then refused unless the ends are declared.

### Edges and limits
- An edge or a limit that's too large for a float field's type would round to infinity, so it's refused as not finite. So is an integer's or a Decimal's whose exponent doesn't fit in an Int.
- Zeros at the end don't make an edge or a limit too fine, so 10.0 will do for an integer. A float's -0 and 0 are the same edge.
- A band's name gives an edge as the field would print it. An integer's or a Decimal's that's too large for an i128, counted in the field's smallest unit, is given as the plan wrote it.
- Infinity is at or above any high limit, and minus infinity is at or below any low one.
