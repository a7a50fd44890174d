# Notes

## Open questions about the spec
- **Should slots move only when a stratum appears?** A new stratum has one record and no spread, so Neyman allocation gives it one slot. If nothing moved after that, the last stratum to appear would keep one slot however large it grew. So slots also move whenever a reservoir can fairly hold one more record.
- **What is a reservoir's size while fewer records have been seen than there are slots?** It's taken to be its slots, full or empty. Every record is kept until the slots run out, and the empty ones are counted with the first stratum until another needs them. Before the first record there's no reservoir to count them with.
- **Whose spread?** The spec doesn't say, so the caller names one numeric field, or none. With none, slots go in proportion to size.
- **Who keeps a slot when there are more strata than slots?** The strata that appeared first. A later one is still counted, but it has no sample.

## Rules that must always hold
1. Within a stratum, every record seen has the same chance of being in the sample, however often slots have moved.
2. The reservoirs' sizes add up to the capacity, and no slot is empty once that many records have been seen.
3. While there are no more strata than slots, every stratum has at least one record in the sample.
4. Every record seen is counted in exactly one stratum, and can only be sampled there.
5. A stratum's weights add up to the number of records seen in it.
6. A slot is always taken from the stratum where Neyman allocation values it least.
