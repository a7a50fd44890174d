// How many records there are to a slot. It's kept as a fraction, so that ties are exact.

// With no slots, or fewer than none, a load is heavier than any that has some.
pub data Load { records: Size, slots: Int }

pub type FiniteLoad = Load where it.slots >= 1

pub fn Load.reaches(self, level: FiniteLoad) -> Bool {
  i128(@records) * level.slots >= i128(level.records) * @slots
}
