// How many records there are to a slot. It's kept as a fraction, so that ties are exact.

import ./min_tree { Keyed }

// With no slots, or fewer than none, a load is heavier than any that has some.
pub data Load { records: Size, slots: Int }

pub type FiniteLoad = Load where it.slots >= 1

pub fn Load.reaches(self, level: FiniteLoad) -> Bool {
  i128(@records) * level.slots >= i128(level.records) * @slots
}

pub FiniteLoad is Keyed {
  Key = FiniteLoad
  fn key(self, _position: Size) -> FiniteLoad { self }
  fn is_at_most(first: FiniteLoad, second: FiniteLoad) -> Bool { second.reaches(first) }
}
