// Exact fractions, for adding up chances in a proof.

pub spec data Fraction { top: Int, bottom: Int }

pub spec fn whole(number: Int) -> Fraction { Fraction { top: number, bottom: 1 } }

// This is false if either divides by zero.
pub spec fn Fraction.equals(self, other: Fraction) -> Bool {
  @bottom > 0 and other.bottom > 0 and @top * other.bottom == other.top * @bottom
}

pub spec fn Fraction.plus(self, other: Fraction) -> Fraction {
  Fraction { top: @top * other.bottom + other.top * @bottom, bottom: @bottom * other.bottom }
}

// Multiplies by `part / total`.
pub spec fn Fraction.times(self, part: Int, total: Int) -> Fraction {
  Fraction { top: @top * part, bottom: @bottom * total }
}

// The average, if it's `won` with a chance of `wins` in `total`, and otherwise `lost`.
pub spec fn mix(won: Fraction, lost: Fraction, wins: Int, total: Int) -> Fraction {
  won.times(wins, total).plus(lost.times(total - wins, total))
}

pub proof fn equals_carries(a: Fraction, b: Fraction, c: Fraction) {
  require a.equals(b), b.equals(c)
  claim a.equals(c)
}

pub proof fn tops_add(a: Fraction, b: Fraction, c: Fraction, d: Fraction) {
  require a.equals(c), b.equals(d), c.bottom == d.bottom
  claim a.plus(b).equals(Fraction { top: c.top + d.top, bottom: c.bottom })
}

pub proof fn mixes_agree(
  a: Fraction,
  b: Fraction,
  c: Fraction,
  d: Fraction,
  wins: Int,
  total: Int,
) {
  require a.equals(c), b.equals(d), total > 0
  claim mix(a, b, wins, total).equals(mix(c, d, wins, total))

  sums_agree(
    a.times(wins, total),
    b.times(total - wins, total),
    c.times(wins, total),
    d.times(total - wins, total),
  )
}

proof fn sums_agree(a: Fraction, b: Fraction, c: Fraction, d: Fraction) {
  require a.equals(c), b.equals(d)
  claim a.plus(b).equals(c.plus(d))
}

pub proof fn mix_shifts(
  won: Fraction,
  lost: Fraction,
  wins: Int,
  total: Int,
  value: Fraction,
  shift: Int,
) {
  require mix(won, lost, wins, total).equals(value)
  claim mix(won.plus(whole(shift)), lost.plus(whole(shift)), wins, total)
    .equals(value.plus(whole(shift)))
}

pub proof fn mean_shifts(top: Int, bottom: Int, count: Int, value: Fraction, shift: Int) {
  require Fraction { top, bottom }.times(1, count).equals(value)
  claim Fraction { top: top + count * shift * bottom, bottom }.times(1, count)
    .equals(value.plus(whole(shift)))
}

pub proof fn mix_equals(won: Int, lost: Int, bottom: Int, wins: Int, total: Int, value: Fraction) {
  require bottom > 0,
    total > 0,
    Fraction { top: won * wins + lost * (total - wins), bottom: bottom * total }.equals(value)
  claim mix(Fraction { top: won, bottom }, Fraction { top: lost, bottom }, wins, total)
    .equals(value)
}
