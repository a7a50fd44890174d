// Keeps track of which stratum would lose least by giving up a slot, so that finding it doesn't
// take a pass over them all.

import ./neyman { Loss }

// Of two strata that would lose the same, the one that appeared later gives way.
pub data Donor { position: Size, loss: Loss }

// The strata form a binary tree, in which 2i + 1 and 2i + 2 are below i. `cheapest[i]` is the best
// donor among i and all that's below it.
pub type Ranking { pub readonly losses: List<Loss?>, cheapest: List<Donor?> }
  claim @cheapest.size == @losses.size
  claim every at in 0..@losses.size { @cheapest[at] == cheapest_from(@losses, @cheapest, at) }

pub fn Ranking.new() -> Ranking { Ranking { losses: [], cheapest: [] } }

// Adds a stratum that has no slot to spare.
pub fn Ranking.push(edit self) {
  claim @losses == old @losses + [none]

  @losses.push(none)
  @cheapest.push(none)
}

pub fn Ranking.set(edit self, position: Size, loss: Loss?) {
  require position < @losses.size
  claim @losses.size == old @losses.size and @losses[position] == loss
  claim every at in 0..@losses.size { at == position or @losses[at] == (old @losses)[at] }

  @losses[position] = loss
  var at = position
  loop {
    invariant every other in 0..@losses.size {
      other == at or @cheapest[other] == cheapest_from(@losses, @cheapest, other)
    }

    decreases at

    donor = cheapest_from(@losses, @cheapest, at)
    if @cheapest[at] == donor { return }
    @cheapest[at] = donor
    if at == 0 { return }
    at = (at - 1) / 2
  }
}

// Returns none only if no stratum has a slot to spare.
pub fn Ranking.donor(self) -> Donor? {
  claim if result is some(donor) {
    donor.position < @losses.size and @losses[donor.position] == donor.loss
  }

  claim every at in 0..@losses.size {
    if @losses[at] is some(loss) {
      result is some(donor) and gives_way(donor.loss, donor.position, loss, at)
    }
  }

  proof if @losses.size > 0 { names_a_stratum(self, 0) }
  prove every at in 0..@losses.size { is_no_dearer(@cheapest[0], @cheapest[at]) } by {
    root_is_cheapest(self, at)
  }

  try @cheapest.first()
}

fn cheapest_from(losses: [Loss?], cheapest: [Donor?], at: Size) -> Donor? {
  require at < losses.size, cheapest.size == losses.size

  var best = losses[at].map(loss => Donor { position: at, loss })
  if 2 * at + 1 < cheapest.size { best = cheaper(best, cheapest[2 * at + 1]) }
  if 2 * at + 2 < cheapest.size { best = cheaper(best, cheapest[2 * at + 2]) }
  best
}

fn cheaper(first: Donor?, second: Donor?) -> Donor? {
  a = first else return second
  b = second else return first
  if (a.loss, b.position) < (b.loss, a.position) { a } else { b }
}

// Whether the stratum at `position` should give up a slot no later than the one at `other`.
pub spec fn gives_way(loss: Loss, position: Int, other_loss: Loss, other: Int) -> Bool {
  loss < other_loss or (loss == other_loss and position >= other)
}

spec fn is_no_dearer(first: Donor?, second: Donor?) -> Bool {
  b = second else return true
  first is some(a) and gives_way(a.loss, a.position, b.loss, b.position)
}

proof fn names_a_stratum(ranking: Ranking, at: Size) {
  require at < ranking.losses.size
  claim if ranking.cheapest[at] is some(donor) {
    donor.position < ranking.losses.size and ranking.losses[donor.position] == donor.loss
  }

  decreases ranking.losses.size - at

  if 2 * at + 1 < ranking.losses.size { names_a_stratum(ranking, 2 * at + 1) }
  if 2 * at + 2 < ranking.losses.size { names_a_stratum(ranking, 2 * at + 2) }
}

proof fn root_is_cheapest(ranking: Ranking, at: Size) {
  require at < ranking.losses.size
  claim is_no_dearer(ranking.cheapest[0], ranking.cheapest[at])
  decreases at

  if at > 0 { root_is_cheapest(ranking, (at - 1) / 2) }
}
