// Keeps track of which stratum is first in line to give up a slot, so that finding it doesn't take
// a pass over them all.

import ./neyman { Loss }

// A stratum's place in line. The lowest goes first, and the parts are compared in this order.
pub data Rank { has_none_spare: Bool, below_least: Int, loss: Loss }

Rank is Ordered

// Of two strata with the same rank, the one that appeared later gives way.
pub data Donor { position: Size, rank: Rank }

// The strata form a binary tree, in which 2i + 1 and 2i + 2 are below i. `lowest[i]` is the best
// donor among i and all that's below it.
pub type Ranking { pub readonly ranks: List<Rank?>, lowest: List<Donor?> }
  claim @lowest.size == @ranks.size
  claim every at in 0..@ranks.size { @lowest[at] == lowest_from(@ranks, @lowest, at) }

pub fn Ranking.new() -> Ranking { Ranking { ranks: [], lowest: [] } }

// Adds a stratum that has no rank.
pub fn Ranking.push(edit self) {
  claim @ranks == old @ranks + [none]

  @ranks.push(none)
  @lowest.push(none)
}

pub fn Ranking.set(edit self, position: Size, rank: Rank?) {
  require position < @ranks.size
  claim @ranks.size == old @ranks.size and @ranks[position] == rank
  claim every at in 0..@ranks.size { at == position or @ranks[at] == (old @ranks)[at] }

  if @ranks[position] == rank { return }
  @ranks[position] = rank
  var at = position
  loop {
    invariant every other in 0..@ranks.size {
      other == at or @lowest[other] == lowest_from(@ranks, @lowest, other)
    }

    decreases at

    donor = lowest_from(@ranks, @lowest, at)
    if @lowest[at] == donor { return }
    @lowest[at] = donor
    if at == 0 { return }
    at = (at - 1) / 2
  }
}

// Returns none only if no stratum has a rank.
pub fn Ranking.donor(self) -> Donor? {
  claim if result is some(donor) {
    donor.position < @ranks.size and @ranks[donor.position] == donor.rank
  }

  claim every at in 0..@ranks.size {
    if @ranks[at] is some(rank) {
      result is some(donor) and gives_way(donor.rank, donor.position, rank, at)
    }
  }

  proof if @ranks.size > 0 { names_a_stratum(self, 0) }
  prove every at in 0..@ranks.size { is_no_higher(@lowest[0], @lowest[at]) } by {
    root_is_lowest(self, at)
  }

  try @lowest.first()
}

fn lowest_from(ranks: [Rank?], lowest: [Donor?], at: Size) -> Donor? {
  require at < ranks.size, lowest.size == ranks.size

  var best = ranks[at].map(rank => Donor { position: at, rank })
  if 2 * at + 1 < lowest.size { best = lower(best, lowest[2 * at + 1]) }
  if 2 * at + 2 < lowest.size { best = lower(best, lowest[2 * at + 2]) }
  best
}

fn lower(first: Donor?, second: Donor?) -> Donor? {
  a = first else return second
  b = second else return first
  if (a.rank, b.position) < (b.rank, a.position) { a } else { b }
}

// Whether the stratum at `position` should give up a slot no later than the one at `other`.
pub spec fn gives_way(rank: Rank, position: Int, other_rank: Rank, other: Int) -> Bool {
  rank < other_rank or (rank == other_rank and position >= other)
}

spec fn is_no_higher(first: Donor?, second: Donor?) -> Bool {
  b = second else return true
  first is some(a) and gives_way(a.rank, a.position, b.rank, b.position)
}

proof fn names_a_stratum(ranking: Ranking, at: Size) {
  require at < ranking.ranks.size
  claim if ranking.lowest[at] is some(donor) {
    donor.position < ranking.ranks.size and ranking.ranks[donor.position] == donor.rank
  }

  decreases ranking.ranks.size - at

  if 2 * at + 1 < ranking.ranks.size { names_a_stratum(ranking, 2 * at + 1) }
  if 2 * at + 2 < ranking.ranks.size { names_a_stratum(ranking, 2 * at + 2) }
}

proof fn root_is_lowest(ranking: Ranking, at: Size) {
  require at < ranking.ranks.size
  claim is_no_higher(ranking.lowest[0], ranking.lowest[at])
  decreases at

  if at > 0 { root_is_lowest(ranking, (at - 1) / 2) }
}
