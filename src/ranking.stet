// Keeps track of which stratum is first in line to give up a slot, so that finding it doesn't take
// a pass over them all.

import ./min_tree { Keyed, MinTree }
import ./neyman { Loss }

// A stratum's place in line. The lowest goes first, and the parts are compared in this order.
pub data Rank { has_none_spare: Bool, below_least: Int, loss: Loss }

Rank is Ordered

pub data Donor { position: Size, rank: Rank }

// Of two strata with the same rank, the one that appeared later gives way.
pub Rank is Keyed {
  Key = Donor
  fn key(self, position: Size) -> Donor { Donor { position, rank: self } }
  fn is_at_most(first: Donor, second: Donor) -> Bool {
    (first.rank, second.position) <= (second.rank, first.position)
  }
}

// Each stratum's rank, if it can give up a slot.
pub type Ranking = MinTree<Rank>

// Returns none only if no stratum has a rank.
pub fn first_in_line(ranking: Ranking) -> Donor? {
  claim if result is some(donor) {
    donor.position < ranking.items.size and ranking.items[donor.position] == donor.rank
  }

  claim every at in 0..ranking.items.size {
    if ranking.items[at] is some(rank) {
      result is some(donor) and gives_way(donor.rank, donor.position, rank, at)
    }
  }

  proof if ranking.items.size > 0 { min_tree.lowest_is_an_item(ranking, 0) }
  prove every at in 0..ranking.items.size {
    min_tree.is_no_higher<Rank>(ranking.lowest[0], min_tree.key_at(ranking.items, at))
  } by {
    min_tree.root_is_lowest(ranking, at)
  }

  try ranking.lowest.first()
}

// Whether the stratum at `position` should give up a slot no later than the one at `other`. It
// spells out the order of a rank's parts, so that reordering the fields would fail a proof.
pub spec fn gives_way(rank: Rank, position: Int, other_rank: Rank, other: Int) -> Bool {
  parts = (rank.has_none_spare, rank.below_least, rank.loss)
  other_parts = (other_rank.has_none_spare, other_rank.below_least, other_rank.loss)
  parts < other_parts or (parts == other_parts and position >= other)
}
