// Keeps track of which stratum could give up a slot at the least cost, so that finding it doesn't
// take a pass over them all.

import ./neyman { Loss }

// Whether a stratum would fall short of half its share by size, then how far it would of the least,
// and then what it would lose. One that can't give up a slot at all has no cost.
pub type Cost = (Bool, Int, Loss)

// Of two strata with the same cost, the one that appeared later gives way.
pub data Donor { position: Size, cost: Cost }

// The strata form a binary tree, in which 2i + 1 and 2i + 2 are below i. `cheapest[i]` is the best
// donor among i and all that's below it.
pub type Ranking { pub readonly costs: List<Cost?>, cheapest: List<Donor?> }
  claim @cheapest.size == @costs.size
  claim every at in 0..@costs.size { @cheapest[at] == cheapest_from(@costs, @cheapest, at) }

pub fn Ranking.new() -> Ranking { Ranking { costs: [], cheapest: [] } }

// Adds a stratum that has no cost.
pub fn Ranking.push(edit self) {
  claim @costs == old @costs + [none]

  @costs.push(none)
  @cheapest.push(none)
}

pub fn Ranking.set(edit self, position: Size, cost: Cost?) {
  require position < @costs.size
  claim @costs.size == old @costs.size and @costs[position] == cost
  claim every at in 0..@costs.size { at == position or @costs[at] == (old @costs)[at] }

  if @costs[position] == cost { return }
  @costs[position] = cost
  var at = position
  loop {
    invariant every other in 0..@costs.size {
      other == at or @cheapest[other] == cheapest_from(@costs, @cheapest, other)
    }

    decreases at

    donor = cheapest_from(@costs, @cheapest, at)
    if @cheapest[at] == donor { return }
    @cheapest[at] = donor
    if at == 0 { return }
    at = (at - 1) / 2
  }
}

// Returns none only if no stratum has a cost.
pub fn Ranking.donor(self) -> Donor? {
  claim if result is some(donor) {
    donor.position < @costs.size and @costs[donor.position] == donor.cost
  }

  claim every at in 0..@costs.size {
    if @costs[at] is some(cost) {
      result is some(donor) and gives_way(donor.cost, donor.position, cost, at)
    }
  }

  proof if @costs.size > 0 { names_a_stratum(self, 0) }
  prove every at in 0..@costs.size { is_no_dearer(@cheapest[0], @cheapest[at]) } by {
    root_is_cheapest(self, at)
  }

  try @cheapest.first()
}

fn cheapest_from(costs: [Cost?], cheapest: [Donor?], at: Size) -> Donor? {
  require at < costs.size, cheapest.size == costs.size

  var best = costs[at].map(cost => Donor { position: at, cost })
  if 2 * at + 1 < cheapest.size { best = cheaper(best, cheapest[2 * at + 1]) }
  if 2 * at + 2 < cheapest.size { best = cheaper(best, cheapest[2 * at + 2]) }
  best
}

fn cheaper(first: Donor?, second: Donor?) -> Donor? {
  a = first else return second
  b = second else return first
  if (a.cost, b.position) < (b.cost, a.position) { a } else { b }
}

// Whether the stratum at `position` should give up a slot no later than the one at `other`.
pub spec fn gives_way(cost: Cost, position: Int, other_cost: Cost, other: Int) -> Bool {
  cost < other_cost or (cost == other_cost and position >= other)
}

spec fn is_no_dearer(first: Donor?, second: Donor?) -> Bool {
  b = second else return true
  first is some(a) and gives_way(a.cost, a.position, b.cost, b.position)
}

proof fn names_a_stratum(ranking: Ranking, at: Size) {
  require at < ranking.costs.size
  claim if ranking.cheapest[at] is some(donor) {
    donor.position < ranking.costs.size and ranking.costs[donor.position] == donor.cost
  }

  decreases ranking.costs.size - at

  if 2 * at + 1 < ranking.costs.size { names_a_stratum(ranking, 2 * at + 1) }
  if 2 * at + 2 < ranking.costs.size { names_a_stratum(ranking, 2 * at + 2) }
}

proof fn root_is_cheapest(ranking: Ranking, at: Size) {
  require at < ranking.costs.size
  claim is_no_dearer(ranking.cheapest[0], ranking.cheapest[at])
  decreases at

  if at > 0 { root_is_cheapest(ranking, (at - 1) / 2) }
}
