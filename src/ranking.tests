// With few costs to choose from, ties are common.
type Small = u64 where it <= 2
type Step = push | set(u8, (Bool, Small, Small, Small)?)

test "the donor is the one that a search of every stratum finds" (steps: List<Step>) {
  var ranking = Ranking.new(), costs = List<Cost?>()
  for step in List.filled(each(1, 12), Step.push) + steps {
    match step {
      :push => {
        ranking.push()
        costs.push(none)
      }
      :set(pick, small) => {
        position = Int(pick) % costs.size
        costs[position] = small.map(parts => (parts.0, Int(parts.1), (u64(parts.2), u64(parts.3))))
        ranking.set(position, costs[position])
      }
    }

    var best: Donor? = none
    for position, each_cost in costs {
      cost = each_cost else continue
      if best is some(donor) and donor.cost < cost { continue }
      best = Donor { position, cost }
    }

    expect ranking.donor() == best
  }
}
