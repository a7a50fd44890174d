// With few losses to choose from, ties are common.
type Small = u64 where it <= 2
type Step = push | set(u8, (Small, Small)?)

test "the donor is the one that a search of every stratum finds" (steps: List<Step>) {
  var ranking = Ranking.new(), losses = List<Loss?>()
  for step in List.filled(each(1, 12), Step.push) + steps {
    match step {
      :push => {
        ranking.push()
        losses.push(none)
      }
      :set(pick, small) => {
        position = Int(pick) % losses.size
        losses[position] = small.map(pair => (u64(pair.0), u64(pair.1)))
        ranking.set(position, losses[position])
      }
    }

    var best: Donor? = none
    for position, each_loss in losses {
      loss = each_loss else continue
      if best is some(donor) and donor.loss < loss { continue }
      best = Donor { position, loss }
    }

    expect ranking.donor() == best
  }
}
