// With few ranks to choose from, ties are common.
type Small = u64 where it <= 2
type Step = push | set(u8, (Bool, Small, Small, Small)?)

test "the donor is the one that a search of every stratum finds" (steps: List<Step>) {
  var ranking = Ranking.new(), ranks = List<Rank?>()
  for step in List.filled(each(1, 12), Step.push) + steps {
    match step {
      :push => {
        ranking.push()
        ranks.push(none)
      }
      :set(pick, small) => {
        position = Int(pick) % ranks.size
        ranks[position] = small.map(parts => Rank {
          has_none_spare: parts.0,
          below_least: Int(parts.1),
          loss: (u64(parts.2), u64(parts.3)),
        })

        ranking.set(position, ranks[position])
      }
    }

    var best: Donor? = none
    for position, each_rank in ranks {
      rank = each_rank else continue
      if best is some(donor) and donor.rank < rank { continue }
      best = Donor { position, rank }
    }

    expect first_in_line(ranking) == best
  }
}
