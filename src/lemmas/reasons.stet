// Why the obstacles are complete, and why their figures are right.
part of obstacles

// If the runoff's size is open, the first candidate who isn't sure of the threshold could win.
proof fn an_open_runoff_has_a_cause(now: Projection) {
  spec settled = now.fewest_filled()
  claim settled <= now.most_filled()
  claim if settled < now.most_filled() { settled < now.votes.size and now.may_be_elected(settled) }

  prove every total in now.votes {
    if now.must_have_enough(total) { now.may_have_enough(total) }
  }

  if settled < now.most_filled() {
    prove every i in settled..now.votes.size { now.votes[i] <= now.votes[settled] }
    prove every i in settled..now.votes.size {
      if now.may_have_enough(now.votes[i]) { now.may_have_enough(now.votes[settled]) }
    }

    a_count_needs_items(now.votes, settled, total => now.may_have_enough(total))
    prove now.may_have_enough(now.votes[settled])
    prove now.best_place(settled) <= settled + 1
  }
}

proof fn a_count_needs_items(votes: [Total], at: Int, is_counted: fn(Total) -> Bool) {
  require 0 <= at <= votes.size
  claim votes.count(is_counted) <= at or any i in at..votes.size { is_counted(votes[i]) }
}

// If enough candidates are sure of the threshold to fill the seats, whoever could take a seat from
// one of them could meet it too.
proof fn a_challenger_may_have_enough(now: Projection, rank: Size) {
  require rank < now.votes.size
  claim if now.fewest_filled() == now.rules.seats and now.best_place(rank) <= now.rules.seats {
    now.may_have_enough(now.votes[rank])
  }

  prove every total in now.votes {
    if now.must_have_enough(total) and total <= now.votes[rank] + now.outstanding + now.margin {
      now.may_have_enough(now.votes[rank])
    }
  }
}

proof fn is_sure_with_is_exact(now: Projection, rank: Size, gained: Total) {
  require rank < now.votes.size, gained <= now.outstanding
  claim is_sure_with(now, now.votes[rank], gained) == secures(now, rank, gained)

  worst = rivals_take_the_rest(now, rank, gained)
  taking_the_rest_is_possible(now, rank, gained)
  guarantees.is_enough_is_exact(
    now.rules,
    worst.votes[rank] - now.margin,
    worst.votes.sum(),
    worst.ballots,
  )
  if is_sure_with(now, now.votes[rank], gained) {
    prove every ending: Ending { not falls_short(now, rank, gained, ending) } by {
      taking_the_rest_is_worst(now, rank, gained, ending)
    }
  }
}

// The most votes that all of the candidates can gain, if one of them gains `gained`.
spec fn most_added(now: Projection, gained: Int) -> Int {
  min(now.outstanding * now.rules.votes_per_ballot, gained + now.outstanding * (now.votes.size - 1))
}

// Every outstanding ballot comes in, and all the votes that the candidate doesn't get go to rivals.
spec fn rivals_take_the_rest(now: Projection, rank: Int, gained: Int) -> Ending {
  Ending {
    votes: dealt(now.votes, rank, gained, most_added(now, gained) - gained, now.outstanding),
    ballots: now.ballots + now.outstanding,
  }
}

// Gives `own` votes to the candidate at `rank`, and deals `rest` to the others, up to `most` each.
spec fn dealt(votes: [Int], rank: Int, own: Int, rest: Int, most: Int) -> List<Int> {
  decreases votes.size

  last = votes.last() else return []
  at = votes.size - 1
  if at == rank {
    return dealt(votes[..at], rank, own, rest, most) + [last + own]
  }

  dealt(votes[..at], rank, own, rest - min(rest, most), most) + [last + min(rest, most)]
}

proof fn dealing_adds_up(votes: [Int], rank: Int, own: Int, rest: Int, most: Int) {
  spec others = if rank < votes.size { votes.size - 1 } else { votes.size }

  require rank >= 0, 0 <= own <= most, 0 <= rest <= most * others
  decreases votes.size

  spec after = dealt(votes, rank, own, rest, most)
  claim after.size == votes.size and (rank >= votes.size or after[rank] == votes[rank] + own)
  claim every i in 0..votes.size { votes[i] <= after[i] <= votes[i] + most }
  claim after.sum() == votes.sum() + rest + if rank < votes.size { own } else { 0 }

  at = votes.size - 1
  if at >= 0 {
    dealing_adds_up(
      votes[..at],
      rank,
      own,
      if at == rank { rest } else { rest - min(rest, most) },
      most,
    )
  }
}

proof fn taking_the_rest_is_possible(now: Projection, rank: Size, gained: Total) {
  require rank < now.votes.size, gained <= now.outstanding

  spec ending = rivals_take_the_rest(now, rank, gained)
  claim is_possible_ending(now, ending) and ending.votes[rank] == now.votes[rank] + gained
  claim ending.votes.sum() == now.all_votes + most_added(now, gained)

  dealing_adds_up(now.votes, rank, gained, most_added(now, gained) - gained, now.outstanding)
}

proof fn taking_the_rest_is_worst(now: Projection, rank: Size, gained: Total, ending: Ending) {
  require rank < now.votes.size, gained <= now.outstanding

  spec least = rivals_take_the_rest(now, rank, gained)
  claim if falls_short(now, rank, gained, ending) {
    not meets_threshold(now.rules, least, now.votes[rank] + gained - now.margin)
  }

  if falls_short(now, rank, gained, ending) {
    taking_the_rest_is_possible(now, rank, gained)
    added = ending.ballots - now.ballots
    extra = ending.votes[rank] - now.votes[rank] - gained
    guarantees.rivals_gain(now.votes, ending.votes, added, rank, now.votes.size)
    scaling_keeps_order(added, now.outstanding, now.votes.size - 1)

    // Any votes beyond those of the worst ending are the candidate's own, which can only help.
    prove ending.votes.sum() <= least.votes.sum() + extra
  }
}

// A candidate who may be elected is elected if every outstanding ballot is for them alone.
proof fn may_be_elected_is_exact(now: Projection, rank: Size) {
  require rank < now.votes.size, now.may_be_elected(rank)
  claim can_win(now, rank)

  most = now.votes[rank] + now.outstanding
  votes = now.votes.map(total => Int(total)).with_item_at(rank, most)
  best = Ending { votes, ballots: now.ballots + now.outstanding }
  guarantees.is_enough_is_exact(now.rules, most + now.margin, votes.sum(), best.ballots)

  // This is the ending that `can_win` asks for.
  prove is_possible_ending(now, best) and guarantees.wins(now.rules, best, rank, now.margin)
}
