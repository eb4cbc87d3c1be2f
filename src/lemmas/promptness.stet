// The two endings that are worst for a candidate, which show that the bounds on a winner are tight.
part of guarantees

// The nearest rivals get just enough votes to come within the margin.
spec fn rivals_catch_up(now: Projection, rank: Int) -> Ending {
  target = (now.votes.get(rank) else 0) - now.margin
  lifted = most_reaching(now.votes, target, now.outstanding, now.rules.votes_per_ballot)
  Ending {
    votes: now.votes[..lifted].map(total => max(total, target)) + now.votes[lifted..],
    ballots: now.ballots + now.outstanding,
  }
}

proof fn catching_up_is_worst_for_place(now: Projection, rank: Size) {
  require rank < now.votes.size

  spec ending = rivals_catch_up(now, rank)
  claim is_possible_ending(now, ending) and ending.votes[rank] == now.votes[rank]
  claim ending.votes.count(total => total >= now.votes[rank] - now.margin) >= now.worst_place(rank)

  target = now.votes[rank] - now.margin
  lifted = now.worst_place(rank)
  raised = now.votes[..lifted].map(total => max(total, target))
  raising_costs_the_shortfall(now.votes[..lifted], target)
  prove now.votes.sum() == now.votes[..lifted].sum() + now.votes[lifted..].sum()
  prove raised.count(total => total >= target) == lifted
}

proof fn raising_costs_the_shortfall(votes: [Int], target: Int) {
  claim votes.map(total => max(total, target)).sum() == votes.sum() + shortfall(votes, target)
}

// Every outstanding ballot is cast for as many rivals as it may name.
spec fn rivals_take_all(now: Projection, rank: Int) -> Ending {
  rivals = min(now.rules.votes_per_ballot, now.votes.size - 1)
  Ending {
    votes: boosted(now.votes, rank, rivals, now.outstanding),
    ballots: now.ballots + now.outstanding,
  }
}

// Adds `extra` to the first `rivals` totals, not counting the one at `rank`.
spec fn boosted(votes: [Int], rank: Int, rivals: Int, extra: Int) -> List<Int> {
  decreases votes.size

  last = votes.last() else return []
  at = votes.size - 1
  is_boosted = at != rank and (if rank < at { at - 1 } else { at }) < rivals
  boosted(votes[..at], rank, rivals, extra) + [if is_boosted { last + extra } else { last }]
}

proof fn boosting_adds_up(votes: [Int], rank: Int, rivals: Int, extra: Int) {
  require rank >= 0, rivals >= 0, extra >= 0
  decreases votes.size

  spec after = boosted(votes, rank, rivals, extra)
  spec others = if rank < votes.size { votes.size - 1 } else { votes.size }
  claim after.size == votes.size and (rank >= votes.size or after[rank] == votes[rank])
  claim every i in 0..votes.size { votes[i] <= after[i] <= votes[i] + extra }
  claim after.sum() == votes.sum() + extra * min(rivals, others)

  if votes.size > 0 {
    boosting_adds_up(votes[..votes.size - 1], rank, rivals, extra)
  }
}

proof fn taking_all_is_worst_for_share(now: Projection, rank: Size) {
  require rank < now.votes.size

  spec ending = rivals_take_all(now, rank)
  claim is_possible_ending(now, ending) and ending.votes[rank] == now.votes[rank]
  claim now.must_have_enough(now.votes[rank])
    == meets_threshold(now.rules, ending, now.votes[rank] - now.margin)

  rivals = min(now.rules.votes_per_ballot, now.votes.size - 1)
  boosting_adds_up(now.votes, rank, rivals, now.outstanding)
  scaling_keeps_order(rivals, now.rules.votes_per_ballot, now.outstanding)
  is_enough_is_exact(now.rules, now.votes[rank] - now.margin, ending.votes.sum(), ending.ballots)
}
