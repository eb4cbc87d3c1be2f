// Why each of the projection's bounds holds in every ending.
part of guarantees

proof fn runoff_shrinks(rules: Rules, fewer: Int, more: Int) {
  require 0 <= fewer <= more <= rules.seats
  claim rules.last_surviving_place(fewer) >= rules.last_surviving_place(more)
}

pub proof fn places_are_bounded(now: Projection, rank: Size, ending: Ending, place: Int) {
  require is_possible_ending(now, ending), could_place(ending, rank, now.margin, place)
  claim now.best_place(rank) <= place <= now.worst_place(rank)

  no_more_can_reach(
    now.votes,
    now.votes[rank] - now.margin,
    now.outstanding,
    now.rules.votes_per_ballot,
    ending.votes,
  )
}

proof fn threshold_is_bounded(now: Projection, rank: Size, ending: Ending, error: Int) {
  require is_possible_ending(now, ending), rank < now.votes.size, -now.margin <= error <= now.margin

  spec meets = meets_threshold(now.rules, ending, ending.votes[rank] + error)
  claim if now.must_have_enough(now.votes[rank]) { meets }
  claim if meets { now.may_have_enough(now.votes[rank]) }

  (votes, all_votes, most) = (now.votes[rank], now.votes.sum(), now.outstanding)
  added = ending.ballots - now.ballots
  gained = ending.votes[rank] - votes
  rival_votes = most * min(now.rules.votes_per_ballot, now.votes.size - 1)
  prove gained <= ending.votes.sum() - all_votes <= gained + rival_votes by {
    rivals_gain(now.votes, ending.votes, added, rank, now.votes.size)
  }

  worst = Share {
    votes: votes - now.margin,
    all_votes: all_votes + rival_votes,
    ballots: now.ballots + most,
  }

  actual = Share {
    votes: votes + gained + error,
    all_votes: ending.votes.sum(),
    ballots: ending.ballots,
  }

  best = Share {
    votes: votes + most + now.margin,
    all_votes: all_votes + most,
    ballots: now.ballots + most,
  }

  own_ballots_help(now.rules, worst, actual, gained)
  own_ballots_help(now.rules, actual, best, most - gained)
  is_enough_is_exact(now.rules, worst.votes, worst.all_votes, worst.ballots)
}

pub proof fn is_enough_is_exact(rules: Rules, votes: Int, all_votes: i128, ballots: Int) {
  require Int.min_value() <= votes <= Int.max_value(), 0 <= ballots <= Int.max_value()
  claim rules.is_enough(votes, all_votes, ballots)
    == is_share_enough(rules, votes, all_votes, ballots)
}

spec data Share { votes: Int, all_votes: Int, ballots: Int }

// A share that's enough stays so when `extra` more ballots are all for that candidate.
proof fn own_ballots_help(rules: Rules, before: Share, after: Share, extra: Int) {
  require extra >= 0, after.votes >= before.votes + extra
  require after.all_votes <= before.all_votes + extra, after.ballots <= before.ballots + extra
  claim if is_share_enough(rules, before.votes, before.all_votes, before.ballots) {
    is_share_enough(rules, after.votes, after.all_votes, after.ballots)
  }
}

// What the first `n` candidates gain between them, leaving out the one at `rank`.
pub proof fn rivals_gain(votes: [Int], final: [Int], added: Int, rank: Int, n: Int) {
  require 0 <= rank < votes.size, 0 <= n <= votes.size, final.size == votes.size
  require every i in 0..votes.size { votes[i] <= final[i] <= votes[i] + added }
  decreases n

  spec own = if rank < n { final[rank] - votes[rank] } else { 0 }
  spec rivals = if rank < n { n - 1 } else { n }
  claim 0 <= final[..n].sum() - votes[..n].sum() - own <= added * rivals

  if n > 0 { rivals_gain(votes, final, added, rank, n - 1) }
}

pub proof fn filled_is_bounded(now: Projection, ending: Ending, error: Int) {
  require is_possible_ending(now, ending), -now.margin <= error <= now.margin

  spec meeting = ending.votes.count(total => meets_threshold(now.rules, ending, total + error))
  claim now.fewest_filled() <= min(now.rules.seats, meeting) <= now.most_filled()

  prove every rank in 0..now.votes.size {
    meets = meets_threshold(now.rules, ending, ending.votes[rank] + error)
    (meets or not now.must_have_enough(now.votes[rank]))
      and (now.may_have_enough(now.votes[rank]) or not meets)
  } by {
    threshold_is_bounded(now, rank, ending, error)
  }
}
