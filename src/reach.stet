// How far the outstanding ballots can carry the candidates.
import ./contest { Positive, Total }

// Each candidate's votes, from the most to the fewest.
pub type Ranked = List<Total> where every i in 1..it.size { it[i - 1] >= it[i] }

// Whether up to `ballots` more ballots could turn `votes` into `final`. A ballot gives a candidate
// at most one vote, and may leave any of its votes unused.
pub spec fn can_become(votes: [Int], final: [Int], ballots: Int, votes_per_ballot: Int) -> Bool {
  final.size == votes.size
    and (every i in 0..votes.size { votes[i] <= final[i] <= votes[i] + ballots })
    and final.sum() - votes.sum() <= ballots * votes_per_ballot
}

// The votes that it takes to bring all of these candidates up to `target`.
pub spec fn shortfall(votes: [Int], target: Int) -> Int {
  votes.sum(total => max(target - total, 0))
}

pub spec fn can_lift(votes: [Int], target: Int, ballots: Int, votes_per_ballot: Int) -> Bool {
  (every total in votes { target - total <= ballots })
    and shortfall(votes, target) <= ballots * votes_per_ballot
}

// Returns the most candidates who could all finish with `target` votes or more. They have to share
// the outstanding ballots, so this can be fewer than those who could each get there.
pub fn most_reaching(
  votes: Ranked,
  target: Int,
  ballots: Total,
  votes_per_ballot: Positive,
) -> Size {
  claim never panics

  // That many of the leaders can be lifted to the target, and one more can't.
  claim result <= votes.size and can_lift(votes[..result], target, ballots, votes_per_ballot)
  claim result == votes.size or not can_lift(votes[..result + 1], target, ballots, votes_per_ballot)

  // The leaders are the cheapest to lift, so lift them until the ballots run out.
  var unspent = i128(ballots) * votes_per_ballot
  for lifted, total in votes {
    invariant unspent == ballots * votes_per_ballot - shortfall(votes[..lifted], target)

    needed = max(i128(target) - total, 0)
    if needed > ballots or needed > unspent { return lifted }
    unspent -= needed
  }

  votes.size
}

// However the outstanding ballots are cast, no more than `most_reaching` candidates reach a target.
pub proof fn no_more_can_reach(
  votes: Ranked,
  target: Int,
  ballots: Total,
  votes_per_ballot: Positive,
  final: [Int],
) {
  require can_become(votes, final, ballots, votes_per_ballot)
  claim final.count(total => total >= target)
    <= most_reaching(votes, target, ballots, votes_per_ballot)

  lifted = most_reaching(votes, target, ballots, votes_per_ballot)
  if lifted < votes.size {
    // Either the next candidate is out of reach alone, or the ballots run out before them.
    price = target - votes[lifted]
    if price > ballots {
      prove every i in lifted..votes.size { final[i] < target }
    } else {
      cost_of_reaching(votes, final, target, lifted, votes.size)
    }
  }
}

// Among the first `n` candidates, each one who reaches the target beyond the first `lifted` costs
// at least as much as the cheapest of those who were left out.
proof fn cost_of_reaching(votes: [Int], final: [Int], target: Int, lifted: Int, n: Int) {
  require 0 <= lifted < votes.size, 0 <= n <= votes.size, final.size == votes.size
  require votes[lifted] < target
  require every i in 0..votes.size { votes[i] <= final[i] }
  require every i in 0..lifted { votes[i] >= votes[lifted] }
  require every i in lifted..votes.size { votes[i] <= votes[lifted] }
  decreases n
  claim final[..n].sum() - votes[..n].sum()
    >= shortfall(votes[..min(n, lifted)], target)
      + (final[..n].count(total => total >= target) - min(n, lifted)) * (target - votes[lifted])

  if n > 0 { cost_of_reaching(votes, final, target, lifted, n - 1) }
}
