// What a label promises about the finished count. The spec functions here say how an election is
// decided once every ballot is in, and share no code with the projection that they judge.
part lemmas/safety, lemmas/promptness

import ./contest { Rules, hundred_percent }
import ./projection { Label, Projection }
import ./reach { can_become, most_reaching, no_more_can_reach, shortfall }

// One way that the count could end.
pub spec data Ending { votes: List<Int>, ballots: Int }

pub spec fn is_possible_ending(now: Projection, ending: Ending) -> Bool {
  added = ending.ballots - now.ballots
  0 <= added <= now.outstanding
    and can_become(now.votes, ending.votes, added, now.rules.votes_per_ballot)
}

// The places that a candidate could be given, if each gap of `margin` or less could go either way.
pub spec fn could_place(ending: Ending, rank: Int, margin: Int, place: Int) -> Bool {
  0 <= rank < ending.votes.size
    and place > ending.votes.count(total => total > ending.votes[rank] + margin)
    and place <= ending.votes.count(total => total >= ending.votes[rank] - margin)
}

pub spec fn meets_threshold(rules: Rules, ending: Ending, votes: Int) -> Bool {
  is_share_enough(rules, votes, ending.votes.sum(), ending.ballots)
}

spec fn is_share_enough(rules: Rules, votes: Int, all_votes: Int, ballots: Int) -> Bool {
  :majority(majority) = rules.rule else return rules.rule is :plurality
  surplus = match majority.of {
    :votes => votes * rules.votes_per_ballot * hundred_percent - all_votes * majority.percent.units
    :ballots => votes * hundred_percent - ballots * majority.percent.units
  }

  surplus > 0 or (majority.inclusive and surplus == 0)
}

// The seats that are won in this round.
pub spec fn seats_filled(rules: Rules, ending: Ending, error: Int) -> Int {
  min(rules.seats, ending.votes.count(total => meets_threshold(rules, ending, total + error)))
}

// What becomes of the candidate in `place`, if the totals that are held against the threshold are
// off by `error` votes.
pub spec fn outcome(rules: Rules, ending: Ending, rank: Int, place: Int, error: Int) -> Label {
  votes = ending.votes.get(rank) else 0
  if place <= rules.seats and meets_threshold(rules, ending, votes + error) { return :elected }

  filled = seats_filled(rules, ending, error)
  advancing = match rules.rule {
    :plurality => 0
    :majority(majority) => (rules.seats - filled) * majority.advance_per_seat
    :primary(primary) => rules.seats * primary.advance_per_seat
  }

  if place <= filled + advancing { :advancing } else { :eliminated }
}

// A label other than undecided is what happens, however the outstanding ballots are cast, whoever
// wins the ties, and whichever way anything within the margin goes.
pub proof fn no_call_is_overturned(
  now: Projection,
  rank: Size,
  ending: Ending,
  place: Int,
  error: Int,
) {
  require is_possible_ending(now, ending), could_place(ending, rank, now.margin, place)
  require -now.margin <= error <= now.margin
  claim now.label(rank) == :undecided
    or now.label(rank) == outcome(now.rules, ending, rank, place, error)

  places_are_bounded(now, rank, ending, place)
  threshold_is_bounded(now, rank, ending, error)
  filled_is_bounded(now, ending, error)
  meeting = ending.votes.count(total => meets_threshold(now.rules, ending, total + error))
  filled = min(now.rules.seats, meeting)
  runoff_shrinks(now.rules, now.fewest_filled(), filled)
  runoff_shrinks(now.rules, filled, now.most_filled())
  runoff_shrinks(now.rules, filled, now.rules.seats)
}

// A candidate who isn't named a winner loses in one of two endings, if ties and all that's within
// the margin go against them. So the call couldn't safely come any sooner.
pub proof fn no_winner_is_kept_waiting(now: Projection, rank: Size) {
  require rank < now.votes.size
  claim now.label(rank) == :elected
    or denies_seat(now, rank, rivals_catch_up(now, rank))
    or denies_seat(now, rank, rivals_take_all(now, rank))

  catching_up_is_worst_for_place(now, rank)
  taking_all_is_worst_for_share(now, rank)
}

spec fn denies_seat(now: Projection, rank: Int, ending: Ending) -> Bool {
  is_possible_ending(now, ending) and loses(now.rules, ending, rank, now.margin)
}

pub spec fn loses(rules: Rules, ending: Ending, rank: Int, margin: Int) -> Bool {
  own = ending.votes.get(rank) else return false
  place = ending.votes.count(total => total >= own - margin)
  outcome(rules, ending, rank, place, -margin) != :elected
}

pub spec fn wins(rules: Rules, ending: Ending, rank: Int, margin: Int) -> Bool {
  own = ending.votes.get(rank) else return false
  place = 1 + ending.votes.count(total => total > own + margin)
  outcome(rules, ending, rank, place, margin) == :elected
}

// The harms that a false call would do, stated without the rules above.

// Fewer rivals than there are seats can finish ahead of a named winner, level, or within the
// margin.
pub proof fn a_winner_is_never_caught(now: Projection, rank: Size, ending: Ending) {
  require is_possible_ending(now, ending), rank < now.votes.size

  spec close_or_ahead = ending.votes.count(total => total >= ending.votes[rank] - now.margin)
  claim if now.label(rank) == :elected { close_or_ahead <= now.rules.seats }

  places_are_bounded(now, rank, ending, close_or_ahead)
}

// Only the leaders are named, so there are never more winners than seats.
pub proof fn winners_fit_the_seats(now: Projection, rank: Size) {
  require rank < now.votes.size
  claim if now.label(rank) == :elected { rank < now.rules.seats }
}

// If a tie could leave a candidate's fate to the drawing of lots, they're undecided.
pub proof fn a_deciding_tie_is_undecided(now: Projection, rank: Size, ending: Ending) {
  require is_possible_ending(now, ending), rank < now.votes.size

  spec lucky = 1 + ending.votes.count(total => total > ending.votes[rank])
  spec unlucky = ending.votes.count(total => total >= ending.votes[rank])
  claim if outcome(now.rules, ending, rank, lucky, 0)
      != outcome(now.rules, ending, rank, unlucky, 0) {
    now.label(rank) == :undecided
  }

  no_call_is_overturned(now, rank, ending, lucky, 0)
  no_call_is_overturned(now, rank, ending, unlucky, 0)
}
