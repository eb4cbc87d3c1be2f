// What an assessment promises about the finished count. This carries the guarantees about a
// projection over to `assess`, so these claims start from the returns and the newsroom's margins.
part lemmas/assessing

import ./assessment { Assessment, Standing, assess, is_read_from, most_outstanding, safety_margin }
import ./contest { hundred_percent }
import ./guarantees { Ending, could_place, outcome, seats_filled }
import ./holds { is_consistent }
import ./margins { Margins }
import ./projection { Projection }
import ./reach { can_become }
import ./returns { Returns }

// Whether the count could end this way. `said` only gives the order of the ending's candidates.
spec fn can_end(received: Returns, margins: Margins, said: Assessment, ending: Ending) -> Bool {
  added = ending.ballots - received.exact_ballots()
  added <= most_outstanding(received, margins) and can_add(received, said, ending, added)
}

// Whether that many more ballots could bring the candidates to the ending's votes.
spec fn can_add(received: Returns, said: Assessment, ending: Ending, added: Int) -> Bool {
  votes = said.candidates.map(standing => received.exact_votes(standing.name))
  added >= 0 and can_become(votes, ending.votes, added, received.contest.rules().votes_per_ballot)
}

// The label beside a name is undecided, or else it's what happens to that candidate, however the
// outstanding ballots are cast, whoever wins the ties, and whichever way the margin goes.
pub proof fn no_label_is_overturned(
  received: Returns,
  margins: Margins,
  ending: Ending,
  rank: Size,
  place: Int,
  error: Int,
) {
  spec said = assess(received, margins)
  spec margin = safety_margin(received, margins)

  require assess(received, margins) returns _
  require can_end(received, margins, said, ending), could_place(ending, rank, margin, place)
  require -margin <= error <= margin

  spec label = said.candidates[rank].label
  spec fate = outcome(received.contest.rules(), ending, rank, place, error)
  claim label == :undecided or label == fate

  has_a_projection(received, margins)
  prove every now: Projection {
    if projects(now, received, margins, said) { label == :undecided or label == fate }
  } by {
    guarantees.no_call_is_overturned(now, rank, ending, place, error)
  }
}

// Whatever the desk's estimates say, no call is made that could be overturned by the ballots that
// were reported without votes, the rest of the unfinished precincts' ballots, and the voters of
// those that have no votes in, all together, if they turn out as the newsroom says that they may.
pub proof fn no_label_is_overturned_by_remainders_and_empty_precincts(
  received: Returns,
  margins: Margins,
  ending: Ending,
  rank: Size,
  place: Int,
  error: Int,
) {
  spec said = assess(received, margins)
  spec margin = safety_margin(received, margins)
  spec added = ending.ballots - ballots_with_votes_in(received)

  require assess(received, margins) returns _
  require can_add(received, said, ending, added), could_place(ending, rank, margin, place)
  require -margin <= error <= margin

  // Part of a voter counts as a whole one.
  require hundred_percent * (added - 1) < remainders_and_empty_voters(received, margins)

  spec label = said.candidates[rank].label
  claim label == :undecided
    or label == outcome(received.contest.rules(), ending, rank, place, error)

  votes_to_come_are_the_remainders(received)
  the_floor_covers_remainders_and_empty_voters(received, margins)
  no_label_is_overturned(received, margins, ending, rank, place, error)
}

// In ten-thousandths of a voter. Each precinct is taken once, since its ballots that are to come
// were cast by its own voters.
spec fn remainders_and_empty_voters(received: Returns, margins: Margins) -> Int {
  received.contest.precincts.keys().sum(name => {
    voters = if has_votes_in(received, name) { 0 } else { voters_in(received, name) }
    max(hundred_percent * to_come_from(received, name), voters * margins.turnout_percent.units)
  })
}

// No call is made that could be overturned by the votes that are still to come: those on the
// ballots that were reported without any, on the rest of each unfinished precinct's, and on the
// methods' upper estimates, all together. The returns may have had any corrections.
pub proof fn no_label_is_overturned_by_remainders_and_estimates(
  received: Returns,
  margins: Margins,
  ending: Ending,
  rank: Size,
  place: Int,
  error: Int,
) {
  spec said = assess(received, margins)
  spec margin = safety_margin(received, margins)
  spec added = ending.ballots - ballots_with_votes_in(received)

  require assess(received, margins) returns _
  require can_add(received, said, ending, added), could_place(ending, rank, margin, place)
  require -margin <= error <= margin
  require added <= ballots_to_come(received)

  spec label = said.candidates[rank].label
  claim label == :undecided
    or label == outcome(received.contest.rules(), ending, rank, place, error)

  votes_to_come_are_the_remainders(received)
  no_label_is_overturned(received, margins, ending, rank, place, error)
}

// A precinct's votes are in once it has reported any, or has said that it's finished.
spec fn has_votes_in(received: Returns, precinct: Str) -> Bool {
  received.report(precinct) is :current(_, report)
    and (report.final or any _, votes in report.votes { votes > 0 })
}

spec fn reported_ballots(received: Returns, precinct: Str) -> Int {
  if received.report(precinct) is :current(_, report) { report.ballots } else { 0 }
}

spec fn ballots_with_votes_in(received: Returns) -> Int {
  received.contest.precincts.keys()
    .sum(name => if has_votes_in(received, name) { reported_ballots(received, name) } else { 0 })
}

spec fn ballots_to_come(received: Returns) -> Int {
  by_method = received.contest.methods.sum(
    method => if received.estimate(method) is :current(_, each) { each.upper } else { 0 }
  )
  by_method + received.contest.precincts.keys().sum(name => to_come_from(received, name))
}

spec fn to_come_from(received: Returns, precinct: Str) -> Int {
  most = most_ballots(received, precinct)
  if has_votes_in(received, precinct) { most - reported_ballots(received, precinct) } else { most }
}

// The most ballots that a precinct's report is expected to end with. Once it has passed its
// expected total, any of its voters may have voted.
spec fn most_ballots(received: Returns, precinct: Str) -> Int {
  reported = reported_ballots(received, precinct)
  if received.report(precinct) is :current(_, report) and report.final { return reported }
  :current(_, total) = received.expected(precinct) else return reported
  if reported <= total.upper { total.upper } else { max(reported, voters_in(received, precinct)) }
}

spec fn voters_in(received: Returns, precinct: Str) -> Int {
  received.contest.precincts.get(precinct)?.registered else 0
}

// A candidate finishes within the places and the votes that are shown for them.
pub proof fn no_finish_is_overturned(
  received: Returns,
  margins: Margins,
  ending: Ending,
  rank: Size,
  place: Int,
) {
  spec said = assess(received, margins)

  require assess(received, margins) returns _
  require is_consistent(received), can_end(received, margins, said, ending)
  require could_place(ending, rank, safety_margin(received, margins), place)

  spec is_within = said.candidates[rank].finish is some(finish)
    and finish.best_place <= place <= finish.worst_place
    and ending.votes[rank] <= finish.most_votes
  claim is_within

  has_a_projection(received, margins)
  prove every now: Projection {
    if projects(now, received, margins, said) { is_within }
  } by {
    guarantees.places_are_bounded(now, rank, ending, place)
  }
}

// If the returns are consistent, whoever isn't named a winner misses the seat in some ending, when
// ties and the margin go against them.
pub proof fn no_winner_is_kept_waiting(received: Returns, margins: Margins, rank: Size) {
  require assess(received, margins) returns _
  require is_consistent(received), rank < received.contest.candidates.size

  spec said = assess(received, margins)
  spec is_named = said.candidates[rank].label == :elected
  claim is_named or may_lose(received, margins, said, rank)

  has_a_projection(received, margins)
  prove every now: Projection {
    if projects(now, received, margins, said) and not is_named {
      may_lose(received, margins, said, rank)
    }
  } by {
    guarantees.no_winner_is_kept_waiting(now, rank)
  }
}

spec fn may_lose(received: Returns, margins: Margins, said: Assessment, rank: Int) -> Bool {
  margin = safety_margin(received, margins)
  any ending: Ending {
    can_end(received, margins, said, ending)
      and guarantees.loses(received.contest.rules(), ending, rank, margin)
  }
}

// A contest's status is borne out by every ending too.
pub proof fn no_status_is_overturned(
  received: Returns,
  margins: Margins,
  ending: Ending,
  rank: Size,
  place: Int,
  error: Int,
) {
  spec said = assess(received, margins)
  spec margin = safety_margin(received, margins)

  require assess(received, margins) returns _
  require can_end(received, margins, said, ending), could_place(ending, rank, margin, place)
  require -margin <= error <= margin

  spec rules = received.contest.rules()
  spec fate = outcome(rules, ending, rank, place, error)

  // Today's leaders take the seats, and nobody else goes on.
  claim if said.status == :won {
    fate == if rank < rules.seats { :elected } else { :eliminated }
  }

  // There's a next round, and everyone's part in it is as labeled.
  claim if said.status == :field_set {
    fate == said.candidates[rank].label and said.candidates.any(each => each.label == :advancing)
  }

  // A seat is left for the runoff, and a candidate is left to seek it.
  claim if said.status == :runoff_certain {
    rules.rule is :majority(_)
      and seats_filled(rules, ending, error) < min(rules.seats, ending.votes.size)
  }

  no_label_is_overturned(received, margins, ending, rank, place, error)
  has_a_projection(received, margins)
  prove every now: Projection {
    if projects(now, received, margins, said) {
      status_fits(now, said) and seats_filled(rules, ending, error) <= now.most_filled()
    }
  } by {
    status_follows_labels(now, said)
    guarantees.filled_is_bounded(now, ending, error)
  }
}

// A contest is won, or its field is set, just as soon as every candidate has a label.
pub proof fn no_status_lags_the_labels(received: Returns, margins: Margins) {
  require assess(received, margins) returns _

  spec said = assess(received, margins)
  claim (said.status is :won | :field_set) == said.candidates.all(each => each.label != :undecided)

  has_a_projection(received, margins)
  prove every now: Projection {
    if projects(now, received, margins, said) { status_fits(now, said) }
  } by {
    status_follows_labels(now, said)
  }
}
