// Explains what keeps a candidate undecided.
part lemmas/reasons

import ./contest { Total }
import ./guarantees { Ending, is_possible_ending, meets_threshold }
import ./projection { Projection }
import ./reach { most_reaching }

pub type Obstacle =
  | open_place(OpenPlace)
  | threshold_unsure(ballots_needed: Total?)  // none if calls allow for no ballots
  | threshold_never_sure  // It may be met, but no share of the outstanding ballots makes that sure.
  | rival_may_win_outright(rival: Text)

// The candidate could finish on either side of a deciding place. The rival is the nearest one who's
// on the other side now, and `lead` is negative if they're ahead.
pub data OpenPlace { place: Int, rival: Text, lead: Int, doubt: Doubt }

pub table Doubt | ending: Str {
  reversal      | "the outstanding ballots could decide it"
  tie           | "it could end in a tie"
  margin        | "it could end within the safety margin"
}

// `names` are in the order of the projection's votes.
pub fn find(now: Projection, names: [Text], rank: Size) -> List<Obstacle> {
  require names.size == now.votes.size, rank < names.size
  claim never panics
  claim result.is_empty() == (now.label(rank) != :undecided)
  claim every obstacle in result { is_true(obstacle, now, names, rank) }

  var obstacles = List<Obstacle>()
  if now.label(rank) != :undecided { return obstacles }

  proof an_open_runoff_has_a_cause(now)
  proof a_challenger_may_have_enough(now, rank)
  (best, worst) = (now.best_place(rank), now.worst_place(rank))
  places = deciding_places(now, rank)
  for at, place in places {
    invariant obstacles.is_empty() == not places[..at].any(done => best <= done < worst)
    invariant every obstacle in obstacles { is_true(obstacle, now, names, rank) }

    if best <= place < worst {
      obstacles.push(:open_place(open_place(now, names, rank, Int(place))))
    }
  }

  if now.may_be_elected(rank) and not now.must_have_enough(now.votes[rank]) {
    proof may_be_elected_is_exact(now, rank)
    needed = ballots_needed(now, rank)
    is_never_sure = needed is none and now.outstanding > 0
    obstacles.push(if is_never_sure { :threshold_never_sure } else { :threshold_unsure(needed) })
  }

  // The first rival who isn't yet sure of the threshold is the likeliest to shrink the runoff.
  settled = now.fewest_filled()
  smallest_runoff = now.rules.last_surviving_place(now.most_filled())
  if smallest_runoff < worst and smallest_runoff < now.rules.last_surviving_place(settled) {
    rival = if rank == settled { settled + 1 } else { settled }
    if rival < names.size and now.may_be_elected(rival) {
      proof may_be_elected_is_exact(now, rival)
      obstacles.push(:rival_may_win_outright(names[rival]))
    }
  }

  obstacles
}

// What an obstacle's sentence asserts. It leaves out an open place's `doubt`.
pub spec fn is_true(obstacle: Obstacle, now: Projection, names: [Text], rank: Int) -> Bool {
  match obstacle {
    :open_place(OpenPlace { place, rival, lead, .. }) => {
      across = if rank < place { place } else { place - 1 }
      names.get(across) == rival
        and lead == (now.votes.get(rank) else 0) - (now.votes.get(across) else 0)
    }
    :threshold_unsure(some(needed)) => is_needed(now, rank, needed)

    // With no ballots to come, only the margin lies between winning and missing the threshold.
    :threshold_unsure(none) =>
      now.outstanding == 0 and can_win(now, rank) and not secures(now, rank, 0)
    :threshold_never_sure =>
      now.outstanding > 0 and can_win(now, rank) and not secures(now, rank, now.outstanding)
    :rival_may_win_outright(rival) => any at, name in names {
      at != rank and name == rival and can_win(now, at)
    }
  }
}

// That many of the outstanding ballots secure the threshold, and one fewer doesn't. If there's no
// figure, not even all of them do.
pub spec fn is_needed(now: Projection, rank: Int, needed: Total?) -> Bool {
  some(ballots) = needed else return not secures(now, rank, now.outstanding)
  1 <= ballots <= now.outstanding
    and secures(now, rank, ballots)
    and not secures(now, rank, ballots - 1)
}

// Whether the candidate clears the threshold and the margin in every ending in which they gain at
// least this many votes.
pub spec fn secures(now: Projection, rank: Int, gained: Int) -> Bool {
  every ending: Ending { not falls_short(now, rank, gained, ending) }
}

pub spec fn falls_short(now: Projection, rank: Int, gained: Int, ending: Ending) -> Bool {
  is_possible_ending(now, ending)
    and 0 <= rank < now.votes.size
    and ending.votes[rank] >= now.votes[rank] + gained
    and not meets_threshold(now.rules, ending, ending.votes[rank] - now.margin)
}

// Whether some ending elects the candidate, if ties and the margin go their way.
pub spec fn can_win(now: Projection, rank: Int) -> Bool {
  any ending: Ending {
    is_possible_ending(now, ending) and guarantees.wins(now.rules, ending, rank, now.margin)
  }
}

// The last seat, and the last place in the smallest and the largest next round that there could be.
fn deciding_places(now: Projection, rank: Size) -> List<i128> {
  claim if now.may_be_elected(rank) { result.has(now.rules.seats) }
  claim if now.fewest_filled() < now.rules.seats {
    result.has(now.rules.last_surviving_place(now.fewest_filled()))
  }

  var places = List<i128>()
  if now.may_be_elected(rank) { places.push(now.rules.seats) }
  if now.fewest_filled() < now.rules.seats {
    places.push_unique(now.rules.last_surviving_place(min(now.most_filled(), now.rules.seats - 1)))
    places.push_unique(now.rules.last_surviving_place(now.fewest_filled()))
  }

  places
}

fn open_place(now: Projection, names: [Text], rank: Size, place: Int) -> OpenPlace {
  own = now.votes[rank]
  is_inside = rank < place
  rival = if is_inside { place } else { place - 1 }
  lead = own - now.votes[rival]
  (can_cross, can_tie) = if is_inside {
    (rivals_reaching(now, rank, own + 1) >= place, rivals_reaching(now, rank, own) >= place)
  } else {
    (now.outstanding > -lead, now.outstanding >= -lead)
  }

  doubt: Doubt = if can_cross { :reversal } else if can_tie { :tie } else { :margin }
  OpenPlace { place, rival: names[rival], lead, doubt }
}

fn rivals_reaching(now: Projection, rank: Size, target: Int) -> Size {
  rivals = now.votes[..rank] + now.votes[rank + 1..]
  most_reaching(rivals, target, now.outstanding, now.rules.votes_per_ballot)
}

// How many of the outstanding ballots have to name a candidate to make the threshold sure, if all
// of them come in and the rest of their votes go to rivals.
fn ballots_needed(now: Projection, rank: Size) -> Total? {
  require rank < now.votes.size
  claim now.must_have_enough(now.votes[rank]) or is_needed(now, rank, result)

  votes = now.votes[rank]
  if not is_sure_with(now, votes, now.outstanding) { return none }

  var too_few = -1, enough = now.outstanding
  while enough - too_few > 1 {
    invariant -1 <= too_few < enough <= now.outstanding and is_sure_with(now, votes, enough)
    invariant too_few == -1 or not is_sure_with(now, votes, too_few)

    middle = too_few + (enough - too_few) / 2
    if is_sure_with(now, votes, middle) { enough = middle } else { too_few = middle }
  }

  // The search's test is exact, so what it found on each side holds of the real endings.
  proof is_sure_with_is_exact(now, rank, enough)
  proof is_sure_with_is_exact(now, rank, max(too_few, 0))
  enough
}

fn is_sure_with(now: Projection, votes: Total, gained: Total) -> Bool {
  outstanding = i128(now.outstanding)
  added = min(outstanding * now.rules.votes_per_ballot, gained + outstanding * (now.votes.size - 1))
  now.rules.is_enough(
    votes + gained - now.margin,
    now.all_votes + added,
    now.ballots + now.outstanding,
  )
}

Obstacle is Shown {
  fn text(self) -> Text {
    match self {
      :open_place(OpenPlace { place, rival, lead, doubt }) => {
        prize = if place == 1 { "first place" } else { "a place in the top {place}" }
        position = match lead.sign() {
          1 => "Leads {rival} by {lead.with_commas()}"
          -1 => "Trails {rival} by {lead.abs().with_commas()}"
          else => "Is level with {rival}"
        }

        "{position} for {prize}, and {doubt.ending}."
      }
      :threshold_unsure(some(needed)) =>
        "Needs {needed.with_commas()} of the outstanding ballots to be sure of the threshold."
      :threshold_unsure(none) =>
        "Is too close to the threshold to be sure of meeting or missing it."
      :threshold_never_sure => "May still meet the threshold, "
        + "but even all of the outstanding ballots wouldn't make that sure."
      :rival_may_win_outright(rival) => "{rival} could still win outright."
    }
  }
}
