// Explains what keeps a candidate undecided.
part lemmas/reasons

import ./contest { Total }
import ./projection { Projection }
import ./reach { most_reaching }

pub type Obstacle =
  | open_place(OpenPlace)
  | threshold_unsure(ballots_needed: Total?)  // none if no share of them would make it sure
  | rival_may_win_outright(rival: Text)

// The candidate could finish on either side of a deciding place. The rival is the nearest one who's
// on the other side now, and `lead` is negative if they're ahead.
pub data OpenPlace { place: Int, rival: Text, lead: Int, doubt: Doubt }

pub table Doubt | ending: Str {
  reversal      | "the outstanding ballots could decide it"
  tie           | "it could end in a tie"
  margin        | "it could end within the safety margin"
}

// `names` are in the order of the projection's votes.
pub fn find(now: Projection, names: [Text], rank: Size) -> List<Obstacle> {
  require names.size == now.votes.size, rank < names.size
  claim never panics
  claim result.is_empty() == (now.label(rank) != :undecided)

  var obstacles = List<Obstacle>()
  if now.label(rank) != :undecided { return obstacles }

  proof an_open_runoff_has_a_cause(now)
  proof a_challenger_may_have_enough(now, rank)
  (best, worst) = (now.best_place(rank), now.worst_place(rank))
  places = deciding_places(now, rank)
  for at, place in places {
    invariant obstacles.is_empty() == not places[..at].any(done => best <= done < worst)

    if best <= place < worst {
      obstacles.push(:open_place(open_place(now, names, rank, Int(place))))
    }
  }

  if now.may_be_elected(rank) and not now.must_have_enough(now.votes[rank]) {
    obstacles.push(:threshold_unsure(ballots_needed(now, now.votes[rank])))
  }

  // The first rival who isn't yet sure of the threshold is the likeliest to shrink the runoff.
  settled = now.fewest_filled()
  smallest_runoff = now.rules.last_surviving_place(now.most_filled())
  if smallest_runoff < worst and smallest_runoff < now.rules.last_surviving_place(settled) {
    rival = if rank == settled { settled + 1 } else { settled }
    if rival < names.size and now.may_be_elected(rival) {
      obstacles.push(:rival_may_win_outright(names[rival]))
    }
  }

  obstacles
}

// The last seat, and the last place in the smallest and the largest next round that there could be.
fn deciding_places(now: Projection, rank: Size) -> List<i128> {
  claim if now.may_be_elected(rank) { result.has(now.rules.seats) }
  claim if now.fewest_filled() < now.rules.seats {
    result.has(now.rules.last_surviving_place(now.fewest_filled()))
  }

  var places = List<i128>()
  if now.may_be_elected(rank) { places.push(now.rules.seats) }
  if now.fewest_filled() < now.rules.seats {
    places.push_unique(now.rules.last_surviving_place(min(now.most_filled(), now.rules.seats - 1)))
    places.push_unique(now.rules.last_surviving_place(now.fewest_filled()))
  }

  places
}

fn open_place(now: Projection, names: [Text], rank: Size, place: Int) -> OpenPlace {
  own = now.votes[rank]
  is_inside = rank < place
  rival = if is_inside { place } else { place - 1 }
  lead = own - now.votes[rival]
  (can_cross, can_tie) = if is_inside {
    (rivals_reaching(now, rank, own + 1) >= place, rivals_reaching(now, rank, own) >= place)
  } else {
    (now.outstanding > -lead, now.outstanding >= -lead)
  }

  doubt: Doubt = if can_cross { :reversal } else if can_tie { :tie } else { :margin }
  OpenPlace { place, rival: names[rival], lead, doubt }
}

fn rivals_reaching(now: Projection, rank: Size, target: Int) -> Size {
  rivals = now.votes[..rank] + now.votes[rank + 1..]
  most_reaching(rivals, target, now.outstanding, now.rules.votes_per_ballot)
}

// How many of the outstanding ballots have to name a candidate to make the threshold sure, if all
// of them come in and the rest of their votes go to rivals.
fn ballots_needed(now: Projection, votes: Total) -> Total? {
  if not is_sure_with(now, votes, now.outstanding) { return none }

  var too_few = -1, enough = now.outstanding
  while enough - too_few > 1 {
    middle = too_few + (enough - too_few) / 2
    if is_sure_with(now, votes, middle) { enough = middle } else { too_few = middle }
  }

  enough
}

fn is_sure_with(now: Projection, votes: Total, gained: Total) -> Bool {
  outstanding = i128(now.outstanding)
  added = min(outstanding * now.rules.votes_per_ballot, gained + outstanding * (now.votes.size - 1))
  now.rules.is_enough(
    votes + gained - now.margin,
    now.all_votes + added,
    now.ballots + now.outstanding,
  )
}

Obstacle is Shown {
  fn text(self) -> Text {
    match self {
      :open_place(OpenPlace { place, rival, lead, doubt }) => {
        prize = if place == 1 { "first place" } else { "a place in the top {place}" }
        position = match lead.sign() {
          1 => "Leads {rival} by {lead.with_commas()}"
          -1 => "Trails {rival} by {lead.abs().with_commas()}"
          else => "Is level with {rival}"
        }

        "{position} for {prize}, and {doubt.ending}."
      }
      :threshold_unsure(some(needed)) =>
        "Needs {needed.with_commas()} of the outstanding ballots to be sure of the threshold."
      :threshold_unsure(none) =>
        "Is too close to the threshold to be sure of meeting or missing it."
      :rival_may_win_outright(rival) => "{rival} could still win outright."
    }
  }
}
