// Why an assessment says what a projection of its returns does, and what its status means.
part of published

spec fn projects(now: Projection, received: Returns, margins: Margins, said: Assessment) -> Bool {
  is_read_from(said, now, received.contest.rules())
    and now.votes == said.candidates.map(standing => received.exact_votes(standing.name))
    and now.ballots == received.exact_ballots()
    and now.outstanding == most_outstanding(received, margins)
    and now.margin == safety_margin(received, margins)
}

proof fn has_a_projection(received: Returns, margins: Margins) {
  require assess(received, margins) returns _

  spec said = assess(received, margins)
  claim said.status == :held or any now: Projection { projects(now, received, margins, said) }

  prove every now: Projection {
    if is_read_from(said, now, received.contest.rules()) { projects(now, received, margins, said) }
  }
}

// What each status says about the labels.
spec fn status_fits(now: Projection, said: Assessment) -> Bool {
  match said.status {
    :won => every rank, standing in said.candidates {
      standing.label == if rank < now.rules.seats { :elected } else { :eliminated }
    }
    :field_set => said.candidates.all(standing => standing.label != :undecided)
      and said.candidates.any(standing => standing.label == :advancing)
    :runoff_certain | :undecided => said.candidates.any(standing => standing.label == :undecided)
    :held => false
  }
}

proof fn status_follows_labels(now: Projection, said: Assessment) {
  require is_read_from(said, now, now.rules)
  claim status_fits(now, said)

  seats = min(now.rules.seats, said.candidates.size)

  prove every rank in 0..seats { now.label(rank) != :eliminated } by {
    a_leader_survives(now, rank)
  }

  winners_come_first(said.candidates, seats)
  if said.status == :won {
    prove every rank in seats..now.votes.size { now.label(rank) == :eliminated } by {
      the_rest_lose(now, rank)
    }
  }
}

proof fn winners_come_first(candidates: [Standing], seats: Int) {
  require 0 <= seats <= candidates.size
  require every rank in seats..candidates.size { candidates[rank].label != :elected }
  claim (candidates.count(standing => standing.label == :elected) == seats)
    == every rank in 0..seats { candidates[rank].label == :elected }
}

proof fn a_leader_survives(now: Projection, rank: Size) {
  require rank < now.votes.size, rank < now.rules.seats
  claim now.label(rank) != :eliminated

  prove now.best_place(rank) <= rank + 1
}

// Once the last seat is safe, nobody behind it has a chance.
proof fn the_rest_lose(now: Projection, rank: Size) {
  require now.rules.seats <= rank < now.votes.size
  require every leader in 0..now.rules.seats { now.label(leader) == :elected }
  claim now.label(rank) == :eliminated

  seats = now.rules.seats
  last = seats - 1
  prove now.label(last) == :elected
  prove reach.shortfall(now.votes[..seats], now.votes[last] - now.margin) == 0
  prove now.votes[seats] + now.outstanding + now.margin < now.votes[last]
  prove now.best_place(rank) > seats
  prove now.fewest_filled() == seats
}

// The terms in which the harms are stated come to the same as those of the returns.
proof fn votes_to_come_are_the_remainders(received: Returns) {
  claim ballots_with_votes_in(received) == received.exact_ballots()
  claim every name: Text {
    to_come_from(received, name) == received.upper_remainder(name)
  }

  claim ballots_to_come(received) == received.exact_upper()
}

// They differ only for a report with votes and no ballots, which is empty and holds the contest.
proof fn the_floor_covers_remainders_and_empty_voters(received: Returns, margins: Margins) {
  spec turnout = margins.turnout_percent
  claim remainders_and_empty_voters(received, margins)
    <= hundred_percent * received.exact_floor(turnout)

  prove remainders_and_empty_voters(received, margins)
    <= received.contest.precincts.keys().sum(name => received.floor_in(name, turnout))
}
