// Puts the returns, the checks and the projection together into what the desk may say of a contest.
import json { Json }
import ./contest { Rules, Total, hundred_percent }
import ./holds { Hold }
import ./margins { Margins }
import ./obstacles { Obstacle }
import ./projection { Label, Projection }
import ./returns { EmptyPrecincts, Outstanding, Remainder, Returns, Uncounted }

pub table Status | headline: Str {
  held           | "on hold"
  undecided      | "not ready to call"
  runoff_certain | "going to a runoff, with its field still open"
  field_set      | "the field for the next round is set"
  won            | "won"
}

pub data Assessment {
  status: Status,
  holds: List<Hold>,
  ballots: Total,
  precincts_reporting: Size,
  precincts: Size,
  allowance: Allowance?,       // none while the contest is on hold
  candidates: List<Standing>,  // from the most votes to the fewest
}

// What the labels allow for.
pub data Allowance {
  estimate: Outstanding,  // the methods' estimates and the precincts' remainders together
  outstanding: Total,  // the upper estimate with the extras, or the precincts' floor if that's more
  margin: Total,  // the largest gap that's too close to call

  // The precincts whose upper remainder is above 0, with the largest first.
  remaining: List<Remainder> = [],

  // These are given only if the floor is above the upper estimate with the extras.
  raised_for: EmptyPrecincts? = none,
}

pub Allowance is Json { omits_defaults = true }

pub data Standing {
  name: Text,
  votes: Total,
  label: Label = :undecided,
  finish: Finish? = none,
  obstacles: List<Obstacle> = [],
}

// The places count any gap within the margin as one that could go either way.
pub data Finish { most_votes: Total, best_place: Int, worst_place: Int }

pub fn assess(received: Returns, margins: Margins) -> Assessment {
  // Every candidate is listed once, with their own total.
  claim is_permutation(result.candidates.map(each => each.name), received.contest.candidates)
  claim every standing in result.candidates {
    standing.votes == received.exact_votes(standing.name)
  }

  claim result.ballots == received.exact_ballots()

  // Inconsistent returns are held, with a reason and with no call, and no others are.
  spec is_held = not holds.is_consistent(received)
  claim (result.status == :held) == is_held and result.holds.is_empty() == not is_held
  claim (result.allowance is none) == is_held
  claim if is_held {
    result.candidates.all(standing => standing.label == :undecided)
  }

  // In any other contest, whoever is undecided has a reason of their own, and nobody else does.
  claim is_held
    or result.candidates.all(each => each.obstacles.is_empty() == (each.label != :undecided))

  claim if result.allowance is some(Allowance { estimate, outstanding, margin, .. }) {
    estimate.lower == received.exact_lower()
      and estimate.upper == received.exact_upper()
      and outstanding == most_outstanding(received, margins)
      and margin == safety_margin(received, margins)
  }

  claim if result.allowance is some(allowance) { received.lists_remaining(allowance.remaining) }

  // The empty precincts are named just when they raise the ballots that are allowed for.
  spec is_raised =
    received.exact_floor(margins.turnout_percent) > padded_estimate(received, margins)
  claim if result.allowance is some(allowance) {
    if allowance.raised_for is some(named) {
      is_raised
        and named.precincts == received.exact_empty()
        and named.registered == received.exact_empty_voters()
    } else {
      not is_raised
    }
  }

  // published.stet goes on from here, to what the labels say about the finished count.
  claim is_held or any now: Projection { is_read_from(result, now, received.contest.rules()) }

  var candidates =
    received.contest.candidates.map(name => Standing { name, votes: received.votes(name) })

  // Stating what's sorted keeps the proof about the names quick.
  prove candidates.map(each => each.name) == received.contest.candidates
  candidates.sort_by(standing => -standing.votes)

  var assessment = Assessment {
    status: :held,
    holds: holds.find(received),
    ballots: received.ballots(),
    precincts_reporting: received.precincts_reporting(),
    precincts: received.contest.precincts.size,
    allowance: none,
    candidates,
  }

  if not assessment.holds.is_empty() { return assessment }

  uncounted = received.uncounted(margins.turnout_percent)
    else panic("an unknown estimate or remainder holds the contest")
  Uncounted { outstanding: estimate, floor, remaining } = take uncounted
  padded = margins.padded(estimate.upper)
  outstanding = max(padded, floor)
  margin = margins.too_close(assessment.ballots + outstanding)
  votes = assessment.candidates.map(standing => standing.votes)
  now = Projection(received.contest.rules(), votes, assessment.ballots, outstanding, margin)

  names = assessment.candidates.map(standing => standing.name)
  for rank, edit standing in assessment.candidates {
    standing.label = now.label(rank)
    standing.obstacles = obstacles.find(now, names, rank)
    standing.finish = Finish {
      most_votes: standing.votes + outstanding,
      best_place: now.best_place(rank),
      worst_place: now.worst_place(rank),
    }
  }

  // Labeling leaves the names where they were.
  prove assessment.candidates.map(each => each.name) == names
  raised_for = if outstanding > padded { received.empty_precincts() } else { none }
  assessment.allowance = Allowance { estimate, outstanding, margin, remaining, raised_for }
  assessment.status = status(now, assessment.candidates)
  prove is_read_from(assessment, now, received.contest.rules())
  assessment
}

pub spec fn most_outstanding(received: Returns, margins: Margins) -> Int {
  max(padded_estimate(received, margins), received.exact_floor(margins.turnout_percent))
}

spec fn padded_estimate(received: Returns, margins: Margins) -> Int {
  upper = received.exact_upper()
  upper + margins.extra_ballots + (upper * margins.extra_percent.units).ceil_div(hundred_percent)
}

pub spec fn safety_margin(received: Returns, margins: Margins) -> Int {
  most_ballots = received.exact_ballots() + most_outstanding(received, margins)
  max(margins.lead_votes, (most_ballots * margins.lead_percent.units).ceil_div(hundred_percent))
}

// Whether `now` projects this assessment's own figures, and the assessment says what it does.
pub spec fn is_read_from(said: Assessment, now: Projection, rules: Rules) -> Bool {
  some(allowance) = said.allowance else return false
  names = said.candidates.map(standing => standing.name)
  now.rules == rules
    and now.ballots == said.ballots
    and now.outstanding == allowance.outstanding
    and now.margin == allowance.margin
    and said.status == status(now, said.candidates)
    and now.votes.size == said.candidates.size
    and every rank, standing in said.candidates {
      is_standing_at(standing, now, rank)
        and every obstacle in standing.obstacles { obstacles.is_true(obstacle, now, names, rank) }
    }
}

pub spec fn is_standing_at(standing: Standing, now: Projection, rank: Int) -> Bool {
  0 <= rank < now.votes.size
    and standing.votes == now.votes[rank]
    and standing.label == now.label(rank)
    and standing.finish is some(finish)
    and finish.most_votes == standing.votes + now.outstanding
    and finish.best_place == now.best_place(rank)
    and finish.worst_place == now.worst_place(rank)
}

fn status(now: Projection, candidates: [Standing]) -> Status {
  seats = min(now.rules.seats, candidates.size)
  if candidates.count(standing => standing.label == :elected) == seats { return :won }
  if candidates.all(standing => standing.label != :undecided) { return :field_set }
  if now.rules.rule is :majority(_) and now.most_filled() < seats {
    :runoff_certain
  } else {
    :undecided
  }
}
