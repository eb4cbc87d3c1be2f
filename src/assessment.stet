// Puts the returns, the checks and the projection together into what the desk may say of a contest.
import ./contest { Total }
import ./holds { Hold }
import ./margins { Margins }
import ./obstacles { Obstacle }
import ./projection { Label, Projection }
import ./returns { Outstanding, Returns }

pub table Status | headline: Str {
  held           | "on hold"
  undecided      | "not ready to call"
  runoff_certain | "going to a runoff, with its field still open"
  field_set      | "the field for the next round is set"
  won            | "won"
}

pub data Assessment {
  status: Status,
  holds: List<Hold>,
  ballots: Total,
  precincts_reporting: Size,
  precincts: Size,
  allowance: Allowance?,       // none while the contest is on hold
  candidates: List<Standing>,  // from the most votes to the fewest
}

// What the labels allow for.
pub data Allowance {
  estimate: Outstanding,
  outstanding: Total,  // the upper estimate with the newsroom's extra ballots
  margin: Total,       // the largest gap that's too close to call
}

pub data Standing {
  name: Text,
  votes: Total,
  label: Label = :undecided,
  finish: Finish? = none,
  obstacles: List<Obstacle> = [],
}

// The places count any gap within the margin as one that could go either way.
pub data Finish { most_votes: Total, best_place: Int, worst_place: Int }

pub fn assess(received: Returns, margins: Margins) -> Assessment {
  claim every standing in result.candidates {
    standing.votes == received.exact_votes(standing.name)
  }

  claim if not holds.find(received).is_empty() {
    result.status == :held and result.candidates.all(standing => standing.label == :undecided)
  }

  var candidates =
    received.contest.candidates.map(name => Standing { name, votes: received.votes(name) })
  candidates.sort_by(standing => -standing.votes)

  var assessment = Assessment {
    status: :held,
    holds: holds.find(received),
    ballots: received.ballots(),
    precincts_reporting: received.precincts_reporting(),
    precincts: received.contest.precincts.size,
    allowance: none,
    candidates,
  }

  if not assessment.holds.is_empty() { return assessment }

  estimate = received.outstanding() else panic("a missing estimate holds the contest")
  outstanding = margins.padded(estimate.upper)
  margin = margins.too_close(assessment.ballots + outstanding)
  votes = assessment.candidates.map(standing => standing.votes)
  now = Projection(received.contest.rules(), votes, assessment.ballots, outstanding, margin)

  names = assessment.candidates.map(standing => standing.name)
  for rank, edit standing in assessment.candidates {
    standing.label = now.label(rank)
    standing.obstacles = obstacles.find(now, names, rank)
    standing.finish = Finish {
      most_votes: standing.votes + outstanding,
      best_place: now.best_place(rank),
      worst_place: now.worst_place(rank),
    }
  }

  assessment.allowance = Allowance { estimate, outstanding, margin }
  assessment.status = status(now, assessment.candidates)
  assessment
}

fn status(now: Projection, candidates: [Standing]) -> Status {
  seats = min(now.rules.seats, candidates.size)
  if candidates.count(standing => standing.label == :elected) == seats { return :won }
  if candidates.all(standing => standing.label != :undecided) { return :field_set }
  if now.rules.rule is :majority(_) and now.most_filled() < seats {
    :runoff_certain
  } else {
    :undecided
  }
}
