// Finds the gaps and contradictions that put a whole contest on hold.
import ./contest { Contest, Count, Precinct, Total }
import ./returns { Estimate, Report, Returns }

pub type Hold =
  | precinct(name: Text, ReportFault)
  | method(name: Text, EstimateFault)
  | more_ballots_than_voters(at_least: Int, registered: Total)

pub type ReportFault =
  | disputed(revision: Count)
  | unknown_candidate(Text)
  | missing_candidate(Text)  // Reading this as zero could hide a rival's votes.
  | candidate_above_ballots(candidate: Text, votes: Count, ballots: Count)
  | votes_above_ballots(votes: Total, ballots: Count)
  | ballots_above_registered(ballots: Count, registered: Count)
  | unreported_with_none_outstanding

pub type EstimateFault = missing | disputed(revision: Count) | lower_above_upper(Estimate)

pub fn find(returns: Returns) -> List<Hold> {
  // Returns that pass have a usable estimate for each method, and a possible report, or none yet,
  // for each precinct.
  claim if result.is_empty() {
    every method in returns.contest.methods {
      returns.estimate(method) is :current(_, estimate) and estimate.lower <= estimate.upper
    }
  }

  claim if result.is_empty() {
    every name, precinct in returns.contest.precincts {
      match returns.report(name) {
        :missing => true
        :disputed(_) => false
        :current(_, report) => is_possible(returns.contest, precinct, report)
      }
    }
  }

  var holds = List<Hold>()
  for method in returns.contest.methods {
    if estimate_fault(returns, method) is some(fault) { holds.push(:method(method, fault)) }
  }

  outstanding = returns.outstanding()
  is_complete = outstanding?.upper == 0
  for name, precinct in returns.contest.precincts {
    faults: List<ReportFault> = match returns.report(name) {
      :missing => if is_complete { [:unreported_with_none_outstanding] } else { [] }
      :disputed(revision) => [:disputed(revision)]
      :current(_, report) => report_faults(returns.contest, precinct, report)
    }

    for fault in take faults { holds.push(:precinct(name, fault)) }
  }

  // An upper estimate that's above the electorate is only cautious, but a lower one can't be true.
  if outstanding is some(range) and returns.contest.registered() is some(registered) {
    at_least = returns.ballots() + range.lower
    if at_least > registered { holds.push(:more_ballots_than_voters(at_least, registered)) }
  }

  holds
}

spec fn is_possible(contest: Contest, precinct: Precinct, report: Report) -> Bool {
  (every name in contest.candidates { report.votes.has(name) })
    and (every name, votes in report.votes {
      contest.candidates.has(name) and votes <= report.ballots
    })
    and report.votes.values().sum()
      <= report.ballots * (contest.votes_per_ballot else contest.seats)
    and report.ballots <= (precinct.registered else report.ballots)
}

fn estimate_fault(returns: Returns, method: Str) -> EstimateFault? {
  match returns.estimate(method) {
    :missing => :missing
    :disputed(revision) => :disputed(revision)
    :current(_, estimate) => if estimate.lower > estimate.upper {
      :lower_above_upper(estimate)
    } else {
      none
    }
  }
}

fn report_faults(contest: Contest, precinct: Precinct, report: Report) -> List<ReportFault> {
  claim result.is_empty() == is_possible(contest, precinct, report)

  var faults = List<ReportFault>()
  for at, candidate in contest.candidates {
    invariant faults.is_empty() == contest.candidates[..at].all(name => report.votes.has(name))

    if not report.votes.has(candidate) { faults.push(:missing_candidate(candidate)) }
  }

  listed = Set.of(contest.candidates)
  for candidate, votes in report.votes {
    invariant faults.is_empty()
      == (contest.candidates.all(name => report.votes.has(name))
        and every name, count in report.votes {
          _rest.has(name) or (listed.has(name) and count <= report.ballots)
        })

    if not listed.has(candidate) { faults.push(:unknown_candidate(candidate)) }
    if votes > report.ballots {
      faults.push(:candidate_above_ballots(candidate, votes, report.ballots))
    }
  }

  all_votes = report.votes.values().sum()
  if all_votes > i128(report.ballots) * contest.rules().votes_per_ballot {
    faults.push(:votes_above_ballots(all_votes, report.ballots))
  }

  if precinct.registered is some(registered) and report.ballots > registered {
    faults.push(:ballots_above_registered(report.ballots, registered))
  }

  faults
}

Hold is Shown {
  fn text(self) -> Text {
    match self {
      :precinct(name, fault) => "Precinct {name} {fault}."
      :method(name, fault) => "The estimate for {name} {fault}."
      :more_ballots_than_voters(at_least, registered) =>
        "The count and the lower estimates come to {at_least.with_noun("ballot")}, "
          + "but the contest has {registered.with_noun("registered voter")}."
    }
  }
}

ReportFault is Shown {
  fn text(self) -> Text {
    match self {
      :disputed(revision) => "has different reports with revision {revision}"
      :unknown_candidate(candidate) => "reports {candidate}, who isn't a candidate"
      :missing_candidate(candidate) => "leaves out {candidate}"
      :candidate_above_ballots(candidate, votes, ballots) =>
        "gives {candidate} {votes.with_noun("vote")} on {ballots.with_noun("ballot")}"
      :votes_above_ballots(votes, ballots) =>
        "has {votes.with_noun("vote")}, more than {ballots.with_noun("ballot")} can hold"
      :ballots_above_registered(ballots, registered) =>
        "has {ballots.with_noun("ballot")} and {registered.with_noun("registered voter")}"
      :unreported_with_none_outstanding =>
        "hasn't reported, but no ballots are said to be outstanding"
    }
  }
}

EstimateFault is Shown {
  fn text(self) -> Text {
    match self {
      :missing => "is missing"
      :disputed(revision) => "has different figures with revision {revision}"
      :lower_above_upper(Estimate { lower, upper }) =>
        "has a lower limit of {lower.with_commas()}, above its upper limit of {upper.with_commas()}"
    }
  }
}
