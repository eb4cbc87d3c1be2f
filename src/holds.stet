// Finds the gaps and contradictions that put a whole contest on hold.
import ./contest { Contest, Count, Precinct, Total }
import ./returns { Estimate, Returns }
import ./sent { Report }

pub type Hold =
  | precinct(name: Text, ReportFault)
  | method(name: Text, EstimateFault)
  | expected(precinct: Text, EstimateFault)
  | more_ballots_than_voters(at_least: Int, registered: Total)

pub type ReportFault =
  | disputed(revision: Count)
  | unknown_candidate(Text)
  | missing_candidate(Text)  // Reading this as zero could hide a rival's votes.
  | candidate_above_ballots(candidate: Text, votes: Count, ballots: Count)
  | votes_above_ballots(votes: Total, ballots: Count)
  | ballots_above_registered(ballots: Count, registered: Count)
  | unreported_with_none_outstanding
  | above_expected(ballots: Count, upper: Count)  // Without registration, nothing limits the rest.
  | final_below_expected(ballots: Count, lower: Count)

pub type EstimateFault =
  | missing  // only for a method
  | disputed(revision: Count)
  | lower_above_upper(Estimate)
  | lower_above_registered(lower: Count, registered: Count)  // only for an expected total

pub fn find(received: Returns) -> List<Hold> {
  // Nothing inconsistent gets by, and nothing else is held.
  claim result.is_empty() == is_consistent(received)

  var holds = List<Hold>()
  for at, method in received.contest.methods {
    invariant holds.is_empty()
      == received.contest.methods[..at].all(done => has_usable_estimate(received, done))

    if estimate_fault(received, method) is some(fault) { holds.push(:method(method, fault)) }
  }

  // A remainder is one precinct's own, so only a method's estimate can cover another's ballots.
  is_none_estimated = received.estimated()?.upper == 0
  spec has_estimates = holds.is_empty()
  for name, precinct in received.contest.precincts {
    invariant holds.is_empty()
      == (has_estimates and every done, each in received.contest.precincts {
        _rest.has(done)
          or (is_accounted_for(received, done, each) and fits_expected_total(received, done, each))
      })

    faults: List<ReportFault> = match received.report(name) {
      :missing => if is_none_estimated and received.expected(name) is :missing {
        [:unreported_with_none_outstanding]
      } else {
        []
      }
      :disputed(revision) => [:disputed(revision)]
      :current(_, report) => report_faults(received.contest, precinct, report)
    }

    spec held_before = holds.size
    for at, fault in take faults {
      invariant holds.size == held_before + at

      holds.push(:precinct(name, fault))
    }

    holds.append(expected_total_holds(received, name, precinct))
  }

  // An upper estimate that's above the electorate is only cautious, but a lower one can't be true.
  if received.outstanding() is some(range) and received.contest.registered() is some(registered) {
    at_least = received.ballots() + range.lower
    if at_least > registered { holds.push(:more_ballots_than_voters(at_least, registered)) }
  }

  holds
}

pub spec fn is_consistent(received: Returns) -> Bool {
  (every method in received.contest.methods { has_usable_estimate(received, method) })
    and (every name, precinct in received.contest.precincts {
      is_accounted_for(received, name, precinct) and fits_expected_total(received, name, precinct)
    })
    and fits_the_electorate(received)
}

spec fn has_usable_estimate(received: Returns, method: Str) -> Bool {
  received.estimate(method) is :current(_, estimate) and estimate.lower <= estimate.upper
}

// A precinct's ballots are in a report that could be true, or else may be among the outstanding.
spec fn is_accounted_for(received: Returns, name: Str, precinct: Precinct) -> Bool {
  match received.report(name) {
    :missing => received.expected(name) is not :missing or received.estimated_upper() > 0
    :disputed(_) => false
    :current(_, report) => could_be_true(received.contest, precinct, report)
  }
}

// Any expected total could be true. A final count has reached it, and one that isn't final still
// has a limit.
spec fn fits_expected_total(received: Returns, name: Str, precinct: Precinct) -> Bool {
  :current(_, total) = received.expected(name) else return received.expected(name) is :missing
  total.lower <= total.upper
    and total.lower <= (precinct.registered else total.lower)
    and match received.report(name) {
      :current(_, report) if report.final => report.ballots >= total.lower
      :current(_, report) => report.ballots <= total.upper or precinct.registered is not none
      :missing | :disputed(_) => true
    }
}

spec fn fits_the_electorate(received: Returns) -> Bool {
  precincts = received.contest.precincts.values()
  precincts.any(precinct => precinct.registered is none)
    or received.exact_ballots() + received.exact_lower()
      <= precincts.sum(precinct => precinct.registered else 0)
}

spec fn could_be_true(contest: Contest, precinct: Precinct, report: Report) -> Bool {
  (every name in contest.candidates { report.votes.has(name) })
    and (every name, votes in report.votes {
      contest.candidates.has(name) and votes <= report.ballots
    })
    and report.votes.values().sum()
      <= report.ballots * (contest.votes_per_ballot else contest.seats)
    and report.ballots <= (precinct.registered else report.ballots)
}

fn estimate_fault(received: Returns, method: Str) -> EstimateFault? {
  match received.estimate(method) {
    :missing => :missing
    :disputed(revision) => :disputed(revision)
    :current(_, estimate) => if estimate.lower > estimate.upper {
      :lower_above_upper(estimate)
    } else {
      none
    }
  }
}

fn report_faults(contest: Contest, precinct: Precinct, report: Report) -> List<ReportFault> {
  claim result.is_empty() == could_be_true(contest, precinct, report)

  var faults = List<ReportFault>()
  for at, candidate in contest.candidates {
    invariant faults.is_empty() == contest.candidates[..at].all(name => report.votes.has(name))

    if not report.votes.has(candidate) { faults.push(:missing_candidate(candidate)) }
  }

  listed = Set.of(contest.candidates)
  var named = List<(Str, ReportFault)>()
  for candidate, votes in report.votes {
    invariant named.is_empty() == every name, count in report.votes {
      _rest.has(name) or (listed.has(name) and count <= report.ballots)
    }

    if not listed.has(candidate) { named.push((candidate, :unknown_candidate(candidate))) }
    if votes > report.ballots {
      named.push((candidate, :candidate_above_ballots(candidate, votes, report.ballots)))
    }
  }

  // Two copies of a report may list their candidates in different orders, and either may come
  // first. The sort is stable, so for one name the unknown candidate stays ahead.
  named.sort_by(((name, _)) => name)
  faults.append(named.map(((_, fault)) => fault))

  all_votes = report.votes.values().sum()
  if all_votes > i128(report.ballots) * contest.rules().votes_per_ballot {
    faults.push(:votes_above_ballots(all_votes, report.ballots))
  }

  if precinct.registered is some(registered) and report.ballots > registered {
    faults.push(:ballots_above_registered(report.ballots, registered))
  }

  faults
}

fn expected_total_holds(received: Returns, name: Str, precinct: Precinct) -> List<Hold> {
  claim result.is_empty() == fits_expected_total(received, name, precinct)

  total = match received.expected(name) {
    :missing => return []
    :disputed(revision) => return [:expected(name, :disputed(revision))]
    :current(_, current) => current
  }

  var holds = List<Hold>()
  if total.lower > total.upper { holds.push(:expected(name, :lower_above_upper(total))) }
  if precinct.registered is some(registered) and total.lower > registered {
    holds.push(:expected(name, :lower_above_registered(total.lower, registered)))
  }

  :current(_, Report { ballots, final, .. }) = received.report(name) else return holds
  if final and ballots < total.lower {
    holds.push(:precinct(name, :final_below_expected(ballots, total.lower)))
  }

  if not final and ballots > total.upper and precinct.registered is none {
    holds.push(:precinct(name, :above_expected(ballots, total.upper)))
  }

  holds
}

Hold is Shown {
  fn text(self) -> Text {
    match self {
      :precinct(name, fault) => "Precinct {name} {fault}."
      :method(name, fault) => "The estimate for {name} {fault}."
      :expected(name, fault) => "The expected total for {name} {fault}."
      :more_ballots_than_voters(at_least, registered) =>
        "The count and the lower estimates come to {at_least.with_noun("ballot")}, "
          + "but the contest has {registered.with_noun("registered voter")}."
    }
  }
}

ReportFault is Shown {
  fn text(self) -> Text {
    match self {
      :disputed(revision) => "has different reports with revision {revision}"
      :unknown_candidate(candidate) => "reports {candidate}, who isn't a candidate"
      :missing_candidate(candidate) => "leaves out {candidate}"
      :candidate_above_ballots(candidate, votes, ballots) =>
        "gives {candidate} {votes.with_noun("vote")} on {ballots.with_noun("ballot")}"
      :votes_above_ballots(votes, ballots) =>
        "has {votes.with_noun("vote")}, more than {ballots.with_noun("ballot")} can hold"
      :ballots_above_registered(ballots, registered) =>
        "has {ballots.with_noun("ballot")} and {registered.with_noun("registered voter")}"
      :unreported_with_none_outstanding =>
        "hasn't reported, but no ballots are said to be outstanding"
      :above_expected(ballots, upper) =>
        "has {ballots.with_noun("ballot")}, above the {upper.with_commas()} expected, "
          + "and isn't final"
      :final_below_expected(ballots, lower) => "is final with {ballots.with_noun("ballot")}, "
        + "but at least {lower.with_noun("was", "were")} expected"
    }
  }
}

EstimateFault is Shown {
  fn text(self) -> Text {
    match self {
      :missing => "is missing"
      :disputed(revision) => "has different figures with revision {revision}"
      :lower_above_upper(Estimate { lower, upper }) =>
        "has a lower limit of {lower.with_commas()}, above its upper limit of {upper.with_commas()}"
      :lower_above_registered(lower, registered) => "has a lower limit of {lower.with_commas()}, "
        + "above its {registered.with_noun("registered voter")}"
    }
  }
}
