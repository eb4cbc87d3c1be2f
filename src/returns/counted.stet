// Adds up the votes and the ballots that have been counted.
part of returns

spec fn votes_in(latest: Latest<Report>, candidate: Str) -> Int {
  if latest is :current(_, report) and report.votes.has(candidate) {
    report.votes[candidate]
  } else {
    0
  }
}

spec fn ballots_in(latest: Latest<Report>) -> Int {
  if latest is :current(_, report) { report.ballots } else { 0 }
}

spec fn is_final(latest: Latest<Report>) -> Bool { latest is :current(_, report) and report.final }

// A report is turnout only if it isn't final, and has ballots but no vote for anyone.
pub spec fn turnout_only_in(latest: Latest<Report>) -> Int {
  :current(_, report) = latest else return 0
  if not report.final and every _, votes in report.votes { votes == 0 } {
    report.ballots
  } else {
    0
  }
}

spec fn counted_in(latest: Latest<Report>) -> Int { ballots_in(latest) - turnout_only_in(latest) }

// How far a precinct has got. Its reported ballots are counted unless their votes are still to
// come.
data Progress { reported: Count = 0, counted: Count = 0, final: Bool = false }

// These read the stored report in place, where `report` would copy its votes.
fn Returns.progress(self, precinct: Str) -> Progress {
  @progress_in(precinct, @reports.get(precinct) else return Progress {})
}

fn Returns.progress_in(self, precinct: Str, sent: Sent) -> Progress {
  proved require identical(sent, @sent_report(precinct))

  spec latest = @report(precinct)
  claim result.reported == ballots_in(latest) and result.counted == counted_in(latest)
  claim result.final == is_final(latest)

  figures = @figures_that_count(precinct, sent) else return Progress {}
  final = @counts_as_final(precinct, sent)
  turnout_only = if final { 0 } else { sent.voteless_ballots }
  Progress { reported: figures.ballots, counted: figures.ballots - turnout_only, final }
}

pub spec fn Returns.exact_votes(self, candidate: Str) -> Int {
  @contest.precincts.keys().sum(name => votes_in(@report(name), candidate))
}

pub spec fn Returns.exact_ballots(self) -> Int {
  @contest.precincts.keys().sum(name => counted_in(@report(name)))
}

pub fn Returns.votes(self, candidate: Str) -> Total {
  claim result == @exact_votes(candidate)

  var total = 0
  for name, sent in @reports {
    figures = @figures_that_count(name, sent) else continue
    total += figures.votes.get(candidate) else 0
  }

  prove total == @reports.keys().sum(name => votes_in(@report(name), candidate))
  proof absent_names_add_nothing(
    @reports.keys(),
    @contest.precincts.keys(),
    name => votes_in(@report(name), candidate),
  )
  total
}

// The ballots counted, which leave out those of a report that's turnout only.
pub fn Returns.ballots(self) -> Total {
  claim result == @exact_ballots()

  var total = 0
  for name, sent in @reports { total += @progress_in(name, sent).counted }
  proof absent_names_add_nothing(
    @reports.keys(),
    @contest.precincts.keys(),
    name => counted_in(@report(name)),
  )
  total
}

pub fn Returns.precincts_reporting(self) -> Size {
  @reports.count((name, sent) => @figures_that_count(name, sent) is not none)
}
