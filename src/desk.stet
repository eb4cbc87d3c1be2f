// Every contest of one election, fed with updates.
import json { Json }
import ./assessment { Assessment, assess }
import ./contest { Contest, Count }
import ./margins { Margins }
import ./returns { Estimate, Returns, Unknown }
import ./sent { Report }

pub data Setup { margins: Margins, contests: Map<Text, Contest> }

pub type Update =
  | report(ReportUpdate)
  | estimate(EstimateUpdate)
  | expected(ExpectedUpdate)
  | finished(FinishedUpdate)

pub data ReportUpdate {
  contest: Text,
  precinct: Text,
  revision: Count,
  ballots: Count,
  votes: Map<Text, Count>,
  final: Bool = false,
}

pub data EstimateUpdate { contest: Text, method: Text, revision: Count, lower: Count, upper: Count }

pub data ExpectedUpdate {
  contest: Text,
  precinct: Text,
  revision: Count,
  lower: Count,
  upper: Count,
}

// The revision is that of the report that's to be final.
pub data FinishedUpdate { contest: Text, precinct: Text, revision: Count }

pub Setup is Json
pub Update is Json { tag = :member("type") }

// These two refuse unknown fields, since a misspelled margin would otherwise be no margin at all.
pub fn read_setup(text: [u8]) -> Setup { json.decode_strict<Setup>(text) }

pub fn read_update(text: [u8]) -> Update { json.decode_strict<Update>(text) }

pub type Desk { margins: Margins, contests: Map<Text, Returns> }

pub fn Desk.new(setup: Setup) -> Desk {
  claim result.margins == setup.margins
  claim result.contests.keys() == setup.contests.keys()
  claim every name, contest in setup.contests {
    result.contests.get(name) is some(received) and identical(received, Returns(contest))
  }

  var contests = Map<Text, Returns>()
  for name, contest in setup.contests {
    // Stating what's done keeps the proof quick.
    invariant every done, each in setup.contests {
      _rest.has(done)
        or (contests.get(done) is some(received) and identical(received, Returns(each)))
    }

    contests[name] = Returns(contest)
  }

  Desk { margins: setup.margins, contests }
}

// Fails with Unknown, and changes nothing, if the setup has no such contest, precinct or method.
pub fn Desk.apply(edit self, take update: Update) fails Unknown {
  spec name = contest_of(old update)
  spec before = (old @contests).get(name)
  claim fails == not (before is some(received) and has_source(received.contest, old update))
  claim if fails { identical(self, old self) }

  // The update is recorded in the contest that it names, and nothing else changes.
  claim if succeeds {
    before is some(was) and @contests.get(name) is some(now) and records(was, now, old update)
  }

  claim every other: Text {
    other == name or identical(@contests.get(other), (old @contests).get(other))
  }

  claim @margins == old @margins and @contests.keys() == (old @contests).keys()

  match take update {
    :report(ReportUpdate { contest, precinct, revision, ballots, votes, final }) =>
      @returns(contest).add_report(precinct, revision, Report { ballots, votes, final })
    :estimate(EstimateUpdate { contest, method, revision, lower, upper }) =>
      @returns(contest).add_estimate(method, revision, Estimate { lower, upper })
    :expected(ExpectedUpdate { contest, precinct, revision, lower, upper }) =>
      @returns(contest).add_expected(precinct, revision, Estimate { lower, upper })
    :finished(FinishedUpdate { contest, precinct, revision }) =>
      @returns(contest).mark_finished(precinct, revision)
  }
}

spec fn contest_of(update: Update) -> Text {
  match update {
    :report(report) => report.contest
    :estimate(estimate) => estimate.contest
    :expected(expected) => expected.contest
    :finished(finished) => finished.contest
  }
}

spec fn has_source(contest: Contest, update: Update) -> Bool {
  match update {
    :report(report) => contest.precincts.has(report.precinct)
    :estimate(estimate) => contest.methods.has(estimate.method)
    :expected(expected) => contest.precincts.has(expected.precinct)
    :finished(finished) => contest.precincts.has(finished.precinct)
  }
}

// Whether `now` is `was` with this update's figures or mark, under its own precinct or method.
spec fn records(was: Returns, now: Returns, update: Update) -> Bool {
  identical(now.contest, was.contest)
    and (every precinct: Text {
      if update is :report(sent) and sent.precinct == precinct {
        report = Report { ballots: sent.ballots, votes: sent.votes, final: sent.final }
        identical(now.sent_report(precinct), was.sent_report(precinct).after(sent.revision, report))
      } else {
        identical(now.sent_report(precinct), was.sent_report(precinct))
      }
    })
    and (every precinct: Text, revision: Count {
      is_named =
        update is :finished(sent) and sent.precinct == precinct and sent.revision == revision
      now.is_marked(precinct, revision) == (is_named or was.is_marked(precinct, revision))
    })
    and (every precinct: Text {
      if update is :expected(sent) and sent.precinct == precinct {
        total = Estimate { lower: sent.lower, upper: sent.upper }
        now.expected(precinct) == was.expected(precinct).after(sent.revision, total)
      } else {
        now.expected(precinct) == was.expected(precinct)
      }
    })
    and every method: Text {
      if update is :estimate(sent) and sent.method == method {
        estimate = Estimate { lower: sent.lower, upper: sent.upper }
        now.estimate(method) == was.estimate(method).after(sent.revision, estimate)
      } else {
        now.estimate(method) == was.estimate(method)
      }
    }
}

pub fn Desk.assess(self, contest: Str) -> Assessment fails Unknown {
  claim fails == not @contests.has(contest)
  claim if succeeds { identical(result, assess(@contests[contest], @margins)) }

  assess(@returns(contest), @margins)
}

// The contests are in the order of the setup.
pub fn Desk.assess_all(self) -> Map<Text, Assessment> {
  claim result.keys() == @contests.keys()
  claim every name, received in @contests {
    result.get(name) is some(assessment) and identical(assessment, assess(received, @margins))
  }

  var assessments = Map<Text, Assessment>()
  for name, received in @contests { assessments[name] = assess(received, @margins) }
  assessments
}

fn Desk.returns(self, contest: Str) -> edit Returns fails Unknown {
  @contests.get(contest) else fail Unknown.contest(contest)
}
