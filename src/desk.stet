// The library's front door: every contest of one election, fed with updates.
import json { Json }
import ./assessment { Assessment, assess }
import ./contest { Contest, Count }
import ./margins { Margins }
import ./returns { Estimate, Report, Returns, Unknown }

pub data Setup { margins: Margins, contests: Map<Text, Contest> }

pub type Update = report(ReportUpdate) | estimate(EstimateUpdate)

pub data ReportUpdate {
  contest: Text,
  precinct: Text,
  revision: Count,
  ballots: Count,
  votes: Map<Text, Count>,
}

pub data EstimateUpdate { contest: Text, method: Text, revision: Count, lower: Count, upper: Count }

pub Setup is Json
pub Update is Json { tag = :member("type") }

// These two refuse unknown fields, since a misspelled margin would otherwise be no margin at all.
pub fn read_setup(text: [u8]) -> Setup { json.decode_strict<Setup>(text) }

pub fn read_update(text: [u8]) -> Update { json.decode_strict<Update>(text) }

pub type Desk { margins: Margins, contests: Map<Text, Returns> }

pub fn Desk.new(setup: Setup) -> Desk {
  var contests = Map<Text, Returns>()
  for name, contest in setup.contests { contests[name] = Returns(contest) }
  Desk { margins: setup.margins, contests }
}

// Fails with Unknown, and changes nothing, if the setup has no such contest, precinct or method.
pub fn Desk.apply(edit self, take update: Update) {
  match take update {
    :report(ReportUpdate { contest, precinct, revision, ballots, votes }) =>
      @returns(contest).add_report(precinct, revision, Report { ballots, votes })
    :estimate(EstimateUpdate { contest, method, revision, lower, upper }) =>
      @returns(contest).add_estimate(method, revision, Estimate { lower, upper })
  }
}

pub fn Desk.assess(self, contest: Str) -> Assessment { assess(@returns(contest), @margins) }

// The contests are in the order of the setup.
pub fn Desk.assess_all(self) -> Map<Text, Assessment> {
  var assessments = Map<Text, Assessment>()
  for name, returns in @contests { assessments[name] = assess(returns, @margins) }
  assessments
}

fn Desk.returns(self, contest: Str) -> edit Returns fails Unknown {
  @contests.get(contest) else fail Unknown.contest(contest)
}
