// A precinct's report, and what's kept of the copies of its latest revision.
import ./contest { Count }
import ./latest { Latest }

// All that a precinct has counted so far, and not what it has added since its last report.
pub data Report {
  ballots: Count,
  votes: Map<Text, Count>,
  final: Bool = false,  // whether the precinct has finished counting
}

// A report without its `final`.
pub data Figures { ballots: Count, votes: Map<Text, Count> }

// The copies' figures are compared apart from what they say of being final, since a finished line
// may come at any time, and settles only a dispute about that.
pub type Sent {
  pub readonly figures: Latest<Figures> = :missing,
  pub readonly says_final: Latest<Bool> = :missing,

  // All of the ballots if nobody has a vote, and otherwise 0. It's kept so that an assessment
  // needn't search the votes.
  pub readonly voteless_ballots: Count = 0,
}
  claim @voteless_ballots == ballots_if_voteless(@figures)
  claim @figures.revision() == @says_final.revision()

pub fn Sent.new() -> Sent { Sent {} }

// The latest report, going by the copies alone.
pub spec fn Sent.as_sent(self) -> Latest<Report> {
  :current(revision, report) = @if_all_were_final() else return @if_all_were_final()
  :current(_, final) = @says_final else return :disputed(revision)
  :current(revision, Report { ..report, final })
}

// What the latest report would be, if every copy had been sent as final.
pub spec fn Sent.if_all_were_final(self) -> Latest<Report> {
  match @figures {
    :missing => :missing
    :disputed(revision) => :disputed(revision)
    :current(revision, Figures { ballots, votes }) =>
      :current(revision, Report { ballots, votes, final: true })
  }
}

pub fn Sent.after(self, revision: Count, take report: Report) -> Sent {
  claim identical(result.as_sent(), @as_sent().after(revision, old report))
  claim identical(
    result.if_all_were_final(),
    @if_all_were_final().after(revision, Report { ..old report, final: true }),
  )

  Report { ballots, votes, final } = take report
  figures = @figures.after(revision, Figures { ballots, votes })
  Sent {
    voteless_ballots: ballots_if_voteless(figures),
    figures,
    says_final: @says_final.after(revision, final),
  }
}

fn ballots_if_voteless(latest: Latest<Figures>) -> Count {
  :current(_, figures) = latest else return 0
  if figures.votes.any((_, votes) => votes > 0) { 0 } else { figures.ballots }
}

// Two reports from one precinct leave the same figures in either order, and so does a repeat.
pub proof fn reports_come_in_any_order(start: Sent, a: (Count, Report), b: (Count, Report)) {
  claim start.after(a.0, a.1).after(b.0, b.1) == start.after(b.0, b.1).after(a.0, a.1)
  claim start.after(a.0, a.1).after(a.0, a.1) == start.after(a.0, a.1)
}
