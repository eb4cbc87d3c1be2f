// Keeps the copies of a precinct's latest report, both as they were sent and as a finished line
// would leave them, since that line may come at any time.
import ./contest { Count }
import ./latest { Latest }
import ./returns { Report }

// The copies' figures are compared apart from `final`.
pub type Sent {
  pub readonly as_final: Latest<Report> = :missing,  // as if every copy had been sent as final
  pub readonly final: Latest<Bool> = :missing,
  pub readonly has_a_vote: Bool = false,  // kept so that an assessment needn't search the votes
}
  claim @has_a_vote == gives_a_vote(@as_final)
  claim @as_final.revision() == @final.revision()
  claim if @as_final is :current(_, report) { report.final }

pub fn Sent.new() -> Sent { Sent {} }

pub fn Sent.as_sent(self) -> Latest<Report> {
  :current(revision, report) = @as_final else return @as_final
  :current(_, final) = @final else return :disputed(revision)
  :current(revision, Report { ..report, final })
}

pub fn Sent.after(self, revision: Count, take report: Report) -> Sent {
  claim identical(result.as_sent(), @as_sent().after(revision, old report))
  claim identical(result.as_final, @as_final.after(revision, Report { ..old report, final: true }))

  final = @final.after(revision, report.final)
  as_final = @as_final.after(revision, Report { ..report, final: true })
  Sent { has_a_vote: gives_a_vote(as_final), as_final, final }
}

fn gives_a_vote(latest: Latest<Report>) -> Bool {
  latest is :current(_, report) and report.votes.any((_, votes) => votes > 0)
}
