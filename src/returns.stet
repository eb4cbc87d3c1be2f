// What has come in for one contest: each precinct's latest report and expected total, the reports
// that are marked finished, and the latest estimates. This file keeps those, and says which reports
// count and which are final. The parts work out the figures that follow from them.
part returns/counted, returns/remainders, returns/floor, returns/outstanding, lemmas/sums

import ./contest { Contest, Count, Percent, Precinct, Total, hundred_percent }
import ./latest { Latest, a_repeat_is_ignored, order_is_ignored }
import ./sent { Figures, Report, Sent }

// Limits on a number of ballots. A voting method's are on those that no report or expected total
// includes. A precinct's expected total is all that its report will end with, counted yet or not.
pub data Estimate { lower: Count, upper: Count }

pub type Unknown = contest(Text) | precinct(Text) | method(Text)

Unknown is Shown {
  fn text(self) -> Text {
    match self {
      :contest(name) => "there's no contest \"{name}\""
      :precinct(name) => "the contest has no precinct \"{name}\""
      :method(name) => "the contest has no voting method \"{name}\""
    }
  }
}

pub type Returns {
  pub readonly contest: Contest,
  reports: Map<Text, Sent> = Map(),
  finished: Set<(Text, Count)> = Set(),  // each a precinct, and a revision of its report
  estimates: Map<Text, Latest<Estimate>> = Map(),
  expected_totals: Map<Text, Latest<Estimate>> = Map(),
}
  claim every name, _ in @reports { @contest.precincts.has(name) }

pub fn Returns.new(take contest: Contest) -> Returns {
  claim identical(result.contest, old contest)
  claim every name: Text {
    result.report(name) is :missing
      and result.estimate(name) is :missing
      and result.expected(name) is :missing
  }

  claim every name: Text, revision: Count { not result.is_marked(name, revision) }

  Returns { contest }
}

// The precinct's latest report. If its revision is marked finished, that's as if every copy of it
// had been sent as final.
pub fn Returns.report(self, precinct: Str) -> Latest<Report> {
  spec copies = @sent_report(precinct)
  claim if copies.as_sent().revision() is some(revision) and @is_marked(precinct, revision) {
    identical(result, copies.if_all_were_final())
  } else {
    identical(result, copies.as_sent())
  }

  sent = @reports.get(precinct) else return :missing
  revision = sent.figures.revision() else return :missing
  Figures { ballots, votes } = @figures_that_count(precinct, sent) else return :disputed(revision)
  :current(revision, Report { ballots, votes, final: @counts_as_final(precinct, sent) })
}

// A report counts if its copies agree. A finished line settles a difference in `final`, and no
// other. Returns none if the report is disputed.
fn Returns.figures_that_count(self, precinct: Str, sent: Sent) -> read Figures? {
  :current(revision, figures) = sent.figures else return none
  if sent.says_final is :current(_, _) or @is_marked(precinct, revision) { figures } else { none }
}

// A report that counts is final if every copy says so, or if a finished line names its revision.
fn Returns.counts_as_final(self, precinct: Str, sent: Sent) -> Bool {
  :current(revision, _) = sent.figures else return false
  sent.says_final is :current(_, true) or @is_marked(precinct, revision)
}

internal fn Returns.sent_report(self, precinct: Str) -> Sent { @reports.get(precinct) else Sent() }

// Whether a finished line has come for this revision, which needn't be the latest.
internal fn Returns.is_marked(self, precinct: Str, revision: Count) -> Bool {
  // The lookup copies the name, which a contest with no marks is spared.
  not @finished.is_empty() and @finished.has((precinct, revision))
}

pub spec fn Returns.has_marks_of(self, other: Returns) -> Bool {
  every name: Text, revision: Count {
    @is_marked(name, revision) == other.is_marked(name, revision)
  }
}

pub fn Returns.estimate(self, method: Str) -> Latest<Estimate> {
  @estimates.get(method) else :missing
}

pub fn Returns.expected(self, precinct: Str) -> Latest<Estimate> {
  @expected_totals.get(precinct) else :missing
}

// A report that contradicts itself is kept all the same. Refusing it would leave the figures that
// it was sent to correct in use.
pub fn Returns.add_report(edit self, precinct: Str, revision: Count, take report: Report)
    fails Unknown {
  claim fails == not (old @contest).precincts.has(precinct)
  claim if fails { identical(self, old self) }
  claim if succeeds {
    identical(@sent_report(precinct), (old self).sent_report(precinct).after(revision, old report))
  }

  claim every other: Text {
    other == precinct or identical(@sent_report(other), (old self).sent_report(other))
  }

  claim identical(@contest, old @contest) and @has_marks_of(old self)
  claim every method: Text { @estimate(method) == (old self).estimate(method) }
  claim every name: Text { @expected(name) == (old self).expected(name) }

  // A precinct's new votes take the place of its old ones, and are never added to them.
  claim every candidate: Text {
    @exact_votes(candidate) - votes_in(@report(precinct), candidate)
      == (old self).exact_votes(candidate) - votes_in((old self).report(precinct), candidate)
  } by {
    if succeeds {
      one_report_changes_only_its_own_votes(old self, self, precinct, candidate)
    }
  }

  if not @contest.precincts.has(precinct) { fail Unknown.precinct(precinct) }
  @reports[precinct] = @sent_report(precinct).after(revision, report)
}

// Makes every copy of the precinct's report of this revision final, while that's the latest. The
// mark is kept even if that report hasn't come yet, since the order of arrival mustn't decide a
// call.
pub fn Returns.mark_finished(edit self, precinct: Str, revision: Count) fails Unknown {
  claim fails == not (old @contest).precincts.has(precinct)
  claim if fails { identical(self, old self) }
  claim if succeeds {
    every name: Text, number: Count {
      @is_marked(name, number)
        == ((old self).is_marked(name, number) or (name == precinct and number == revision))
    }
  }

  // The report that it names becomes final if it's the latest, and no other report changes.
  claim every name: Text {
    was = (old self).report(name)
    if name == precinct and succeeds and was.revision() == revision {
      identical(@report(name), @sent_report(name).if_all_were_final())
        and if was is :current(_, report) {
          identical(@report(name), :current(revision, Report { ..report, final: true }))
        }
    } else {
      identical(@report(name), was)
    }
  }

  claim identical(@contest, old @contest)
  claim every name: Text { identical(@sent_report(name), (old self).sent_report(name)) }
  claim every method: Text { @estimate(method) == (old self).estimate(method) }
  claim every name: Text { @expected(name) == (old self).expected(name) }

  if not @contest.precincts.has(precinct) { fail Unknown.precinct(precinct) }
  @finished.add((precinct, revision))
}

pub fn Returns.add_estimate(edit self, method: Str, revision: Count, estimate: Estimate)
    fails Unknown {
  claim fails == not (old @contest).methods.has(method)
  claim if fails { identical(self, old self) }
  claim if succeeds {
    @estimate(method) == (old self).estimate(method).after(revision, estimate)
  }

  claim every other: Text {
    other == method or @estimate(other) == (old self).estimate(other)
  }

  claim identical(@contest, old @contest) and @has_marks_of(old self)
  claim every name: Text { identical(@sent_report(name), (old self).sent_report(name)) }
  claim every precinct: Text { @expected(precinct) == (old self).expected(precinct) }

  // A generic lemma is proved only for the types that it's used with. This use has it proved for
  // an Estimate, which is also what an expected total is.
  proof a_repeat_is_ignored(@estimate(method), revision, estimate)

  // So does this, for any two of them.
  proof order_is_ignored(@estimate(method), (revision, estimate), (revision, estimate))

  if not @contest.methods.has(method) { fail Unknown.method(method) }
  @estimates[method] = @estimate(method).after(revision, estimate)
}

// An expected total's revisions are separate from those of the precinct's reports.
pub fn Returns.add_expected(edit self, precinct: Str, revision: Count, total: Estimate)
    fails Unknown {
  claim fails == not (old @contest).precincts.has(precinct)
  claim if fails { identical(self, old self) }
  claim if succeeds {
    @expected(precinct) == (old self).expected(precinct).after(revision, total)
  }

  claim every other: Text {
    other == precinct or @expected(other) == (old self).expected(other)
  }

  claim identical(@contest, old @contest) and @has_marks_of(old self)
  claim every name: Text { identical(@sent_report(name), (old self).sent_report(name)) }
  claim every method: Text { @estimate(method) == (old self).estimate(method) }

  if not @contest.precincts.has(precinct) { fail Unknown.precinct(precinct) }
  @expected_totals[precinct] = @expected(precinct).after(revision, total)
}
