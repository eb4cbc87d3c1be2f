// Proves that the order of the feed's lines makes no difference to the figures behind a call, and
// nor does the way that a report came to be final.
import ./contest { Contest, Count, Percent }
import ./returns { Estimate, Returns }
import ./sent { Report, Sent }

// The name is a precinct's, or for an estimate a method's.
pub data Arrival { name: Text, revision: Count, content: Content }

pub type Content = report(Report) | estimate(Estimate) | expected(Estimate) | finished

// Swapping two lines that come one after the other leaves the same count, outstanding ballots,
// empty precincts and floor, whatever came before them and whatever comes later. Any order can be
// reached by such swaps.
pub fn a_swap_keeps_the_figures(
  before: Returns,
  a: Arrival,
  b: Arrival,
  later: [Arrival],
  candidate: Str,
  turnout: Percent,
) -> Bool {
  claim result

  var one = copy before, other = copy before
  receive(edit one, a)
  receive(edit one, b)
  receive(edit other, b)
  receive(edit other, a)
  prove every name: Text { one.sent_report(name) == other.sent_report(name) } by {
    if a.content is :report(first) and b.content is :report(second) {
      sent.reports_come_in_any_order(
        before.sent_report(name),
        (a.revision, first),
        (b.revision, second),
      )
    }
  }

  for arrival in later {
    invariant identical(one.contest, other.contest) and one.has_marks_of(other)
    invariant every name: Text { one.sent_report(name) == other.sent_report(name) }
    invariant every name: Text { one.estimate(name) == other.estimate(name) }
    invariant every name: Text { one.expected(name) == other.expected(name) }

    if arrival.content is :report(report) {
      proof equal_reports_stay_equal(
        one.sent_report(arrival.name),
        other.sent_report(arrival.name),
        arrival.revision,
        report,
      )
    }

    receive(edit one, arrival)
    receive(edit other, arrival)
  }

  have_the_same_figures(one, other, candidate, turnout)
}

// Marking a report finished leaves the same figures as sending every copy of it as final, whatever
// else the feed has. The mark comes first here, and swaps can take it anywhere.
pub fn a_mark_is_as_good_as_final(
  contest: Contest,
  precinct: Str,
  revision: Count,
  lines: [Arrival],
  candidate: Str,
  turnout: Percent,
) -> Bool {
  require contest.precincts.has(precinct)
  claim result

  var marked = Returns(contest), retyped = Returns(contest)
  receive(edit marked, Arrival { name: precinct, revision, content: :finished })
  for arrival in lines {
    invariant identical(marked.contest, retyped.contest)
    invariant is_retyped(marked.sent_report(precinct), retyped.sent_report(precinct), revision)
    invariant every name: Text {
      name == precinct or identical(marked.sent_report(name), retyped.sent_report(name))
    }

    invariant every name: Text, number: Count {
      marked.is_marked(name, number)
        == (retyped.is_marked(name, number) or (name == precinct and number == revision))
    }

    invariant every name: Text { marked.estimate(name) == retyped.estimate(name) }
    invariant every name: Text { marked.expected(name) == retyped.expected(name) }

    receive(edit marked, arrival)
    receive(edit retyped, sent_as_final(arrival, precinct, revision))
  }

  have_the_same_figures(marked, retyped, candidate, turnout)
}

fn sent_as_final(arrival: Arrival, precinct: Str, revision: Count) -> Arrival {
  :report(report) = arrival.content else return arrival
  if arrival.name != precinct or arrival.revision != revision { return arrival }
  Arrival { ..arrival, content: :report(Report { ..report, final: true }) }
}

// The copies differ only in `final`, and only while that revision is the latest.
spec fn is_retyped(original: Sent, retyped: Sent, revision: Count) -> Bool {
  said = original.says_final
  identical(retyped.figures, original.figures)
    and retyped.says_final
      == if said.revision() == revision { :current(revision, true) } else { said }
}

fn have_the_same_figures(one: Returns, other: Returns, candidate: Str, turnout: Percent) -> Bool {
  proved require identical(one.contest, other.contest)
  proved require every name: Text { one.report(name) == other.report(name) }
  proved require every name: Text { one.estimate(name) == other.estimate(name) }
  proved require every name: Text { one.expected(name) == other.expected(name) }
  claim result

  proof equal_reports_leave_equal_ballots(one, other, turnout)
  one.votes(candidate) == other.votes(candidate)
    and one.ballots() == other.ballots()
    and one.outstanding() == other.outstanding()
    and one.empty_precincts() == other.empty_precincts()
    and one.uncounted(turnout)?.floor == other.uncounted(turnout)?.floor
}

proof fn equal_reports_leave_equal_ballots(one: Returns, other: Returns, turnout: Percent) {
  require identical(one.contest, other.contest)
  require every name: Text { one.report(name) == other.report(name) }
  require every name: Text { one.estimate(name) == other.estimate(name) }
  require every name: Text { one.expected(name) == other.expected(name) }
  claim one.exact_ballots() == other.exact_ballots() and one.exact_empty() == other.exact_empty()
  claim one.exact_lower() == other.exact_lower() and one.exact_upper() == other.exact_upper()
  claim one.exact_floor(turnout) == other.exact_floor(turnout)

  // Equal reports may list their votes in different orders. Saying so first keeps the proof quick.
  prove every name: Text {
    returns.turnout_only_in(one.report(name)) == returns.turnout_only_in(other.report(name))
  }
}

proof fn equal_reports_stay_equal(one: Sent, other: Sent, revision: Count, report: Report) {
  require one == other
  claim one.after(revision, report) == other.after(revision, report)
}

// A line with an unknown name is refused, and the rest carry on.
fn receive(edit received: Returns, arrival: Arrival) {
  spec is_precinct = (old received).contest.precincts.has(arrival.name)
  claim identical(received.contest, old received.contest)
  claim every name: Text {
    was = (old received).sent_report(name)
    if name == arrival.name and is_precinct and arrival.content is :report(report) {
      identical(received.sent_report(name), was.after(arrival.revision, report))
    } else {
      identical(received.sent_report(name), was)
    }
  }

  claim every name: Text, number: Count {
    is_named = name == arrival.name and is_precinct and number == arrival.revision
    received.is_marked(name, number)
      == ((old received).is_marked(name, number) or (is_named and arrival.content is :finished))
  }

  claim every name: Text {
    was = (old received).expected(name)
    if name == arrival.name and is_precinct and arrival.content is :expected(total) {
      received.expected(name) == was.after(arrival.revision, total)
    } else {
      received.expected(name) == was
    }
  }

  claim every name: Text {
    was = (old received).estimate(name)
    is_named = name == arrival.name and received.contest.methods.has(name)
    if is_named and arrival.content is :estimate(estimate) {
      received.estimate(name) == was.after(arrival.revision, estimate)
    } else {
      received.estimate(name) == was
    }
  }

  Arrival { name, revision, content } = arrival
  match content {
    :report(report) => received.add_report(name, revision, report) catch _ {}
    :estimate(estimate) => received.add_estimate(name, revision, estimate) catch _ {}
    :expected(total) => received.add_expected(name, revision, total) catch _ {}
    :finished => received.mark_finished(name, revision) catch _ {}
  }
}
