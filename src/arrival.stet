// Proves that the order in which reports arrive makes no difference to the floor.
import ./contest { Count }
import ./returns { Report, Returns }

pub data Arrival { precinct: Text, revision: Count, report: Report }

// Swapping two reports that come one after the other leaves the same precincts empty, whatever came
// before them and whatever comes later. Any order can be reached by such swaps.
pub fn a_swap_keeps_the_floor(before: Returns, a: Arrival, b: Arrival, later: [Arrival]) -> Bool {
  claim result

  var one = copy before, other = copy before
  receive(edit one, a)
  receive(edit one, b)
  receive(edit other, b)
  receive(edit other, a)
  prove every name: Text { one.report(name) == other.report(name) } by {
    returns.reports_come_in_any_order(
      before.report(name),
      (a.revision, a.report),
      (b.revision, b.report),
    )
  }

  for arrival in later {
    invariant identical(one.contest, other.contest)
    invariant every name: Text { one.report(name) == other.report(name) }

    receive(edit one, arrival)
    receive(edit other, arrival)
  }

  one.empty_precincts() == other.empty_precincts()
}

// A report from an unknown precinct is refused, and the rest carry on.
fn receive(edit received: Returns, arrival: Arrival) {
  claim identical(received.contest, old received.contest)
  claim every name: Text {
    was = (old received).report(name)
    is_named = name == arrival.precinct and received.contest.precincts.has(name)
    identical(
      received.report(name),
      if is_named { was.after(arrival.revision, arrival.report) } else { was },
    )
  }

  received.add_report(arrival.precinct, arrival.revision, arrival.report) catch _ {}
}
