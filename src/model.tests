// A slow model for the tests. It casts the outstanding ballots one at a time in every possible way,
// and runs the election to its end for each.
import ./assessment { Status }
import ./contest { Majority, Primary, Rule, Rules, Total }
import ./projection { Label, Projection }

pub data Tally { votes: List<Int>, ballots: Int }

pub const sample_rules: List<Rule> = [
  :plurality,
  :primary(Primary {}),
  :majority(Majority {}),
  :majority(Majority { of: :ballots }),
  :majority(Majority { percent: 40, inclusive: true, advance_per_seat: 3 }),
]

pub fn endings_of(now: Projection) -> List<Tally> {
  start = Tally { votes: now.votes.map(total => Int(total)), ballots: now.ballots }
  endings(start, now.outstanding, now.rules.votes_per_ballot)
}

pub fn endings(start: Tally, outstanding: Int, votes_per_ballot: Int) -> List<Tally> {
  var found = Set.of([start])
  for _ in 0..outstanding {
    for tally in found.keys() {
      // Each bit of `marks` says whether the ballot names one candidate.
      for marks in 0..(1 << start.votes.size) {
        cast = List.filled_by(start.votes.size, at => (marks >> at) & 1)
        if cast.sum() > votes_per_ballot { continue }
        votes = List.filled_by(cast.size, at => tally.votes[at] + cast[at])
        found.add(Tally { votes, ballots: tally.ballots + 1 })
      }
    }
  }

  found.keys()
}

// The label that all of the endings agree on, or else undecided.
pub fn agreed_label(rules: Rules, ends: [Tally], candidate: Int, margin: Int) -> Label {
  var fates = List<Label>()
  for end in ends {
    for luck in [-1, 1] {
      for error in [-margin, margin] {
        fates.push_unique(fate(rules, end, candidate, luck * (2 * margin + 1), error))
      }
    }
  }

  if fates is [only] { only } else { :undecided }
}

// The status that all of the endings bear out.
pub fn agreed_status(rules: Rules, ends: [Tally], margin: Int) -> Status {
  labels = List.filled_by(ends[0].votes.size, at => agreed_label(rules, ends, at, margin))
  if not labels.has(:undecided) {
    return if labels.has(:advancing) { :field_set } else { :won }
  }

  :majority(majority) = rules.rule else return :undecided
  is_runoff = ends.all(end => {
    passing = end.votes.count(votes => passes(majority, rules, end, votes + margin))
    passing < rules.seats and passing < end.votes.size
  })

  if is_runoff { :runoff_certain } else { :undecided }
}

// Whether README.md lets a label wait for more of the count, though every ending agrees on it. The
// size of a runoff is bounded apart from the places in it, which in these contests loses something.
pub fn may_be_late(rules: Rules, outstanding: Int, label: Label) -> Bool {
  :majority(majority) = rules.rule else return false
  outstanding > 0 and match label {
    :advancing => rules.seats > 1
    :eliminated => rules.votes_per_ballot > 1 and majority.of == :votes
    :elected | :undecided => false
  }
}

// `half_votes` moves the candidate up or down the order, and is odd so that it breaks their ties.
pub fn fate(rules: Rules, end: Tally, candidate: Int, half_votes: Int, error: Int) -> Label {
  var order = List.filled_by(end.votes.size, at => at)
  order.sort_by(at => -2 * end.votes[at] - if at == candidate { half_votes } else { 0 })
  place = order.find(candidate) else panic("everyone is in the order")

  match rules.rule {
    :plurality => if place < rules.seats { :elected } else { :eliminated }
    :primary(primary) => if place < rules.seats * primary.advance_per_seat {
      :advancing
    } else {
      :eliminated
    }
    :majority(majority) => {
      passing = order.filter(at => passes(majority, rules, end, end.votes[at] + error))
      open_seats = max(rules.seats - passing.size, 0)
      if place < rules.seats and passing.has(candidate) { return :elected }
      runoff_end = rules.seats - open_seats + open_seats * majority.advance_per_seat
      if place < runoff_end { :advancing } else { :eliminated }
    }
  }
}

pub fn passes(majority: Majority, rules: Rules, end: Tally, votes: Int) -> Bool {
  (part, whole) = match majority.of {
    :votes => (votes * rules.votes_per_ballot, end.votes.sum())
    :ballots => (votes, end.ballots)
  }

  needed = majority.percent.units * whole
  10_000 * part > needed or (majority.inclusive and 10_000 * part == needed)
}

// Calls `visit` with every small count of two to four candidates, under every kind of contest.
pub fn each_small_count(rule: Rule, visit: fn(Projection)) {
  var counts = List<List<Total>>()
  for a in 0..=6 {
    for b in 0..=a {
      counts.push([a, b])
      for c in 0..=min(b, 3) {
        counts.push([a, b, c])
        for d in 0..=min(c, 1) { counts.push([a, b, c, d]) }
      }
    }
  }

  for votes in counts {
    for (seats, votes_per_ballot) in [(1, 1), (1, 2), (2, 1), (2, 2), (3, 2)] {
      ballots = max(votes[0], votes.sum().ceil_div(votes_per_ballot))
      for (outstanding, margin) in [(0, 0), (0, 1), (1, 0), (2, 0), (2, 1), (3, 0)] {
        visit(
          Projection(Rules { seats, votes_per_ballot, rule }, votes, ballots, outstanding, margin)
        )
      }
    }
  }
}
