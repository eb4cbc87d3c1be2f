import ./contest { Majority, Positive, Primary, Rule }
import ./model

fn rules(rule: Rule, seats: Positive = 1) -> Rules {
  Rules { seats, votes_per_ballot: seats, rule }
}

const plurality = rules(:plurality)
const majority = rules(:majority(Majority {}))

// Returns the labels in order of rank, for a count in which no ballot left a vote unused.
fn labels(contest: Rules, votes: Ranked, outstanding: Total, margin: Total = 0) -> Text {
  ballots = votes.sum() / contest.votes_per_ballot
  projection = Projection(contest, votes, ballots, outstanding, margin)
  List.filled_by(votes.size, rank => "{projection.label(rank).name}").join(" ")
}

test "a lead has to be larger than the outstanding ballots" {
  expect labels(plurality, [600, 500, 10], 99) == "elected eliminated eliminated"
  expect labels(plurality, [600, 500, 10], 100) == "undecided undecided eliminated"
}

test "a tie is undecided only at the deciding place" {
  expect labels(plurality, [5, 5, 1], 0) == "undecided undecided eliminated"
  expect labels(rules(:plurality, 2), [5, 5, 1], 0) == "elected elected eliminated"
  expect labels(rules(:plurality, 2), [6, 5, 5], 0) == "elected undecided undecided"
  expect labels(majority, [4, 4, 1], 0) == "advancing advancing eliminated"
  expect labels(majority, [4, 3, 3], 0) == "advancing undecided undecided"
}

test "a seat is safe if the ballots can't lift enough rivals at once" {
  vote_for_one = Rules { seats: 2, votes_per_ballot: 1, rule: :plurality }
  expect labels(vote_for_one, [100, 90, 90], 19) == "elected undecided undecided"
  expect labels(rules(:plurality, 2), [100, 90, 90], 10) == "undecided undecided undecided"
}

test "exactly half isn't a majority" {
  expect labels(majority, [51, 30, 19], 1) == "elected eliminated eliminated"
  expect labels(majority, [51, 30, 19], 2) == "undecided undecided eliminated"
  expect labels(majority, [50, 31, 19], 0) == "advancing advancing eliminated"
}

test "a runoff isn't called while someone could win outright" {
  expect labels(majority, [45, 40, 15], 10) == "advancing advancing eliminated"
  expect labels(majority, [45, 40, 15], 11) == "undecided undecided eliminated"
}

test "a threshold may be inclusive, or count blank ballots" {
  at_least_40 = rules(:majority(Majority { percent: 40, inclusive: true }))
  expect labels(at_least_40, [40, 35, 25], 0) == "elected eliminated eliminated"

  of_ballots = rules(:majority(Majority { of: :ballots }))
  expect Projection(of_ballots, [51, 49], 101, 0, 0).label(0) == :elected
  expect Projection(of_ballots, [51, 49], 102, 0, 0).label(0) == :advancing
}

test "seats that no majority fills go to a runoff of two for each" {
  expect labels(rules(:majority(Majority {}), 2), [70, 45, 40, 30, 15], 0)
    == "elected advancing advancing eliminated eliminated"
}

test "a primary elects nobody" {
  expect labels(rules(:primary(Primary {})), [90, 6, 4], 1) == "advancing advancing eliminated"
}

test "a lead or a majority has to clear the margin" {
  expect labels(plurality, [600, 500], 50, margin: 49) == "elected eliminated"
  expect labels(plurality, [600, 500], 50, margin: 50) == "undecided undecided"
  expect labels(majority, [55, 35, 10], 0, margin: 4) == "elected eliminated eliminated"
  expect labels(majority, [55, 35, 10], 0, margin: 5) == "undecided undecided eliminated"
}

test "a call stands if an error of the whole margin wouldn't cross the threshold" {
  at_least_40 = rules(:majority(Majority { percent: 40, inclusive: true }))
  expect labels(at_least_40, [45, 30, 25], 0, margin: 5) == "elected eliminated eliminated"
  expect labels(at_least_40, [45, 30, 25], 0, margin: 6) == "undecided undecided undecided"
  expect labels(majority, [45, 35, 20], 0, margin: 5) == "advancing advancing eliminated"
  expect labels(majority, [45, 35, 20], 0, margin: 6) == "undecided undecided eliminated"
}

test "an unopposed candidate wins a plurality with no votes, but not a majority" {
  expect labels(plurality, [0], 100) == "elected"
  expect labels(majority, [0], 100) == "undecided"
  expect labels(majority, [1], 100) == "elected"
}

test "labels match a model that casts every possible ballot" {
  set_time_limit(120s)
  model.each_small_count(each(model.sample_rules), now => {
    ends = model.endings_of(now)
    for rank in 0..now.votes.size {
      (label, expected) = (now.label(rank), model.agreed_label(now.rules, ends, rank, now.margin))
      may_wait = model.may_be_late(now.rules, now.outstanding, expected)
      expect label == expected or (may_wait and label == :undecided)
    }
  })
}

// The last candidate needs the leader to miss the majority. But the votes that it takes to deny the
// leader would put a second rival out of reach.
test "with one seat and two votes on a ballot, an elimination can come late" {
  two_votes = Rules { ..majority, votes_per_ballot: 2 }
  now = Projection(two_votes, [6, 5, 5, 2], 9, 3, 0)
  expect model.agreed_label(two_votes, model.endings_of(now), 3, 0) == :eliminated
  expect now.label(3) == :undecided
}
