import ./contest { Majority, Positive, Rule, Rules }
import ./model
import ./reach { Ranked }

const candidates: List<Text> = ["Ann", "Bo", "Cy", "Di", "Ed"]

fn count(
  rule: Rule,
  votes: Ranked,
  outstanding: Total,
  margin: Total = 0,
  seats: Positive = 1,
) -> Projection {
  Projection(
    Rules { seats, votes_per_ballot: seats, rule },
    votes,
    votes.sum() / seats,
    outstanding,
    margin,
  )
}

fn reasons(now: Projection, rank: Size) -> List<Text> {
  find(now, candidates[..now.votes.size], rank).map(obstacle => "{obstacle}")
}

test "a lead is in doubt from a reversal, then from a tie, and last from the margin" {
  (outstanding, ending) = each(
    (11, "the outstanding ballots could decide it"),
    (10, "it could end in a tie"),
    (9, "it could end within the safety margin"),
  )
  now = count(:plurality, [60, 50], outstanding, margin: 1)
  expect reasons(now, 0) == ["Leads Bo by 10 for first place, and {ending}."]
  expect reasons(now, 1) == ["Trails Ann by 10 for first place, and {ending}."]
}

test "a tie for the last seat is named" {
  now = count(:plurality, [8, 6, 6], 0, seats: 2)
  expect reasons(now, 0).is_empty()
  expect reasons(now, 1)
    == ["Is level with Cy for a place in the top 2, and it could end in a tie."]
  expect reasons(now, 2)
    == ["Is level with Bo for a place in the top 2, and it could end in a tie."]
}

test "an open majority keeps both the leader and the runners-up waiting" {
  now = count(:majority(Majority {}), [49, 26, 25], 10)
  expect reasons(now, 0) == ["Needs 7 of the outstanding ballots to be sure of the threshold."]
  expect reasons(now, 2) == [
    "Trails Bo by 1 for a place in the top 2, and the outstanding ballots could decide it.",
    "Ann could still win outright.",
  ]
}

test "a finished count can be too close to the threshold" {
  expect reasons(count(:majority(Majority {}), [51, 39, 10], 0, margin: 2), 0)
    == ["Is too close to the threshold to be sure of meeting or missing it."]
}

test "with several seats, each size that the runoff could have is a deciding place" {
  now = count(:majority(Majority {}), [50, 40, 38, 36, 36], 3, seats: 2)
  expect reasons(now, 3) == [
    "Trails Cy by 2 for a place in the top 3, and the outstanding ballots could decide it.",
    "Is level with Ed for a place in the top 4, and the outstanding ballots could decide it.",
    "Ann could still win outright.",
  ]
}

test "every undecided candidate has a reason, and nobody else does" {
  model.each_small_count(each(model.sample_rules), now => {
    for rank in 0..now.votes.size {
      expect reasons(now, rank).is_empty() == (now.label(rank) != :undecided)
    }
  })
}
