import ./contest { Majority, Positive, Rule, Rules }
import ./model
import ./reach { Ranked }

const candidates: List<Text> = ["Ann", "Bo", "Cy", "Di", "Ed"]

fn count(
  rule: Rule,
  votes: Ranked,
  outstanding: Total,
  margin: Total = 0,
  seats: Positive = 1,
) -> Projection {
  Projection(
    Rules { seats, votes_per_ballot: seats, rule },
    votes,
    votes.sum() / seats,
    outstanding,
    margin,
  )
}

fn reasons(now: Projection, rank: Size) -> List<Text> {
  find(now, candidates[..now.votes.size], rank).map(obstacle => "{obstacle}")
}

test "a lead is in doubt from a reversal, then from a tie, and last from the margin" {
  (outstanding, ending) = each(
    (11, "the outstanding ballots could decide it"),
    (10, "it could end in a tie"),
    (9, "it could end within the safety margin"),
  )
  now = count(:plurality, [60, 50], outstanding, margin: 1)
  expect reasons(now, 0) == ["Leads Bo by 10 for first place, and {ending}."]
  expect reasons(now, 1) == ["Trails Ann by 10 for first place, and {ending}."]
}

test "a tie for the last seat is named" {
  now = count(:plurality, [8, 6, 6], 0, seats: 2)
  expect reasons(now, 0).is_empty()
  expect reasons(now, 1)
    == ["Is level with Cy for a place in the top 2, and it could end in a tie."]
  expect reasons(now, 2)
    == ["Is level with Bo for a place in the top 2, and it could end in a tie."]
}

test "an open majority keeps both the leader and the runners-up waiting" {
  now = count(:majority(Majority {}), [49, 26, 25], 10)
  expect reasons(now, 0) == ["Needs 7 of the outstanding ballots to be sure of the threshold."]
  expect reasons(now, 2) == [
    "Trails Bo by 1 for a place in the top 2, and the outstanding ballots could decide it.",
    "Ann could still win outright.",
  ]
}

test "a finished count can be too close to the threshold" {
  expect reasons(count(:majority(Majority {}), [51, 39, 10], 0, margin: 2), 0)
    == ["Is too close to the threshold to be sure of meeting or missing it."]
}

test "with several seats, each size that the runoff could have is a deciding place" {
  now = count(:majority(Majority {}), [50, 40, 38, 36, 36], 3, seats: 2)
  expect reasons(now, 3) == [
    "Trails Cy by 2 for a place in the top 3, and the outstanding ballots could decide it.",
    "Is level with Ed for a place in the top 4, and the outstanding ballots could decide it.",
    "Ann could still win outright.",
  ]
}

test "every undecided candidate has a reason, and nobody else does" {
  model.each_small_count(each(model.sample_rules), now => {
    for rank in 0..now.votes.size {
      expect reasons(now, rank).is_empty() == (now.label(rank) != :undecided)
    }
  })
}

// The doubt that the endings leave about whether a candidate finishes in the top `place`.
fn modeled_doubt(ends: [model.Tally], rank: Int, place: Int, margin: Int) -> Doubt? {
  for (doubt, slack) in [(Doubt.reversal, -1), (:tie, 0), (Doubt.margin, margin)] {
    can_change_sides = ends.any(end => {
      own = end.votes[rank]
      rivals = end.votes[..rank] + end.votes[rank + 1..]
      if rank < place {
        rivals.count(votes => votes >= own - slack) >= place
      } else {
        rivals.count(votes => votes > own + slack) < place
      }
    })

    if can_change_sides { return doubt }
  }

  none
}

// The fewest votes to gain for which no ending misses the threshold.
fn modeled_need(now: Projection, ends: [model.Tally], rank: Int) -> Int? {
  :majority(majority) = now.rules.rule else panic("only a majority has a threshold")
  misses =
    ends.filter(end => not model.passes(majority, now.rules, end, end.votes[rank] - now.margin))
  needed = misses.map(end => end.votes[rank] - now.votes[rank] + 1).max() else 0
  if needed <= now.outstanding { needed } else { none }
}

test "each reason is borne out by a model that casts every possible ballot" {
  set_time_limit(120s)
  model.each_small_count(each(model.sample_rules), now => {
    ends = model.endings_of(now)
    for rank in 0..now.votes.size {
      for obstacle in find(now, candidates[..now.votes.size], rank) {
        match obstacle {
          :open_place(open) =>
            expect open.doubt == modeled_doubt(ends, rank, open.place, now.margin)
          :threshold_unsure(needed) => {
            expect needed.map(ballots => Int(ballots)) == modeled_need(now, ends, rank)
            expect (needed is none) == (now.outstanding == 0)
          }
          :threshold_never_sure =>
            expect modeled_need(now, ends, rank) is none and now.outstanding > 0
          :rival_may_win_outright(rival) => {
            at = candidates.find(rival) else panic("a rival is a candidate")
            expect at != rank
            expect ends.any(
              end => model.fate(now.rules, end, at, 2 * now.margin + 1, now.margin) == :elected
            )
          }
        }
      }
    }
  })
}
