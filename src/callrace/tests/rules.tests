// The labels and the reasons under a majority rule or a primary.
import json
import server/scenarios { run_command }
import ./races { Race, calls, field, full_report, west, with_race }

// West is the only precinct, and has these votes on 1,000 ballots. They're for A, B and so on.
fn west_alone(rule: Str, votes: [Int]) -> Race {
  candidates: List<Text> = ["A", "B", "C", "D"][..votes.size].map(name => "{name}")
  tally = List.filled_by(votes.size, at => (candidates[at], votes[at]))
  Race { rule, candidates, precincts: [west()], west_report: full_report("West", 1, 1000, tally) }
}

test "a primary's field waits on a possible tie for its last place" with scenarios {
  (upper, outcome, reasons) = each<(Int, Str, List<Text>)>(
    (49, "field_set: A advancing, B advancing, C advancing, D eliminated", []),
    (
      50,
      "undecided: A advancing, B advancing, C undecided, D undecided",
      ["Leads D by 50 for a place in the top 3, and it could end in a tie."],
    ),
  )
  rule = `{"type": "primary", "advance_per_seat": 3}`
  with_race(Race { ..west_alone(rule, [600, 200, 125, 75]), mail: (0, upper) }, () => {
    expect calls() == outcome
    expect json.parse(field("candidates")).root().item(2).at("obstacles").json()
      == json.encode(reasons)
  })
}

test "a threshold may be inclusive, and a share of the ballots or of the votes" with scenarios {
  outright = "won: A elected, B eliminated, C eliminated"
  runoff = "field_set: A advancing, B advancing, C eliminated"
  (rule, outcome) = each(
    (`{"type": "majority", "percent": 40, "of": "ballots", "inclusive": true}`, outright),
    (`{"type": "majority", "percent": 40, "of": "ballots"}`, runoff),
    (`{"type": "majority", "percent": 40}`, outright),
  )
  with_race(west_alone(rule, [400, 350, 200]), () => { expect calls() == outcome })
}

test "a lone candidate who misses the threshold is advancing" with scenarios {
  with_race(west_alone(`{"type": "majority", "of": "ballots"}`, [400]), () => {
    expect calls() == "field_set: A advancing"
  })
}

test "with no votes at all, only an inclusive threshold is met" with scenarios {
  (rule, outcome) = each(
    (`{"type": "majority", "inclusive": true}`, "won: A elected"),
    (`{"type": "majority", "inclusive": false}`, "field_set: A advancing"),
  )
  west_report = full_report("West", 1, 0, [("A", 0)], final: true)
  with_race(Race { ..west_alone(rule, [0]), west_report }, () => { expect calls() == outcome })
}

const majority = `{"type": "majority"}`

const too_close = "Is too close to the threshold to be sure of meeting or missing it."

const never_sure =
  "May still meet the threshold, but even all of the outstanding ballots wouldn't make that sure."

// The candidate's reasons that are about the threshold, which the text and the JSON both give.
fn expect_threshold_reason(name: Str, rank: Int, reason: Str) {
  lines = run_command("setup feed").stdout.lines()
  expect lines.filter(line => line.starts_with("  - {name}: ") and line.contains("threshold"))
    == ["  - {name}: {reason}"]
  reasons = json.parse(field("candidates")).root().item(rank).at("obstacles").json()
  expect reasons.contains(json.encode(reason)) and reasons.count("threshold") == 1
}

test "a candidate who's far from the threshold isn't said to be too close to it" with scenarios {
  race = Race { ..west_alone(majority, [900, 800, 200, 100]), seats: 2, mail: (0, 700) }
  with_race(race, () => { expect_threshold_reason("D", 3, never_sure) })
}

test "a candidate is too close to the threshold only once calls allow for no ballots"
    with scenarios {
  (extra, upper, reason) = each((0, 0, too_close), (0, 1, never_sure), (1, 0, never_sure))
  margins = "\"lead_votes\": 10, \"extra_ballots\": {extra}"
  with_race(Race { ..west_alone(majority, [505, 300, 195]), margins, mail: (0, upper) }, () => {
    expect_threshold_reason("A", 0, reason)
  })
}
