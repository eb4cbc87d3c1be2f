// Reports that are turnout only, whose ballots are in and whose votes aren't.
import server/scenarios { run_command }
import ./races {
  Race, a_wins, allowed, b_wins, calls, countdown, east, expect_the_same_backward, feed_lines,
  field, finished_line, full_report, no_call, report_line, voteless_report, votes, west, with_race,
}

test "a race isn't called on ballots whose votes aren't in" with scenarios {
  with_race(countdown([voteless_report(2000)]), () => {
    expect run_command("setup feed").stdout.lines() == [
      "Mayor: not ready to call",
      "  1,000 ballots counted, from 2 of 2 precincts.",
      "  2,000 to 2,100 outstanding. Calls allow for 3,000, and a margin of 0 votes.",
      "  That's raised for 1 precinct with 3,000 registered and no ballots counted.",
      "  Still to count in 1 precinct: East (2,000 to 2,100).",
      "  Candidate  Label      Votes  At most  Place",
      "  A          undecided    600    3,600  1 to 2",
      "  B          undecided    400    3,400  1 to 2",
      "  - A: Leads B by 200 for first place, and the outstanding ballots could decide it.",
      "  - B: Trails A by 200 for first place, and the outstanding ballots could decide it.",
    ]
  })
}

test "a report's ballots are counted once it has a vote, or is final" with scenarios {
  (lines, allowance, outcome) = each<(List<Text>, Str, Str)>(
    ([voteless_report(2000), report_line("East", 2, 700, 1300)], "100, margin 0", b_wins),
    ([voteless_report(2000), finished_line("East", 1)], "0, margin 0", a_wins),
    ([voteless_report(2000, final: true)], "0, margin 0", a_wins),
    ([full_report("East", 1, 2000, [("A", 1), ("B", 0)])], "100, margin 0", a_wins),
  )
  race = countdown(lines)
  with_race(race, () => {
    expect field("ballots") == "3000"
    expect allowed() == allowance
    expect calls() == outcome
    expect_the_same_backward(race)
  })
}

test "ballots without votes are added to both limits of the remainder" with scenarios {
  (ballots, remainder, is_raised) = each(
    (500, `"lower":1800,"upper":2100,"over":false`, true),
    (2200, `"lower":2200,"upper":3000,"over":true`, false),
  )
  with_race(countdown([voteless_report(ballots)]), () => {
    expect field("allowance").contains(`"remaining":[{"precinct":"East",` + remainder + "}]")
    expect field("allowance").contains("raised_for") == is_raised
    expect allowed() == "3000, margin 0"
  })
}

test "with no expected total, ballots without votes are the whole remainder" with scenarios {
  (ballots, outcome) = each((199, a_wins), (200, no_call))
  with_race(Race { precincts: [west(), east(none)], lines: [voteless_report(ballots)] }, () => {
    limits = "\"lower\":{ballots},\"upper\":{ballots}"
    expect field("allowance")
      == "\{\"estimate\":\{{limits}},\"outstanding\":{ballots},\"margin\":0,"
        + "\"remaining\":[\{\"precinct\":\"East\",{limits},\"over\":false}]}"
    expect calls() == outcome
  })
}

test "a vote for a name that isn't a candidate is still a vote" with scenarios {
  (z, ballots) = each((1, "3,000"), (0, "1,000"))
  report = full_report("East", 1, 2000, [("A", 0), ("B", 0), ("Z", z)])
  with_race(countdown([report]), () => {
    expect field("holds") == `["Precinct East reports Z, who isn't a candidate."]`
    expect run_command("setup feed").stdout.lines()[1]
      == "  {ballots} ballots counted, from 2 of 2 precincts."
  })
}

test "a correction with no votes takes back the call on a finished precinct" with scenarios {
  finished: List<Text> = [report_line("East", 1, 700, 1300), finished_line("East", 1)]
  correction = full_report("East", 2, 2000, [("A", 0), ("B", 0)])
  with_race(countdown(finished), () => {
    expect calls() == b_wins
    expect votes() == ["1700", "1300"]

    corrected = feed_lines(countdown(finished + [correction])).join("\n")
    expect run_command("setup", input: corrected).stdout.lines()[..8] == [
      "Mayor: not ready to call",
      "  1,000 ballots counted, from 2 of 2 precincts.",
      "  2,000 to 2,100 outstanding. Calls allow for 3,000, and a margin of 0 votes.",
      "  That's raised for 1 precinct with 3,000 registered and no ballots counted.",
      "  Still to count in 1 precinct: East (2,000 to 2,100).",
      "  Candidate  Label      Votes  At most  Place",
      "  A          undecided    600    3,600  1 to 2",
      "  B          undecided    400    3,400  1 to 2",
    ]
  })
}
