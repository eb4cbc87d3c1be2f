// Expected totals, and the remainders that the reports leave of them.
import json
import server/scenarios { run_command }
import ./races {
  Race, a_wins, b_wins, calls, countdown, even_report, expect_the_same_backward, expected_line,
  field, no_call, outstanding_line, report_line, small_remainders, with_race,
}

// Counting down

test "a precinct's reports count its expected total down" with scenarios {
  (report, outstanding, outcome) = each(
    (even_report(1900), "0 to 200 outstanding. Calls allow for 200", no_call),
    (even_report(1901), "0 to 199 outstanding. Calls allow for 199", a_wins),
    (even_report(2100), "0 outstanding. Calls allow for 0", a_wins),
    (even_report(2101), "0 to 899 outstanding. Calls allow for 899", no_call),
    (even_report(2101, final: true), "0 outstanding. Calls allow for 0", a_wins),
    (even_report(3000), "0 outstanding. Calls allow for 0", a_wins),
  )
  with_race(countdown([report]), () => {
    expect outstanding_line() == outstanding
    expect calls() == outcome
  })
}

test "a correction that withdraws ballots puts them back among the outstanding" with scenarios {
  count = report_line("East", 1, 700, 1300, final: true)
  withdrawal = report_line("East", 2, 700, 100)
  final_withdrawal = report_line("East", 2, 700, 100, final: true)
  lowered = expected_line("East", 2, 800, 900)
  (lines, outstanding, outcome) = each<(List<Text>, Str, Str)>(
    ([count], "0 outstanding. Calls allow for 0", b_wins),
    ([count, withdrawal], "1,000 to 1,300 outstanding. Calls allow for 1,300", no_call),
    ([count, final_withdrawal, lowered], "0 outstanding. Calls allow for 0", a_wins),
  )
  race = countdown(lines)
  with_race(race, () => {
    expect outstanding_line() == outstanding
    expect calls() == outcome
    expect_the_same_backward(race)
  })
}

test "the extras are added to the estimates and the remainders together" with scenarios {
  (report, outstanding, outcome) = each(
    (even_report(1950), "20 to 200 outstanding. Calls allow for 220", no_call),
    (even_report(1970), "20 to 180 outstanding. Calls allow for 198", a_wins),
    (even_report(1970, final: true), "20 to 50 outstanding. Calls allow for 55", a_wins),
  )
  race = Race { ..countdown([report]), margins: `"extra_percent": 10`, mail: (20, 50) }
  with_race(race, () => {
    expect outstanding_line() == outstanding
    expect calls() == outcome
  })
}

test "the precincts' remainders add up" with scenarios {
  with_race(small_remainders((5, 20), [expected_line("Pine", 1, 0, 0)]), () => {
    expect outstanding_line() == "75 to 160 outstanding. Calls allow for 160"
    expect calls() == a_wins
  })
}

// Saying where the ballots are

test "the text and the JSON say where the ballots are" with scenarios {
  with_race(countdown([]), () => {
    expect run_command("setup feed").stdout.lines() == [
      "Mayor: not ready to call",
      "  1,000 ballots counted, from 1 of 2 precincts.",
      "  1,800 to 2,100 outstanding. Calls allow for 3,000, and a margin of 0 votes.",
      "  That's raised for 1 precinct with 3,000 registered and no ballots counted.",
      "  Still to count in 1 precinct: East (1,800 to 2,100).",
      "  Candidate  Label      Votes  At most  Place",
      "  A          undecided    600    3,600  1 to 2",
      "  B          undecided    400    3,400  1 to 2",
      "  - A: Leads B by 200 for first place, and the outstanding ballots could decide it.",
      "  - B: Trails A by 200 for first place, and the outstanding ballots could decide it.",
    ]
    expect field("allowance")
      == `{"estimate":{"lower":1800,"upper":2100},"outstanding":3000,"margin":0,`
        + `"remaining":[{"precinct":"East","lower":1800,"upper":2100,"over":false}],`
        + `"raised_for":{"precincts":["East"],"registered":3000}}`
  })
}

test "a precinct that's over its expected total is marked" with scenarios {
  with_race(countdown([even_report(2101)]), () => {
    expect run_command("setup feed").stdout.lines()[3]
      == "  Still to count in 1 precinct: East (0 to 899, over its expected total)."
    expect field("allowance")
      == `{"estimate":{"lower":0,"upper":899},"outstanding":899,"margin":0,`
        + `"remaining":[{"precinct":"East","lower":0,"upper":899,"over":true}]}`
  })
}

test "the largest remainders come first, and the text names three" with scenarios {
  (moor, names, text) = each<((Int, Int), List<Text>, Str)>(
    (
      (5, 20),
      ["Hill", "Dale", "Lake", "Moor"],
      "4 precincts: Hill (60), Dale (10 to 40), Lake (0 to 40), and 1 more",
    ),
    ((0, 0), ["Hill", "Dale", "Lake"], "3 precincts: Hill (60), Dale (10 to 40), Lake (0 to 40)"),
  )
  race = small_remainders(moor, [expected_line("Pine", 1, 0, 0)])
  with_race(race, () => {
    allowance = json.parse(field("allowance"))
    expect allowance.at("remaining").items().map(each => each.at("precinct").json())
      == names.map(name => json.encode(name))
    expect run_command("setup feed").stdout.lines()[3] == "  Still to count in {text}."
    expect_the_same_backward(race)
  })
}

test "no precinct is listed if nothing remains, or the contest is held" with scenarios {
  race = each(
    countdown([even_report(2100)]),
    countdown([even_report(3000)]),
    countdown([even_report(1900, final: true)]),
    small_remainders((5, 20), []),
  )
  with_race(race, () => {
    expect not run_command("setup feed").stdout.contains("Still to count")
    expect not run_command("--json setup feed").stdout.contains("remaining")
  })
}
