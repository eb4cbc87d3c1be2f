// The floor: what calls allow for on account of the remainders and the empty precincts.
import json
import server/scenarios { run_command }
import ./races {
  Race, a_wins, allowed, b_wins, calls, countdown, east, east_is_out, even_report,
  expect_the_same_backward, expected_line, expecting, field, no_call, outstanding_line, precinct,
  report_line, west, with_race,
}

// East has 251 voters and Dale has these, and both are empty, at a turnout of 40%. Hill and Lake
// haven't reported either, but aren't empty.
fn two_empty_precincts(dale: Int) -> Race {
  Race {
    precincts: [west(), east(251), precinct("Dale", dale), precinct("Hill"), precinct("Lake", 0)],
    margins: `"turnout_percent": 40`,
    mail: (0, 1),
  }
}

// East hasn't reported, and the estimate comes to 110 with its extras.
fn padded_to_110(registered: Int) -> Race {
  Race { ..east_is_out(registered, `"extra_percent": 10`), mail: (0, 100) }
}

// East has 150 more ballots at most, and North has these voters, no report and no expected total.
fn remainder_and_empty_precinct(registered: Int) -> Race {
  Race {
    precincts: [west(), east(), precinct("North", registered)],
    mail: (0, 1),
    lines: [expected_line("East", 1, 1800, 2050), even_report(1900)],
  }
}

// How many ballots it comes to

test "a low estimate doesn't call a race while a large precinct is out" with scenarios {
  with_race(east_is_out(90_000), () => { expect calls() == no_call })
}

test "a precinct that withdraws its count doesn't hand the race to the loser" with scenarios {
  count = report_line("East", 1, 700, 1300)
  withdrawal = report_line("East", 2, 0, 0)
  recount = report_line("East", 3, 700, 1300)
  unraised = `"outstanding":0,"margin":0}`
  raised = `"outstanding":3000,"margin":0,"raised_for":{"precincts":["East"],"registered":3000}}`
  (reports, outcome, allowance) = each<(List<Text>, Str, Str)>(
    ([count], b_wins, unraised),
    ([count, withdrawal], no_call, raised),
    ([withdrawal, count], no_call, raised),
    ([count, withdrawal, recount], b_wins, unraised),
  )
  with_race(Race { lines: reports }, () => {
    expect calls() == outcome
    expect field("precincts_reporting") == "2"
    expect field("allowance") == `{"estimate":{"lower":0,"upper":0},` + allowance
  })
}

test "calls allow for the floor or the padded estimate, whichever is larger" with scenarios {
  (race, allowance, outcome) = each(
    (east_is_out(199), "199, margin 0", a_wins),
    (east_is_out(200), "200, margin 0", no_call),
    (two_empty_precincts(246), "199, margin 0", a_wins),
    (two_empty_precincts(247), "200, margin 0", no_call),
    (padded_to_110(110), "110, margin 0", a_wins),
    (padded_to_110(111), "111, margin 0", a_wins),
    (east_is_out(175, `"lead_percent": 2`), "175, margin 24", a_wins),
    (east_is_out(176, `"lead_percent": 2`), "176, margin 24", no_call),
    (east_is_out(90_000, `"turnout_percent": 0`), "1, margin 0", a_wins),
    (east_is_out(none), "1, margin 0", a_wins),
  )
  with_race(race, () => {
    expect allowed() == allowance
    expect calls() == outcome
  })
}

test "an expected total covers an unreported precinct, and the floor still applies" with scenarios {
  (race, outstanding) = each(
    (expecting(1800, 2100), "1,800 to 2,100 outstanding. Calls allow for 3,000"),
    (expecting(0, 0), "0 outstanding. Calls allow for 3,000"),
    (expecting(3000, 3100), "3,000 to 3,100 outstanding. Calls allow for 3,100"),
    (
      Race { ..countdown([]), mail: (1700, 1701) },
      "3,500 to 3,801 outstanding. Calls allow for 3,801",
    ),
  )
  with_race(race, () => {
    expect outstanding_line() == outstanding
    expect calls() == no_call
  })
}

test "calls allow for one precinct's remainder and another's voters together" with scenarios {
  (registered, allowance, is_raised, outcome) = each(
    (150, 300, true, no_call),
    (50, 200, true, no_call),
    (49, 199, true, a_wins),
    (1, 151, false, a_wins),
  )
  raised_for = ",\"raised_for\":\{\"precincts\":[\"North\"],\"registered\":{registered}}"
  with_race(remainder_and_empty_precinct(registered), () => {
    expect field("allowance")
      == `{"estimate":{"lower":0,"upper":151},`
        + "\"outstanding\":{allowance},\"margin\":0,"
        + `"remaining":[{"precinct":"East","lower":0,"upper":150,"over":false}]`
        + (if is_raised { raised_for } else { "" })
        + "}"
    expect calls() == outcome
  })
}

test "the floor takes each precinct once, and is rounded up once" with scenarios {
  (hill, allowance, outcome) = each((46, 199, a_wins), (47, 200, no_call))
  race = Race {
    precincts: [
      west(),
      east(),
      precinct("North", 251),
      precinct("Dale", 51),
      precinct("Hill", hill),
    ],
    margins: `"turnout_percent": 40`,
    mail: (0, 1),
    lines: [
      expected_line("East", 1, 1800, 1940),
      even_report(1900),
      expected_line("North", 1, 0, 120),
    ],
  }

  with_race(race, () => {
    expect outstanding_line() == "0 to 161 outstanding. Calls allow for {allowance}"
    expect json.parse(field("allowance")).at("raised_for").json()
      == `{"precincts":["North","Dale","Hill"],"registered":` + "{302 + hill}}"
    expect calls() == outcome
    expect_the_same_backward(race)
  })
}

// What is said of it

test "the text says why the allowance is raised" with scenarios {
  with_race(east_is_out(90_000), () => {
    expect run_command("setup feed").stdout.lines() == [
      "Mayor: not ready to call",
      "  1,000 ballots counted, from 1 of 2 precincts.",
      "  0 to 1 outstanding. Calls allow for 90,000, and a margin of 0 votes.",
      "  That's raised for 1 precinct with 90,000 registered and no ballots counted.",
      "  Candidate  Label      Votes  At most  Place",
      "  A          undecided    600   90,600  1 to 2",
      "  B          undecided    400   90,400  1 to 2",
      "  - A: Leads B by 200 for first place, and the outstanding ballots could decide it.",
      "  - B: Trails A by 200 for first place, and the outstanding ballots could decide it.",
    ]
  })
}

test "only the empty precincts are named, in the order of the setup" with scenarios {
  with_race(two_empty_precincts(246), () => {
    expect field("allowance")
      == `{"estimate":{"lower":0,"upper":1},"outstanding":199,"margin":0,`
        + `"raised_for":{"precincts":["East","Dale"],"registered":497}}`
    expect run_command("setup feed").stdout.lines()[3]
      == "  That's raised for 2 precincts with 497 registered and no ballots counted."
  })
}

test "nothing more is said unless the floor is strictly larger" with scenarios {
  (race, is_raised) = each(
    (padded_to_110(110), false),
    (padded_to_110(111), true),
    (east_is_out(90_000, `"turnout_percent": 0`), false),
    (east_is_out(none), false),
  )
  with_race(race, () => {
    expect field("allowance").contains("raised_for") == is_raised
    expect run_command("setup feed").stdout.contains("That's raised") == is_raised
  })
}
