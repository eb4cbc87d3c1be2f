// How a report comes to be final, by saying so or by a finished line, and how it's reopened.
import server/scenarios { run_command }
import ./races {
  Race, a_wins, allowed, b_wins, calls, countdown, even_report, expect_the_same_backward, field,
  finished_line, no_call, outstanding_line, report_line, votes, with_race,
}

// Reports that say that they're final

test "a final report of zeros isn't empty" with scenarios {
  (zeros, final_zeros) = (report_line("East", 1, 0, 0), report_line("East", 1, 0, 0, final: true))
  unraised = `"outstanding":0,"margin":0}`
  raised = `"outstanding":3000,"margin":0,"raised_for":{"precincts":["East"],"registered":3000}}`
  (reports, outcome, allowance) = each<(List<Text>, Str, Str)>(
    ([zeros], no_call, raised),
    ([zeros, report_line("East", 1, 0, 0, final: false)], no_call, raised),
    ([final_zeros], a_wins, unraised),
    ([final_zeros, report_line("East", 2, 0, 0)], no_call, raised),
  )
  with_race(Race { lines: reports }, () => {
    expect calls() == outcome
    expect field("allowance") == `{"estimate":{"lower":0,"upper":0},` + allowance
  })
}

test "a revision that's too high hides later ones, until a higher one is sent" with scenarios {
  mistyped = report_line("East", 11, 1000, 1000)
  final = report_line("East", 2, 700, 1300, final: true)
  (resent, allowance, outcome) = each<(List<Text>, Str, Str)>(
    ([], "100, margin 0", a_wins),
    ([report_line("East", 12, 700, 1300, final: true)], "0, margin 0", b_wins),
  )
  race = countdown([mistyped, final] + resent)
  with_race(race, () => {
    expect allowed() == allowance
    expect calls() == outcome
    expect_the_same_backward(race)
  })
}

// Finished lines

test "a finished line calls the race, as a final report would" with scenarios {
  (report, finished) = (even_report(1900), finished_line("East", 1))
  final = even_report(1900, final: true)
  race = countdown(
    each<List<Text>>(
      [report, finished],
      [report, finished, finished],
      [report, finished, report],
      [final],
      [final, finished],
    )
  )
  with_race(race, () => {
    expect run_command("setup feed").stdout.lines() == [
      "Mayor: won",
      "  2,900 ballots counted, from 2 of 2 precincts.",
      "  0 outstanding. Calls allow for 0, and a margin of 0 votes.",
      "  Candidate  Label       Votes  At most  Place",
      "  A          elected     1,550    1,550  1",
      "  B          eliminated  1,350    1,350  2",
    ]
    expect_the_same_backward(race)
  })
}

test "a finished line for another precinct or revision changes nothing" with scenarios {
  others = each<List<Text>>(
    [],
    [finished_line("West", 1)],
    [finished_line("East", 0)],
    [finished_line("East", 2)],
  )
  with_race(countdown([even_report(1900)] + others), () => {
    expect outstanding_line() == "0 to 200 outstanding. Calls allow for 200"
    expect calls() == no_call
  })
}

test "a correction reopens a finished precinct, until it's marked too" with scenarios {
  reopened = [even_report(1900), finished_line("East", 1), report_line("East", 2, 925, 925)]
  (later, outstanding, outcome) = each<(List<Text>, Str, Str)>(
    ([], "0 to 250 outstanding. Calls allow for 250", no_call),
    ([finished_line("East", 1)], "0 to 250 outstanding. Calls allow for 250", no_call),
    ([finished_line("East", 2)], "0 outstanding. Calls allow for 0", a_wins),
  )
  race = countdown(reopened + later)
  with_race(race, () => {
    expect outstanding_line() == outstanding
    expect calls() == outcome
    expect votes() == ["1525", "1325"]
    expect_the_same_backward(race)
  })
}

test "a finished line ends the remainder of a precinct that's over" with scenarios {
  (later, outstanding, outcome) = each<(List<Text>, Str, Str)>(
    ([], "20 to 949 outstanding. Calls allow for 1,044", no_call),
    ([finished_line("East", 1)], "20 to 50 outstanding. Calls allow for 55", a_wins),
  )
  lines = [even_report(2101)] + later
  with_race(Race { ..countdown(lines), margins: `"extra_percent": 10`, mail: (20, 50) }, () => {
    expect outstanding_line() == outstanding
    expect field("allowance").contains("remaining") == later.is_empty()
    expect calls() == outcome
  })
}

test "a finished report of zeros isn't empty, but a precinct with no report is" with scenarios {
  (zeros, finished) = (report_line("East", 1, 0, 0), finished_line("East", 1))
  (lines, upper, allowance, outcome) = each<(List<Text>, Int, Str, Str)>(
    ([zeros], 0, "3000, margin 0", no_call),
    ([zeros, finished], 0, "0, margin 0", a_wins),
    ([finished], 1, "3000, margin 0", no_call),
  )
  with_race(Race { mail: (0, upper), lines }, () => {
    expect allowed() == allowance
    expect field("allowance").contains("raised_for") == (outcome == no_call)
    expect calls() == outcome
  })
}

test "the county's confirmation of a finished report keeps the call, in any order" with scenarios {
  var lines: List<Text> = [even_report(1900), even_report(1900, final: true)]
  if each(true, false) { lines.reverse() }
  lines.insert(each(0..=2), finished_line("East", 1))
  with_race(countdown(lines), () => {
    expect run_command("setup feed").stdout.lines() == [
      "Mayor: won",
      "  2,900 ballots counted, from 2 of 2 precincts.",
      "  0 outstanding. Calls allow for 0, and a margin of 0 votes.",
      "  Candidate  Label       Votes  At most  Place",
      "  A          elected     1,550    1,550  1",
      "  B          eliminated  1,350    1,350  2",
    ]
  })
}
