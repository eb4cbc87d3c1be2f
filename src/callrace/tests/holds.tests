// The gaps and contradictions that put a contest on hold.
import json
import server/scenarios { run_command }
import ./races {
  Race, calls, countdown, east, estimate_line, even_report, expect_the_same_backward, expected_line,
  expecting, field, finished_line, full_report, precinct, report_line, small_remainders,
  voteless_report, west, with_race,
}

// Reports

test "a final report differs from one that isn't" with scenarios {
  copies: List<Text> = [report_line("East", 1, 0, 0, final: true), report_line("East", 1, 0, 0)]
  with_race(Race { lines: copies }, () => {
    expect field("holds") == `["Precinct East has different reports with revision 1."]`
  })
}

test "only its own mark settles a revision's copies, and only as to final" with scenarios {
  others = each<List<Text>>(
    [],
    [finished_line("East", 2)],
    [finished_line("East", 1), report_line("East", 1, 951, 949)],
    [finished_line("East", 1), even_report(1901)],
  )
  race = countdown([even_report(1900), even_report(1900, final: true)] + others)
  with_race(race, () => {
    expect field("holds") == `["Precinct East has different reports with revision 1."]`
    expect (field("ballots"), field("precincts_reporting")) == ("1000", "1")
    expect_the_same_backward(race)
  })
}

test "a faulty report's holds are sorted by name, whichever copy comes first" with scenarios {
  report = full_report("East", 1, 10, [("Z", 1), ("B", 11), ("Y", 1), ("A", 1)])
  reordered = full_report("East", 1, 10, [("Y", 1), ("A", 1), ("Z", 1), ("B", 11)])
  race = countdown(each<List<Text>>([report], [report, reordered]))
  with_race(race, () => {
    expect run_command("setup feed").stdout.lines()[5..] == [
      "  ! Precinct East gives B 11 votes on 10 ballots.",
      "  ! Precinct East reports Y, who isn't a candidate.",
      "  ! Precinct East reports Z, who isn't a candidate.",
      "  ! Precinct East has 14 votes, more than 10 ballots can hold.",
    ]
    expect_the_same_backward(race)
  })
}

test "the floor doesn't lift the hold on an unreported precinct" with scenarios {
  with_race(Race { precincts: [west(), east(5)] }, () => {
    expect run_command("setup feed").stdout.lines() == [
      "Mayor: on hold",
      "  1,000 ballots counted, from 1 of 2 precincts.",
      "  Candidate  Label      Votes",
      "  A          undecided    600",
      "  B          undecided    400",
      "  ! Precinct East hasn't reported, but no ballots are said to be outstanding.",
    ]
    expect not run_command("--json setup feed").stdout.contains("allowance")
  })
}

// Expected totals, finished lines and ballots without votes

test "each hold that involves an expected total has its own words" with scenarios {
  (race, hold) = each(
    (
      Race { ..countdown([even_report(2101)]), precincts: [west(), east(none)] },
      "Precinct East has 2,101 ballots, above the 2,100 expected, and isn't final.",
    ),
    (
      countdown([
        report_line("East", 1, 700, 1300, final: true),
        report_line("East", 2, 700, 100, final: true),
      ]),
      "Precinct East is final with 800 ballots, but at least 1,800 were expected.",
    ),
    (
      countdown([expected_line("East", 1, 1800, 2101)]),
      "The expected total for East has different figures with revision 1.",
    ),
    (
      expecting(2100, 1800),
      "The expected total for East has a lower limit of 2,100, above its upper limit of 1,800.",
    ),
    (
      expecting(3001, 3100),
      "The expected total for East has a lower limit of 3,001, above its 3,000 registered voters.",
    ),
    (
      Race { ..countdown([]), mail: (1701, 1701) },
      "The count and the lower estimates come to 4,501 ballots, "
        + "but the contest has 4,500 registered voters.",
    ),
    (
      small_remainders((5, 20), []),
      "Precinct Pine hasn't reported, but no ballots are said to be outstanding.",
    ),
    (
      countdown([even_report(3001)]),
      "Precinct East has 3,001 ballots and 3,000 registered voters.",
    ),
  )
  with_race(race, () => {
    expect field("holds") == json.encode([hold])
    expect calls() == "held: A undecided, B undecided"
    expect_the_same_backward(race)
  })
}

// Either figure of the dispute would put the contest over its 4,500 registered voters.
test "the check against the registered voters waits while a figure is disputed" with scenarios {
  (mail, line, hold) = each(
    (
      1701,
      estimate_line("mail", 1, 1701, 1702),
      "The estimate for mail has different figures with revision 1.",
    ),
    (
      3501,
      expected_line("East", 1, 1800, 2101),
      "The expected total for East has different figures with revision 1.",
    ),
  )
  with_race(Race { ..countdown([line]), mail: (mail, mail) }, () => {
    expect field("holds") == json.encode([hold])
  })
}

test "a finished precinct is held if it's short of its total, or disputed" with scenarios {
  dispute = "Precinct East has different reports with revision 1."
  (reports, hold) = each<(List<Text>, Str)>(
    (
      [even_report(800)],
      "Precinct East is final with 800 ballots, but at least 1,800 were expected.",
    ),
    ([even_report(1900), report_line("East", 1, 951, 949)], dispute),
  )
  race = countdown(reports + [finished_line("East", 1)])
  with_race(race, () => {
    expect field("holds") == json.encode([hold])
    expect_the_same_backward(race)
  })
}

test "the holds still go by all of a report's ballots, with votes or without" with scenarios {
  (race, hold) = each(
    (
      countdown([voteless_report(3001)]),
      "Precinct East has 3,001 ballots and 3,000 registered voters.",
    ),
    (
      Race { ..countdown([voteless_report(2101)]), precincts: [west(), east(none)] },
      "Precinct East has 2,101 ballots, above the 2,100 expected, and isn't final.",
    ),
    (
      Race { mail: (1501, 1501), lines: [voteless_report(2000)] },
      "The count and the lower estimates come to 4,501 ballots, "
        + "but the contest has 4,500 registered voters.",
    ),
    (
      Race { precincts: [west(), east(), precinct("Pine")], lines: [voteless_report(2000)] },
      "Precinct Pine hasn't reported, but no ballots are said to be outstanding.",
    ),
  )
  with_race(race, () => {
    expect field("holds") == json.encode([hold])
    expect (field("ballots"), field("precincts_reporting")) == ("1000", "2")
  })
}
