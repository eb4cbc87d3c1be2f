// Setups and lines that can't be used, and what the command says of each.
import server/scenarios { run_command }
import ../main { refusal }
import ./races {
  Race, east_is_out, estimate_line, expected_line, finished_line, report_line, with_race,
}

test "a turnout that isn't a percentage is refused" with scenarios {
  with_race(east_is_out(5, `"turnout_percent": ` + each("100.01", "-1")), () => {
    expect run_command("setup feed")
      == refusal(`setup: "margins.turnout_percent": must be 0 to 100`)
  })
}

test "a method or a precinct has to be the contest's, by its exact name" with scenarios {
  (line, reason) = each(
    (estimate_line("fax", 1, 0, 0), `the contest has no voting method "fax"`),
    (report_line("east", 1, 700, 1300), `the contest has no precinct "east"`),
  )
  with_race(Race { lines: [line] }, () => {
    expect run_command("setup feed") == refusal("feed line 3: {reason}")
  })
}

test "final has to be true or false" with scenarios {
  (final, reason) = each((`"yes"`, "must be true or false"), ("null", "is null"))
  report = `{"type": "report", "contest": "Mayor", "precinct": "East", "revision": 1, "ballots": 0,`
    + " \"final\": {final}, \"votes\": \{\"A\": 0, \"B\": 0}}"
  with_race(Race { mail: (0, 1), lines: [report] }, () => {
    expect run_command("setup feed") == refusal(`feed line 3: "final": ` + reason)
  })
}

test "an expected total that can't be used is refused" with scenarios {
  (good, bad, reason) = each(
    ("East", "Est", `the contest has no precinct "Est"`),
    ("Mayor", "Judge", `there's no contest "Judge"`),
    ("1800", "-1", `"lower": must be 0 to 10000000000`),
    ("2100", "-1", `"upper": must be 0 to 10000000000`),
    (`, "upper": 2100`, "", `"upper": is needed`),
  )
  line = expected_line("East", 1, 1800, 2100).replace(good, bad)
  with_race(Race { mail: (0, 1), lines: [line] }, () => {
    expect run_command("setup feed") == refusal("feed line 3: {reason}")
  })
}

test "a finished line that can't be used is refused" with scenarios {
  (good, bad, reason) = each(
    ("East", "Est", `the contest has no precinct "Est"`),
    ("Mayor", "Judge", `there's no contest "Judge"`),
    (`"type": "finished", `, "", `"type": is needed`),
    (`"contest": "Mayor", `, "", `"contest": is needed`),
    (`"precinct": "East", `, "", `"precinct": is needed`),
    (`, "revision": 1`, "", `"revision": is needed`),
    ("1", "-1", `"revision": must be 0 to 10000000000`),
    ("1", "10000000001", `"revision": must be 0 to 10000000000`),
    ("1", `1, "final": false`, `"final": line 1: the name at column 77 isn't allowed here`),
  )
  line = finished_line("East", 1).replace(good, bad)
  with_race(Race { mail: (0, 1), lines: [line] }, () => {
    expect run_command("setup feed") == refusal("feed line 3: {reason}")
  })
}
