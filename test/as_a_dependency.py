#!/usr/bin/env python3
"""Adds the library to a newsroom's own program, and calls it from there."""
import pathlib
import subprocess
import tempfile

LIBRARY = pathlib.Path(__file__).resolve().parent.parent

CALLER = r"""
import newsroom/callrace { Contest, Desk, Estimate, Margins, Precinct, Report, Returns }

fn one_contest() {
  var mayor = Returns(Contest {
    seats: 1,
    rule: :plurality,
    candidates: ["Ann", "Bo"],
    methods: ["mail"],
    precincts: Map.of_pairs([("North", Precinct {})]),
  })

  votes = Map<Text, callrace.Count>.of_pairs([("Ann", 600), ("Bo", 400)])
  mayor.add_report("North", 1, Report { ballots: 1000, votes })
  mayor.add_estimate("mail", 1, Estimate { lower: 50, upper: 200 })
  for obstacle in callrace.assess(mayor, Margins {}).candidates[0].obstacles {
    if obstacle is :open_place(open) { Console.print("{open.lead}: {obstacle}") }
  }
}

fn an_election() {
  var desk = Desk(callrace.read_setup(
    `{"margins": {}, "contests": {"Clerk": {"seats": 1, "rule": {"type": "plurality"},`
      + `"candidates": ["Cy"], "methods": ["mail"], "precincts": {}}}}`
  ))
  for hold in desk.assess("Clerk").holds {
    if hold is :method(method, :missing) { Console.print("{method}: {hold}") }
  }

  desk.apply(callrace.read_update(
    `{"type": "estimate", "contest": "Clerk", "method": "mail", "revision": 1, "lower": 0,`
      + `"upper": 9}`
  ))
  Console.print(desk.assess("Clerk").status.name)
  _ = desk.assess("Judge") catch callrace.Unknown(unknown) { Console.print("{unknown}") }
}

fn an_empty_precinct() {
  var mayor = Returns(Contest {
    seats: 1,
    rule: :plurality,
    candidates: ["Ann", "Bo"],
    methods: ["mail"],
    precincts: Map.of_pairs([("East", Precinct { registered: 900 })]),
  })

  mayor.add_estimate("mail", 1, Estimate { lower: 0, upper: 1 })
  allowance = callrace.assess(mayor, Margins {}).allowance else return
  empty: callrace.EmptyPrecincts = allowance.raised_for else return
  Console.print("{allowance.outstanding}: {empty.precincts[0]} has {empty.registered}")
}

fn a_countdown() {
  var desk = Desk(callrace.read_setup(
    `{"margins": {}, "contests": {"Clerk": {"seats": 1, "rule": {"type": "plurality"},`
      + `"candidates": ["Cy"], "methods": ["mail"], "precincts": {"East": {}}}}}`
  ))
  desk.apply(:estimate(callrace.EstimateUpdate {
    contest: "Clerk", method: "mail", revision: 1, lower: 0, upper: 0,
  }))
  desk.apply(:expected(callrace.ExpectedUpdate {
    contest: "Clerk", precinct: "East", revision: 1, lower: 70, upper: 90,
  }))
  allowance = desk.assess("Clerk").allowance else return
  east: callrace.Remainder = allowance.remaining[0]
  Console.print("{east.precinct}: {east.lower} to {east.upper}, {east.over}")

  desk.apply(:report(callrace.ReportUpdate {
    contest: "Clerk", precinct: "East", revision: 1, ballots: 60,
    votes: Map.of_pairs([("Cy", 60)]), final: true,
  }))
  for hold in desk.assess("Clerk").holds {
    if hold is :precinct(_, :final_below_expected(_, lower)) { Console.print("{lower}: {hold}") }
  }
}

fn a_finished_precinct() {
  var mayor = Returns(Contest {
    seats: 1,
    rule: :plurality,
    candidates: ["Ann"],
    methods: ["mail"],
    precincts: Map.of_pairs([("East", Precinct { registered: 900 })]),
  })

  mayor.add_report("East", 1, Report { ballots: 0, votes: Map.of_pairs([("Ann", 0)]) })
  mayor.mark_finished("East", 1)
  if mayor.report("East") is :current(revision, report) {
    Console.print("{revision}: {report.final}")
  }

  var desk = Desk(callrace.Setup {
    margins: Margins {}, contests: Map.of_pairs([("Mayor", mayor.contest)]),
  })
  desk.apply(:finished(callrace.FinishedUpdate {
    contest: "Mayor", precinct: "Est", revision: 1,
  })) catch callrace.Unknown(unknown) { Console.print("{unknown}") }
}

fn a_turnout_without_votes() {
  var mayor = Returns(Contest {
    seats: 1,
    rule: :majority(callrace.Majority {}),
    candidates: ["Ann", "Bo"],
    methods: ["mail"],
    precincts: Map.of_pairs([("East", Precinct {})]),
  })

  mayor.add_estimate("mail", 1, Estimate { lower: 0, upper: 0 })
  mayor.add_report("East", 1, Report { ballots: 9, votes: Map.of_pairs([("Ann", 0), ("Bo", 0)]) })
  for obstacle in callrace.assess(mayor, Margins { lead_votes: 5 }).candidates[0].obstacles {
    if obstacle is :threshold_never_sure { Console.print("{mayor.ballots()}: {obstacle}") }
  }
}

fn main() {
  one_contest()
  an_election()
  an_empty_precinct()
  a_countdown()
  a_finished_precinct()
  a_turnout_without_votes()
}
"""

EXPECTED = """\
200: Leads Bo by 200 for first place, and it could end in a tie.
mail: The estimate for mail is missing.
won
there's no contest "Judge"
900: East has 900
East: 70 to 90, false
70: Precinct East is final with 60 ballots, but at least 70 were expected.
1: true
the contest has no precinct "Est"
0: May still meet the threshold, but even all of the outstanding ballots wouldn't make that sure.
"""

with tempfile.TemporaryDirectory() as project:
    def stet(*arguments):
        run = subprocess.run(["stet", *arguments], cwd=project, capture_output=True, text=True,
                             timeout=300)
        assert run.returncode == 0, run.stdout + run.stderr
        return run.stdout

    stet("new", ".", "tool", "empty")
    stet("add", LIBRARY, "newsroom/callrace")
    pathlib.Path(project, "src/main.stet").write_text(CALLER)
    printed = stet("run", "src/main.stet")
    assert printed == EXPECTED, printed
