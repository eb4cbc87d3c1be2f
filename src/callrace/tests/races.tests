// What the command's tests share: a race to run, its feed's lines, and ways to read the answer.
import json
import server/scenarios { run_command }
import ../main { with_files }

// The contest for Mayor, and its feed. By default, A leads B by 600 to 400 in West, and East hasn't
// reported. The rule, the precincts and the margins are in JSON.
pub data Race {
  seats: Int = 1,
  rule: Text = `{"type": "plurality"}`,
  candidates: List<Text> = ["A", "B"],
  precincts: List<Text> = [west(), east()],
  margins: Text = "",
  mail: (Int, Int) = (0, 0),  // the limits of its estimate
  west_report: Text = report_line("West", 1, 600, 400),
  lines: List<Text> = [],  // what follows those two in the feed
}

pub fn with_race(race: Race, scene: fn()) {
  race_setup = """
    \{"margins": \{{race.margins}}, "contests": \{"Mayor": \{
      "seats": {race.seats}, "rule": {race.rule}, "candidates": {json.encode(race.candidates)},
      "methods": ["mail"], "precincts": \{{race.precincts.join(", ")}}}}}
    """
  race_feed = feed_lines(race).join("\n")
  with_files(race_setup, race_feed, scene)
}

pub fn feed_lines(race: Race) -> List<Text> {
  [estimate_line("mail", 1, race.mail.0, race.mail.1), race.west_report] + race.lines
}

// The precincts of a setup

pub fn precinct(name: Str, registered: Int? = none) -> Text {
  fields = if registered is some(voters) { "\"registered\": {voters}" } else { "" }
  "\"{name}\": \{{fields}}"
}

pub fn west() -> Text { precinct("West", 1500) }

pub fn east(registered: Int? = 3000) -> Text { precinct("East", registered) }

// The lines of a feed

pub fn estimate_line(method: Str, revision: Int, lower: Int, upper: Int) -> Text {
  `{"type": "estimate", "contest": "Mayor", `
    + "\"method\": \"{method}\", \"revision\": {revision}, \"lower\": {lower}, \"upper\": {upper}}"
}

pub fn expected_line(precinct: Str, revision: Int, lower: Int, upper: Int) -> Text {
  `{"type": "expected", "contest": "Mayor", `
    + "\"precinct\": \"{precinct}\", \"revision\": {revision}, "
    + "\"lower\": {lower}, \"upper\": {upper}}"
}

pub fn finished_line(precinct: Str, revision: Int) -> Text {
  `{"type": "finished", "contest": "Mayor", `
    + "\"precinct\": \"{precinct}\", \"revision\": {revision}}"
}

// A report with any ballots and votes. It has no `final` field unless that's given.
pub fn full_report(
  precinct: Str,
  revision: Int,
  ballots: Int,
  votes: List<(Text, Int)>,
  final: Bool? = none,
) -> Text {
  final_field = if final is some(is_final) { ", \"final\": {is_final}" } else { "" }
  `{"type": "report", "contest": "Mayor", `
    + "\"precinct\": \"{precinct}\", \"revision\": {revision}, \"ballots\": {ballots}, "
    + "\"votes\": {json.encode(Map.of_pairs(votes))}{final_field}}"
}

// A report in which every ballot is for A or B.
pub fn report_line(precinct: Str, revision: Int, a: Int, b: Int, final: Bool? = none) -> Text {
  full_report(precinct, revision, a + b, [("A", a), ("B", b)], final)
}

// East's first report, which leaves A's lead as it was. An odd ballot is blank.
pub fn even_report(ballots: Int, final: Bool? = none) -> Text {
  full_report("East", 1, ballots, [("A", ballots / 2), ("B", ballots / 2)], final)
}

// East's first report, which has these ballots and no votes.
pub fn voteless_report(ballots: Int, final: Bool? = none) -> Text {
  full_report("East", 1, ballots, [("A", 0), ("B", 0)], final)
}

// Races that several subjects use

// East hasn't reported, and the one mail ballot that may be left keeps that from holding the race.
pub fn east_is_out(registered: Int?, margins: Str = "") -> Race {
  Race { precincts: [west(), east(registered)], margins, mail: (0, 1) }
}

// East has 3,000 registered voters, and is expected to end with 1,800 to 2,100 ballots.
pub fn countdown(lines: List<Text>) -> Race {
  Race { lines: [expected_line("East", 1, 1800, 2100)] + lines }
}

// East hasn't reported, and this is its only expected total.
pub fn expecting(lower: Int, upper: Int) -> Race {
  Race { lines: [expected_line("East", 1, lower, upper)] }
}

// East is final. Five more precincts haven't reported, and all but Pine have an expected total.
// `moor` is Moor's, and `pine` is any lines about Pine.
pub fn small_remainders(moor: (Int, Int), pine: List<Text>) -> Race {
  totals = [("Dale", 10, 40), ("Hill", 60, 60), ("Lake", 0, 40), ("Moor", moor.0, moor.1)]
  lines = totals.map(((name, lower, upper)) => expected_line(name, 1, lower, upper))
  unreported = ["Dale", "Hill", "Lake", "Moor", "Pine"].map(name => precinct(name))
  Race {
    ..countdown([even_report(2000, final: true)] + lines + pine),
    precincts: [west(), east()] + unreported,
  }
}

// The answer

// One field of the race's JSON, as it's printed.
pub fn field(name: Str) -> Text {
  json.parse(run_command("--json setup feed").stdout).at("Mayor").at(name).json()
}

// The status and each candidate's label.
pub fn calls() -> Text {
  standings = json.parse(field("candidates"))
  labels =
    standings.root().items().map(each => "{each.at("name").json()} {each.at("label").json()}")
  "{field("status")}: {labels.join(", ")}".replace(`"`, "")
}

pub const a_wins = "won: A elected, B eliminated"
pub const b_wins = "won: B elected, A eliminated"
pub const no_call = "undecided: A undecided, B undecided"

// The candidates' totals, from the most to the fewest.
pub fn votes() -> List<Text> {
  json.parse(field("candidates")).root().items().map(each => each.at("votes").json())
}

// The allowance's JSON for the ballots and the margin that calls allow for.
pub fn allowed() -> Text {
  contests = json.parse(run_command("--json setup feed").stdout)
  allowance = contests.at("Mayor").at("allowance")
  "{allowance.at("outstanding").json()}, margin {allowance.at("margin").json()}"
}

// The outstanding ballots, and those that calls allow for, as the text has them.
pub fn outstanding_line() -> Text {
  run_command("setup feed").stdout.lines()[2].trim().trim_suffix(", and a margin of 0 votes.")
}

pub fn expect_the_same_backward(race: Race) {
  backward = feed_lines(race).reversed().join("\n")
  expect run_command("setup", input: backward) == run_command("setup feed")
  expect run_command("--json setup", input: backward) == run_command("--json setup feed")
}
