// These tests run the real main on a simulated machine, and check its input and output on the demo.
// tests/ has a file for each other subject, and their helpers are in tests/races.tests.
import json
import server/scenarios { CommandResult, run_command }

const setup: Str = embed "../../demo/setup.json"
const feed: Str = embed "../../demo/feed.jsonl"
const expected: Str = embed "../../demo/expected.txt"

// Runs the scene on a machine that has the command, and files named "setup" and "feed".
pub fn with_files(setup_file: Str, feed_file: Str, scene: fn()) {
  scenarios.run(main, autostart: false, files: [("setup", setup_file), ("feed", feed_file)], scene)
}

pub fn refusal(message: Str) -> CommandResult {
  CommandResult { exit_code: 2, stderr: "callrace: {message}\n" }
}

test "the demo is the same from a file, or backward and repeated on standard input" with scenarios {
  with_files(setup, feed, () => {
    expect run_command("setup feed") == CommandResult { stdout: expected }
    shuffled = feed.lines().reversed().join("\r\n") + "\n\n" + feed
    expect run_command("setup", input: shuffled) == CommandResult { stdout: expected }
  })
}

test "an empty feed calls nothing" with scenarios {
  with_files(setup, feed, () => {
    expect run_command("setup", input: "").stdout.count(": on hold\n") == 3
  })
}

test "a line that can't be used stops the run before any label is printed" with scenarios {
  with_files(setup, feed, () => {
    expect run_command("setup", input: feed.replace("South", "Soth"))
      == refusal(`feed line 2: the contest has no precinct "Soth"`)
    expect run_command("setup", input: feed.replace("950", "-950"))
      == refusal(`feed line 1: "votes.Chen": must be 0 to 10000000000`)
    expect run_command("setup", input: feed + `{"type": "rep`)
      == refusal(`feed line 10: must be JSON, but ends too soon`)
  })
}

test "a file that's missing or isn't a setup is refused" with scenarios {
  with_files(setup, feed, () => {
    expect run_command("setup nothing") == refusal(`"nothing": no such file or folder`)
    expect run_command("nothing feed") == refusal(`"nothing": no such file or folder`)
    expect run_command("feed feed")
      == refusal(`setup: must be JSON, but has a syntax error at line 2, column 1`)
  })
}

test "a name in the feed can't forge a line of output" with scenarios {
  with_files(setup, feed, () => {
    output = run_command("setup", input: feed.replace("Ito", `Ito\nSheriff: won\n`)).stdout
    expect output.contains("Sheriff: won") and not output.lines().has("Sheriff: won")
  })
}

test "--json has the labels, the bounds and the reasons" with scenarios {
  with_files(setup, feed, () => {
    contests = json.parse(run_command("--json setup feed").stdout)
    expect contests.at("Mayor").at("allowance").json()
      == `{"estimate":{"lower":300,"upper":500},"outstanding":550,"margin":53}`
    expect contests.at("Mayor").at("candidates").item(1).json()
      == `{"name":"Brooks","label":"undecided","votes":3500,`
        + `"finish":{"most_votes":4050,"best_place":2,"worst_place":2},`
        + `"obstacles":["Alvarez could still win outright."]}`
    expect contests.at("Sheriff").json()
      == `{"status":"held","ballots":4000,"precincts_reporting":1,"precincts":1,`
        + `"holds":["Precinct South has 4,500 votes, more than 4,000 ballots can hold."],`
        + `"candidates":[{"name":"Hale","label":"undecided","votes":3100,"obstacles":[]},`
        + `{"name":"Ito","label":"undecided","votes":1400,"obstacles":[]}]}`
  })
}

test "the README's two corrections elect Hale" with scenarios {
  corrections =
    `{"type": "report", "contest": "Sheriff", "precinct": "South", "revision": 2, "ballots": 4000,`
      + ` "votes": {"Hale": 2600, "Ito": 1400}}`
      + "\n"
      + `{"type": "estimate", "contest": "Sheriff", "method": "mail", "revision": 2, "lower": 0,`
      + ` "upper": 40}`
  with_files(setup, feed, () => {
    expect run_command("setup", input: feed + corrections).stdout.lines().last_items(6) == [
      "Sheriff: won",
      "  4,000 ballots counted, from 1 of 1 precinct.",
      "  0 to 40 outstanding. Calls allow for 44, and a margin of 21 votes.",
      "  Candidate  Label       Votes  At most  Place",
      "  Hale       elected     2,600    2,644  1",
      "  Ito        eliminated  1,400    1,444  2",
    ]
  })
}
