// The night that README.md walks through.
import server/scenarios { run_command }
import ../main { with_files }
import ./races { field, outstanding_line }

const night_setup: Str = embed "../../../demo/night.json"
const night_feed: Str = embed "../../../demo/night.jsonl"
const readme: Str = embed "../../../README.md"

test "the README shows just what its night prints" with scenarios {
  (lines, command) = each(
    (4, "head -n 4 demo/night.jsonl | tmp/callrace demo/night.json"),
    (7, "tmp/callrace demo/night.json demo/night.jsonl"),
  )
  with_files(night_setup, night_feed.lines()[..lines].join("\n"), () => {
    printed = run_command("setup feed").stdout.lines().map(line => "    {line}\n").join("")
    expect readme.contains("    {command}\n\n{printed}\n")
  })
}

test "the README's night is called with no estimate retyped" with scenarios {
  (lines, headline, outstanding) = each(
    (3, "not ready to call", "2,720 to 3,250 outstanding. Calls allow for 4,500"),
    (4, "not ready to call", "1,520 to 2,050 outstanding. Calls allow for 2,400"),
    (5, "not ready to call", "620 to 950 outstanding. Calls allow for 950"),
    (6, "won", "20 to 250 outstanding. Calls allow for 250"),
    (7, "won", "20 to 50 outstanding. Calls allow for 50"),
  )
  so_far = night_feed.lines()[..lines].join("\n")
  with_files(night_setup, so_far, () => {
    expect run_command("setup feed").stdout.lines()[0] == "Mayor: {headline}"
    expect outstanding_line() == outstanding
    expect field("allowance").contains(`"raised_for":{"precincts":["West"],"registered":1500}`)
      == (lines == 4)
  })
}

test "the README's finished line can end its night" with scenarios {
  finished = `{"type": "finished", "contest": "Mayor", "precinct": "East", "revision": 2}`
  night = night_feed.lines()[..6].join("\n") + "\n" + finished
  with_files(night_setup, night, () => {
    expect field("ballots") == "2900"
    expect outstanding_line() == "20 to 50 outstanding. Calls allow for 50"
  })
}
