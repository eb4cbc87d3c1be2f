// Small feeds for two contests, which are compared with the model.
import json
import server/scenarios { run_command }
import ../../contest { Majority, Rules }
import ../../model
import ../main { with_files }

const two_contests = """
  \{"margins": \{}, "contests": \{
    "Mayor": \{"seats": 1, "rule": \{"type": "majority"}, "candidates": ["Ann", "Bo", "Cy"],
      "methods": ["mail"], "precincts": \{"North": \{}, "South": \{}}},
    "Council": \{"seats": 2, "rule": \{"type": "plurality"}, "candidates": ["Ann", "Bo", "Cy"],
      "methods": ["mail"], "precincts": \{"North": \{}, "South": \{}}}}}
  """

table Office | title: Str | rules: Rules {
  mayor      | "Mayor"    | Rules { seats: 1, votes_per_ballot: 1, rule: :majority(Majority {}) }
  council    | "Council"  | Rules { seats: 2, votes_per_ballot: 2, rule: :plurality }
}

type Few = Int where 0 <= it <= 5
type Revision = Int where 0 <= it <= 2
type Source = north | south | mail

// For a precinct the figures are the candidates' votes. For mail the first is the upper estimate.
data FeedLine { office: Office, source: Source, revision: Revision, figures: [Few; 3] }

type FeedLines = List<FeedLine> where it.size <= 10

fn FeedLine.json(self) -> Text {
  [first, second, third] = @figures
  details = if @source == :mail {
    `"type": "estimate", "method": "mail", "lower": 0, "upper": ` + "{first}"
  } else {
    precinct = if @source == :north { "North" } else { "South" }
    "\"type\": \"report\", \"precinct\": \"{precinct}\", \"ballots\": {first + second + third}, "
      + "\"votes\": \{\"Ann\": {first}, \"Bo\": {second}, \"Cy\": {third}}"
  }

  "\{\"contest\": \"{@office.title}\", \"revision\": {@revision}, {details}}\n"
}

fn printed(arguments: Str, lines: [FeedLine]) -> Text {
  run_command(arguments, input: lines.map(line => line.json()).join("")).stdout
}

// The different figures that one source's highest revision has: none, one, or more if it's
// disputed.
fn newest(lines: [FeedLine], office: Office, source: Source) -> List<List<Int>> {
  own = lines.filter(line => line.office == office and line.source == source)
  var versions = List<List<Int>>()
  for line in own {
    if own.any(other => other.revision > line.revision) { continue }
    used = if source == :mail { line.figures[..1] } else { line.figures[..] }
    versions.push_unique(used.map(figure => Int(figure)))
  }

  versions
}

fn expect_as_modeled(lines: [FeedLine], office: Office, contest: json.Node) {
  reports = [newest(lines, office, :north), newest(lines, office, :south)]
  current = reports.filter(versions => versions.size == 1).map(versions => versions[0])
  votes = List.filled_by(3, at => current.sum(figures => figures[at]))
  expect contest.at("ballots").json() == "{votes.sum()}"
  expect contest.at("precincts_reporting").json() == "{current.size}"

  var status = "held", labels = List.filled(3, "undecided")
  if newest(lines, office, :mail) is [[upper]]
      and reports.all(versions => versions.size == 1 or (versions.is_empty() and upper > 0)) {
    start = model.Tally { votes, ballots: votes.sum() }
    ends = model.endings(start, upper, office.rules.votes_per_ballot)
    status = model.agreed_status(office.rules, ends, 0).name
    labels = List.filled_by(3, at => model.agreed_label(office.rules, ends, at, 0).name)
  }

  expect contest.at("status").json() == json.encode(status)
  for rank, at in [0, 1, 2].sorted_by(at => -votes[at]) {
    standing = contest.at("candidates").item(rank)
    expect standing.at("name").json() == json.encode(["Ann", "Bo", "Cy"][at])
    expect standing.at("votes").json() == "{votes[at]}"
    expect standing.at("label").json() == json.encode(labels[at])
  }
}

test "any feed is printed as the model says, in either order and with repeats" (
  drawn: FeedLines,
  upper: Few,
) with scenarios {
  set_time_limit(120s)

  // Without an estimate for each, most of the contests would just be held.
  estimates = Office.all.map(office => FeedLine {
    office,
    source: :mail,
    revision: 0,
    figures: [upper, 0, 0],
  })

  lines = estimates + drawn
  with_files(two_contests, "", () => {
    output = printed("--json setup", lines)
    expect printed("--json setup", lines.reversed() + lines) == output

    contests = json.parse(output)
    for office in Office.all { expect_as_modeled(lines, office, contests.at(office.title)) }
  })
}

test "each status has its own words, in text and in JSON" with scenarios {
  (ann, bo, cy, upper, status, headline) = each(
    (5, 1, 1, 1, "won", "won"),
    (5, 5, 2, 1, "field_set", "the field for the next round is set"),
    (4, 4, 4, 1, "runoff_certain", "going to a runoff, with its field still open"),
    (5, 4, 1, 1, "undecided", "not ready to call"),
    (5, 1, 1, 0, "held", "on hold"),
  )
  lines = [
    FeedLine { office: :mayor, source: :north, revision: 1, figures: [ann, bo, cy] },
    FeedLine { office: :mayor, source: :mail, revision: 1, figures: [upper, 0, 0] },
  ]
  with_files(two_contests, "", () => {
    expect printed("setup", lines).lines()[0] == "Mayor: {headline}"
    expect json.parse(printed("--json setup", lines)).at("Mayor").at("status").json()
      == json.encode(status)
  })
}

test "a precinct that's still out isn't shown as reporting" with scenarios {
  lines = [FeedLine { office: :mayor, source: :north, revision: 1, figures: [3, 2, 1] }]
  with_files(two_contests, "", () => {
    expect printed("setup", lines).lines()[1] == "  6 ballots counted, from 1 of 2 precincts."
    expect printed("--json setup", lines).contains(`"precincts_reporting":1,"precincts":2,`)
  })
}
