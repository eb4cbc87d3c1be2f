// Writes assessments as text for people, or as JSON for a map.
import callrace { Allowance, Assessment, Finish, Label, Remainder, Standing, Status }
import json { Json }
import printf
import unicode

pub fn as_text(assessments: Map<Text, Assessment>) -> Text {
  assessments.map((name, assessment) => contest_text(name, assessment)).join("\n")
}

fn contest_text(name: Str, assessment: Assessment) -> Text {
  var text = line("{name}: {assessment.status.headline}")
  text += line(
    "  {assessment.ballots.with_noun("ballot")} counted, "
      + "from {assessment.precincts_reporting.with_commas()} "
      + "of {assessment.precincts.with_noun("precinct")}."
  )
  if assessment.allowance is some(allowance) { text += allowance_text(allowance) }
  for row in candidate_table(assessment).lines() { text += line("  {row}") }
  for hold in assessment.holds { text += line("  ! {hold}") }
  for standing in assessment.candidates {
    for obstacle in standing.obstacles { text += line("  - {standing.name}: {obstacle}") }
  }

  text
}

fn allowance_text(allowance: Allowance) -> Text {
  estimate = span(allowance.estimate.lower, allowance.estimate.upper)
  var text = line(
    "  {estimate} outstanding. Calls allow for {allowance.outstanding.with_commas()}, "
      + "and a margin of {allowance.margin.with_noun("vote")}."
  )
  if allowance.raised_for is some(empty) {
    text += line(
      "  That's raised for {empty.precincts.size.with_noun("precinct")} "
        + "with {empty.registered.with_commas()} registered and no ballots counted."
    )
  }

  if not allowance.remaining.is_empty() { text += remaining_text(allowance.remaining) }

  text
}

const most_named = 3

fn remaining_text(remaining: [Remainder]) -> Text {
  var parts = remaining.first_items(most_named).map(remainder_text)
  unnamed = remaining.size - most_named
  if unnamed > 0 { parts.push("and {unnamed.with_commas()} more") }
  line("  Still to count in {remaining.size.with_noun("precinct")}: {parts.join(", ")}.")
}

fn remainder_text(remainder: Remainder) -> Text {
  note = if remainder.over { ", over its expected total" } else { "" }
  "{remainder.precinct} ({span(remainder.lower, remainder.upper)}{note})"
}

fn candidate_table(assessment: Assessment) -> Text {
  var heading: List<Text> = ["Candidate", "Label", "Votes"]
  if assessment.allowance is not none { heading += ["At most", "Place"] }
  unicode.format_table([heading] + assessment.candidates.map(cells), [:left, :left, :right, :right])
}

fn cells(standing: Standing) -> List<Text> {
  var row: List<Text> = [standing.name, standing.label.name, standing.votes.with_commas()]
  if standing.finish is some(finish) {
    row += [finish.most_votes.with_commas(), span(finish.best_place, finish.worst_place)]
  }

  row
}

fn span(low: Int, high: Int) -> Text {
  if low == high { low.with_commas() } else { "{low.with_commas()} to {high.with_commas()}" }
}

// Names come from the feed, and a line break in one could forge a call.
fn line(text: Str) -> Text { printf.replace_control_chars(text) + "\n" }

// These are an Assessment and a Standing, with each hold and obstacle as a sentence.
data ContestJson is Json {
  status: Status,
  ballots: Int,
  precincts_reporting: Int,
  precincts: Int,
  allowance: Allowance?,
  holds: List<Text>,
  candidates: List<CandidateJson>,
}

data CandidateJson { name: Text, label: Label, votes: Int, finish: Finish?, obstacles: List<Text> }

pub fn as_json(assessments: Map<Text, Assessment>) -> Text {
  var contests = Map<Text, ContestJson>()
  for name, assessment in assessments { contests[name] = contest_json(assessment) }
  json.encode(contests) + "\n"
}

fn contest_json(assessment: Assessment) -> ContestJson {
  ContestJson {
    status: assessment.status,
    ballots: assessment.ballots,
    precincts_reporting: assessment.precincts_reporting,
    precincts: assessment.precincts,
    allowance: assessment.allowance,
    holds: assessment.holds.map(hold => "{hold}"),
    candidates: assessment.candidates.map(candidate_json),
  }
}

fn candidate_json(standing: Standing) -> CandidateJson {
  Standing { name, label, votes, finish, obstacles } = standing
  CandidateJson { name, label, votes, finish, obstacles: obstacles.map(obstacle => "{obstacle}") }
}
