// Writes assessments for people to read.
import printf
import unicode
import ./assessment { Allowance, Assessment, Standing }

pub fn as_text(assessments: Map<Text, Assessment>) -> Text {
  assessments.map((name, assessment) => contest_text(name, assessment)).join("\n")
}

fn contest_text(name: Str, assessment: Assessment) -> Text {
  var text = line("{name}: {assessment.status.headline}")
  text += line(
    "  {assessment.ballots.with_noun("ballot")} counted, from {assessment.precincts_reporting.with_commas()} of {assessment.precincts.with_noun("precinct")}."
  )
  if assessment.allowance is some(allowance) { text += allowance_text(allowance) }
  for row in candidate_table(assessment).lines() { text += line("  {row}") }
  for hold in assessment.holds { text += line("  ! {hold}") }
  for standing in assessment.candidates {
    for obstacle in standing.obstacles { text += line("  - {standing.name}: {obstacle}") }
  }

  text
}

fn allowance_text(allowance: Allowance) -> Text {
  estimate = span(allowance.estimate.lower, allowance.estimate.upper)
  line(
    "  {estimate} outstanding. Calls allow for {allowance.outstanding.with_commas()}, "
      + "and a margin of {allowance.margin.with_noun("vote")}."
  )
}

fn candidate_table(assessment: Assessment) -> Text {
  var heading: List<Text> = ["Candidate", "Label", "Votes"]
  if assessment.allowance is not none { heading += ["At most", "Place"] }
  unicode.format_table([heading] + assessment.candidates.map(cells), [:left, :left, :right, :right])
}

fn cells(standing: Standing) -> List<Text> {
  var row: List<Text> = [standing.name, standing.label.name, standing.votes.with_commas()]
  if standing.finish is some(finish) {
    row += [finish.most_votes.with_commas(), span(finish.best_place, finish.worst_place)]
  }

  row
}

fn span(low: Int, high: Int) -> Text {
  if low == high { low.with_commas() } else { "{low.with_commas()} to {high.with_commas()}" }
}

// Names come from the feed, and a line break in one could forge a call.
fn line(text: Str) -> Text { printf.replace_control_chars(text) + "\n" }
