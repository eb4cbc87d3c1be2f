import ./contest { Base, Contest, Count, Majority, Percent, Precinct, Primary, Rule }
import ./model
import ./nights {
  DrawnFigures, DrawnPrecinct, Modeled, Night, UpToSix, UpToTwo, at_least, modeled_floor, ward,
}
import ./obstacles { OpenPlace }
import ./returns { Estimate }
import ./samples { counted, mayor, report }
import ./sent { Report }

fn summary(returns: Returns) -> Text {
  assessment = assess(returns, Margins {})
  labels = assessment.candidates.map(standing => "{standing.name} {standing.label.name}")
  "{assessment.status.name}: {labels.join(", ")}"
}

test "candidates are ranked, labeled and bounded" {
  returns = counted(mayor(), report(10, 300, 200), 99)
  expect summary(returns) == "won: Bo elected, Cy eliminated, Ann eliminated"
  expect assess(returns, Margins {}).candidates[2].finish
    == Finish { most_votes: 109, best_place: 3, worst_place: 3 }
}

test "a correction can take a call back" {
  var returns = counted(mayor(), report(300, 200, 10), 99)
  returns.add_report("North", 2, report(290, 210, 10))
  expect summary(returns) == "undecided: Ann undecided, Bo undecided, Cy eliminated"
  expect assess(returns, Margins {}).candidates[1].obstacles
    == [:open_place(OpenPlace { place: 1, rival: "Ann", lead: -80, doubt: :reversal })]
}

test "a contradiction holds even a landslide" {
  var returns = counted(mayor(), report(900, 2, 1), 0)
  returns.add_report("South", 2, Report { ..report(1, 1, 1), ballots: 2 })
  expect summary(returns) == "held: Ann undecided, Bo undecided, Cy undecided"
  expect assess(returns, Margins {}).candidates.all(standing => standing.finish is none)
}

test "each margin can delay a call" {
  returns = counted(mayor(), report(550, 350, 0), 100)
  (enough, too_much) = each(
    (Margins { extra_ballots: 99 }, Margins { extra_ballots: 100 }),
    (Margins { extra_percent: 99 }, Margins { extra_percent: 99.01 }),
    (Margins { lead_votes: 99 }, Margins { lead_votes: 100 }),
    (Margins { lead_percent: 9.9 }, Margins { lead_percent: 9.91 }),
  )
  expect assess(returns, enough).status == :won
  expect assess(returns, too_much).status == :undecided
}

test "an empty precinct delays a call by default, and less at a lower turnout" {
  var returns = counted(mayor(), report(550, 350, 0), 100)
  returns.add_report("South", 2, report(0, 0, 0))
  expect assess(returns, Margins {}).allowance?.outstanding == 500
  expect assess(returns, Margins { turnout_percent: 39.8 }).status == :won
  expect assess(returns, Margins { turnout_percent: 39.81 }).status == :undecided
}

test "a report of blank ballots is empty until it's final" {
  (final, outstanding) = each((false, 500), (true, 100))
  var returns = counted(mayor(), report(550, 350, 0), 100)
  returns.add_report("South", 2, Report { ..report(0, 0, 0), ballots: 1, final })
  expect assess(returns, Margins {}).allowance?.outstanding == outstanding
}

test "a runoff can be certain before its field is" {
  majority = mayor(:majority(Majority {}))
  expect summary(counted(majority, report(40, 31, 29), 21))
    == "undecided: Ann undecided, Bo undecided, Cy undecided"
  expect summary(counted(majority, report(40, 31, 29), 2))
    == "runoff_certain: Ann advancing, Bo undecided, Cy undecided"
  expect summary(counted(majority, report(40, 31, 29), 1))
    == "field_set: Ann advancing, Bo advancing, Cy eliminated"
  expect assess(counted(mayor(:primary(Primary {})), report(40, 31, 29), 2), Margins {}).status
    == :undecided
}

// Either of the two could pass half, but not both.
test "with several seats, a runoff can be certain before the status says so" {
  contest = Contest { ..mayor(:majority(Majority {})), seats: 2, votes_per_ballot: 1 }
  ends = model.endings(model.Tally { votes: [50, 50, 0], ballots: 100 }, 1, 1)
  expect model.agreed_status(contest.rules(), ends, 0) == :runoff_certain
  expect assess(counted(contest, report(50, 50, 0), 1), Margins {}).status == :undecided
}

test "with more seats than candidates, everyone wins" {
  expect summary(counted(Contest { ..mayor(), seats: 4 }, report(0, 0, 0), 50))
    == "won: Ann elected, Bo elected, Cy elected"
}

// Compares the votes, the labels and the status with the model's. `start` has the candidates in the
// order of the setup. With one seat and one vote on a ballot, no call may be late.
fn expect_modeled_calls(
  assessment: Assessment,
  contest: Contest,
  start: model.Tally,
  outstanding: Int,
  margin: Int,
) {
  rules = contest.rules()
  ends = model.endings(start, outstanding, rules.votes_per_ballot)
  var is_any_late = false
  for at, name in contest.candidates {
    standing =
      assessment.candidates.first_where(each => each.name == name) else panic("everyone is listed")
    expected = model.agreed_label(rules, ends, at, margin)
    is_late = standing.label == :undecided and model.may_be_late(rules, outstanding, expected)
    expect standing.votes == start.votes[at]
    expect standing.finish?.most_votes == start.votes[at] + outstanding
    expect standing.label == expected or is_late
    is_any_late = is_any_late or is_late
  }

  // A late label keeps the status waiting too.
  status = model.agreed_status(rules, ends, margin)
  may_wait = status == :runoff_certain and rules.seats > 1 and outstanding > 0
  expect assessment.status == status
    or (may_wait and assessment.status == :undecided)
    or (is_any_late and status == :field_set and assessment.status is :runoff_certain | :undecided)
}

fn tally(modeled: [Modeled]) -> model.Tally {
  model.Tally {
    votes: List.filled_by(3, at => modeled.sum(precinct => precinct.votes[at])),
    ballots: modeled.sum(precinct => precinct.counted),
  }
}

test "a single seat is labeled as the model says, whenever the corrected report arrives" (
  first: DrawnFigures,
  north: DrawnFigures,
  south: DrawnFigures,
  is_first_late: Bool,
  mail: UpToTwo,
  in_person: UpToTwo,
  margin: UpToTwo,
) {
  contest = mayor(each(model.sample_rules))
  var returns = Returns(contest)
  if not is_first_late { returns.add_report("North", 1, first.report()) }
  returns.add_report("North", 2, north.report())
  if is_first_late { returns.add_report("North", 1, first.report()) }
  returns.add_report("South", 1, south.report())
  returns.add_estimate("mail", 1, Estimate { lower: 0, upper: mail })
  returns.add_estimate("in person", 1, Estimate { lower: 0, upper: in_person })

  var modeled = List<Modeled>()
  for (figures, registered) in [(north, 1000), (south, 500)] {
    precinct = figures.precinct(nonvoters: none).modeled(mail)
    empty_voters = if precinct.counted == 0 { registered } else { 0 }
    modeled.push(Modeled { ..precinct, empty_voters })
  }

  turnout_percent = each<Percent>(0, 0.2)
  upper = mail + in_person + modeled.sum(precinct => precinct.upper)
  outstanding = max(upper, modeled_floor(turnout_percent, modeled))
  assessment = assess(returns, Margins { lead_votes: margin, turnout_percent })
  expect_modeled_calls(assessment, contest, tally(modeled), outstanding, margin)
}

type OneToThree = Int where 1 <= it <= 3
type ThresholdIndex = Int where 0 <= it <= 5
type Tallies = List<UpToSix> where 1 <= it.size <= 5

const thresholds: List<Percent> = [50, 40, 33.34, 66.67, 0, 100]

type DrawnRule =
  | plurality
  | primary(advance_per_seat: OneToThree)
  | majority(threshold: ThresholdIndex, of: Base, inclusive: Bool, advance_per_seat: OneToThree)

fn DrawnRule.rule(self) -> Rule {
  match self {
    :plurality => :plurality
    :primary(advance_per_seat) => :primary(Primary { advance_per_seat })
    :majority(threshold, of, inclusive, advance_per_seat) =>
      :majority(Majority { percent: thresholds[threshold], of, inclusive, advance_per_seat })
  }
}

// The model works from the drawn figures alone, in the order of the setup.
fn expect_contest_as_modeled(
  contest: Contest,
  tallies: Tallies,
  blank: UpToTwo,
  upper: UpToTwo,
  margins: Margins,
) {
  rules = contest.rules()
  votes = tallies.map(tally => Int(tally))
  ballots = max(votes.max() else 0, votes.sum().ceil_div(rules.votes_per_ballot)) + blank
  var returns = Returns(contest)
  returns.add_report("North", 1, Report {
    ballots,
    votes: Map.of_pairs(
      List.filled_by(votes.size, at => (contest.candidates[at], Count(votes[at])))
    ),
  })

  returns.add_estimate("mail", 1, Estimate { lower: upper / 2, upper })
  assessment = assess(returns, margins)

  turnout_only = if votes.sum() == 0 { ballots } else { 0 }
  start = model.Tally { votes, ballots: ballots - turnout_only }
  most = upper + turnout_only
  outstanding = most + margins.extra_ballots + at_least(margins.extra_percent, most)
  margin = max(margins.lead_votes, at_least(margins.lead_percent, start.ballots + outstanding))
  expect_modeled_calls(assessment, contest, start, outstanding, margin)
}

test "any contest, with any margins, gets the model's labels and status" (
  rule: DrawnRule,
  votes_per_ballot: OneToThree?,
  tallies: Tallies,
  blank: UpToTwo,
  upper: UpToTwo,
) {
  set_time_limit(120s)
  contest = Contest {
    seats: each(1, 2, 3),
    votes_per_ballot,
    rule: rule.rule(),
    candidates: ["Ann", "Bo", "Cy", "Di", "Ed"][..tallies.size].map(name => "{name}"),
    methods: ["mail"],
    precincts: Map.of_pairs([("North", Precinct {})]),
  }

  for margins in [
    Margins {},
    Margins { extra_ballots: 1 },
    Margins { extra_percent: 50 },
    Margins { lead_votes: 1 },
    Margins { lead_percent: 12.5 },
    Margins { extra_ballots: 1, extra_percent: 0.01, lead_votes: 1, lead_percent: 10 },
  ] {
    expect_contest_as_modeled(contest, tallies, blank, upper, margins)
  }
}

// The night's precincts have to be `orderly`.
fn expect_night_as_modeled(night: Night, margins: Margins, seed: u64) {
  returns = night.returns(seed)
  assessment = assess(returns, margins)
  expect assess(night.returns(~seed), margins) == assessment

  modeled = night.precincts.map(precinct => precinct.modeled(night.mail.upper))
  start = tally(modeled)
  expect assessment.ballots == start.ballots

  estimate = Outstanding {
    lower: night.mail.lower + modeled.sum(precinct => precinct.lower),
    upper: night.mail.upper + modeled.sum(precinct => precinct.upper),
  }

  registered = night.precincts.filter_map(precinct => precinct.registered())
  is_too_many =
    registered.size == night.precincts.size and start.ballots + estimate.lower > registered.sum()
  if is_too_many or modeled.any(precinct => precinct.is_held) {
    expect assessment.status == :held and assessment.allowance is none
    return
  }

  padded = estimate.upper + margins.extra_ballots + at_least(margins.extra_percent, estimate.upper)
  floor = modeled_floor(margins.turnout_percent, modeled)
  outstanding = max(padded, floor)
  margin = max(margins.lead_votes, at_least(margins.lead_percent, start.ballots + outstanding))
  remaining = modeled_remaining(modeled)
  raised_for = if floor > padded { modeled_empty(modeled) } else { none }
  expect assessment.allowance == Allowance { estimate, outstanding, margin, remaining, raised_for }
  expect_modeled_calls(assessment, returns.contest, start, outstanding, margin)
}

fn modeled_remaining(modeled: [Modeled]) -> List<Remainder> {
  var remaining = List<Remainder>()
  for size in reverse 1..=modeled.sum(precinct => precinct.upper) {
    for at, Modeled { lower, upper, over, .. } in modeled {
      if upper == size {
        remaining.push(Remainder { precinct: ward(at), lower, upper, over })
      }
    }
  }

  remaining
}

fn modeled_empty(modeled: [Modeled]) -> EmptyPrecincts {
  var precincts = List<Text>()
  for at, precinct in modeled {
    if precinct.empty_voters > 0 { precincts.push(ward(at)) }
  }

  EmptyPrecincts { precincts, registered: modeled.sum(precinct => precinct.empty_voters) }
}

type UpToOne = Int where 0 <= it <= 1
type Wards = List<DrawnPrecinct> where it.size <= 3
type SomeWards = List<DrawnPrecinct> where 1 <= it.size <= 3

// In the next two tests, one larger precinct sets the leads, which the small ones may overturn.
test "calls allow for the voters of any precincts that have nothing counted" (
  rule: DrawnRule,
  larger: DrawnFigures,
  wards: Wards,
  upper: UpToTwo,
  extra_ballots: UpToOne,
  seed: u64,
) {
  set_time_limit(120s)
  turnout_percent = each<Percent>(100, 50, 33.34, 0.01, 0)
  without_totals = wards.map(drawn => DrawnPrecinct { ..drawn.small(1).orderly(), totals: [] })
  precincts = [larger.precinct(nonvoters: none)] + without_totals
  night = Night { rule: rule.rule(), precincts, mail: Estimate { lower: 0, upper } }
  expect_night_as_modeled(night, Margins { extra_ballots, lead_percent: 5, turnout_percent }, seed)
}

test "any night of expected totals and corrections gets the model's answer, in any order" (
  rule: DrawnRule,
  larger: DrawnFigures,
  wards: SomeWards,
  seed: u64,
) {
  set_time_limit(120s)
  (lower, upper) = each((0, 0), (0, 1), (1, 1))
  margins = each(Margins {}, Margins { extra_percent: 10, lead_percent: 5, turnout_percent: 50 })
  precincts = [larger.precinct(nonvoters: 0)] + wards.map(drawn => drawn.small(2).orderly())
  night = Night { rule: rule.rule(), precincts, mail: Estimate { lower, upper } }
  expect_night_as_modeled(night, margins, seed)
}

test "any finished lines give the answer of reports that were sent as final, in any order" (
  rule: DrawnRule,
  wards: [DrawnPrecinct; 2],
  seed: u64,
) {
  precincts = wards.map(drawn => drawn.small(1))
  marked = Night { rule: rule.rule(), precincts, mail: Estimate { lower: 0, upper: each(0, 1) } }
  retyped = Night { ..marked, precincts: precincts.map(precinct => precinct.retyped()) }
  answer = assess(retyped.returns(seed), Margins {})
  expect assess(marked.returns(seed), Margins {}) == answer
  expect assess(marked.returns(~seed, times: 2), Margins {}) == answer
}
