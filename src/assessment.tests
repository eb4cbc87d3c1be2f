import random
import ./contest { Base, Contest, Count, Majority, Percent, Precinct, Primary, Rule }
import ./model
import ./obstacles { OpenPlace }
import ./returns { Estimate }
import ./samples { counted, mayor, report }
import ./sent { Report }

fn summary(returns: Returns) -> Text {
  assessment = assess(returns, Margins {})
  labels = assessment.candidates.map(standing => "{standing.name} {standing.label.name}")
  "{assessment.status.name}: {labels.join(", ")}"
}

test "candidates are ranked, labeled and bounded" {
  returns = counted(mayor(), report(10, 300, 200), 99)
  expect summary(returns) == "won: Bo elected, Cy eliminated, Ann eliminated"
  expect assess(returns, Margins {}).candidates[2].finish
    == Finish { most_votes: 109, best_place: 3, worst_place: 3 }
}

test "a correction can take a call back" {
  var returns = counted(mayor(), report(300, 200, 10), 99)
  returns.add_report("North", 2, report(290, 210, 10))
  expect summary(returns) == "undecided: Ann undecided, Bo undecided, Cy eliminated"
  expect assess(returns, Margins {}).candidates[1].obstacles
    == [:open_place(OpenPlace { place: 1, rival: "Ann", lead: -80, doubt: :reversal })]
}

test "a contradiction holds even a landslide" {
  var returns = counted(mayor(), report(900, 2, 1), 0)
  returns.add_report("South", 2, Report { ..report(1, 1, 1), ballots: 2 })
  expect summary(returns) == "held: Ann undecided, Bo undecided, Cy undecided"
  expect assess(returns, Margins {}).candidates.all(standing => standing.finish is none)
}

test "each margin can delay a call" {
  returns = counted(mayor(), report(550, 350, 0), 100)
  (enough, too_much) = each(
    (Margins { extra_ballots: 99 }, Margins { extra_ballots: 100 }),
    (Margins { extra_percent: 99 }, Margins { extra_percent: 99.01 }),
    (Margins { lead_votes: 99 }, Margins { lead_votes: 100 }),
    (Margins { lead_percent: 9.9 }, Margins { lead_percent: 9.91 }),
  )
  expect assess(returns, enough).status == :won
  expect assess(returns, too_much).status == :undecided
}

test "an empty precinct delays a call by default, and less at a lower turnout" {
  var returns = counted(mayor(), report(550, 350, 0), 100)
  returns.add_report("South", 2, report(0, 0, 0))
  expect assess(returns, Margins {}).allowance?.outstanding == 500
  expect assess(returns, Margins { turnout_percent: 39.8 }).status == :won
  expect assess(returns, Margins { turnout_percent: 39.81 }).status == :undecided
}

test "a report of blank ballots is empty until it's final" {
  (final, outstanding) = each((false, 500), (true, 100))
  var returns = counted(mayor(), report(550, 350, 0), 100)
  returns.add_report("South", 2, Report { ..report(0, 0, 0), ballots: 1, final })
  expect assess(returns, Margins {}).allowance?.outstanding == outstanding
}

test "a runoff can be certain before its field is" {
  majority = mayor(:majority(Majority {}))
  expect summary(counted(majority, report(40, 31, 29), 21))
    == "undecided: Ann undecided, Bo undecided, Cy undecided"
  expect summary(counted(majority, report(40, 31, 29), 2))
    == "runoff_certain: Ann advancing, Bo undecided, Cy undecided"
  expect summary(counted(majority, report(40, 31, 29), 1))
    == "field_set: Ann advancing, Bo advancing, Cy eliminated"
  expect assess(counted(mayor(:primary(Primary {})), report(40, 31, 29), 2), Margins {}).status
    == :undecided
}

// Either of the two could pass half, but not both.
test "with several seats, a runoff can be certain before the status says so" {
  contest = Contest { ..mayor(:majority(Majority {})), seats: 2, votes_per_ballot: 1 }
  ends = model.endings(model.Tally { votes: [50, 50, 0], ballots: 100 }, 1, 1)
  expect model.agreed_status(contest.rules(), ends, 0) == :runoff_certain
  expect assess(counted(contest, report(50, 50, 0), 1), Margins {}).status == :undecided
}

test "with more seats than candidates, everyone wins" {
  expect summary(counted(Contest { ..mayor(), seats: 4 }, report(0, 0, 0), 50))
    == "won: Ann elected, Bo elected, Cy elected"
}

// Compares the votes, the labels and the status with the model's. `start` has the candidates in the
// order of the setup. With one seat and one vote on a ballot, no call may be late.
fn expect_modeled_calls(
  assessment: Assessment,
  contest: Contest,
  start: model.Tally,
  outstanding: Int,
  margin: Int,
) {
  rules = contest.rules()
  ends = model.endings(start, outstanding, rules.votes_per_ballot)
  var is_any_late = false
  for at, name in contest.candidates {
    standing =
      assessment.candidates.first_where(each => each.name == name) else panic("everyone is listed")
    expected = model.agreed_label(rules, ends, at, margin)
    is_late = standing.label == :undecided and model.may_be_late(rules, outstanding, expected)
    expect standing.votes == start.votes[at]
    expect standing.finish?.most_votes == start.votes[at] + outstanding
    expect standing.label == expected or is_late
    is_any_late = is_any_late or is_late
  }

  // A late label keeps the status waiting too.
  status = model.agreed_status(rules, ends, margin)
  may_wait = status == :runoff_certain and rules.seats > 1 and outstanding > 0
  expect assessment.status == status
    or (may_wait and assessment.status == :undecided)
    or (is_any_late and status == :field_set and assessment.status is :runoff_certain | :undecided)
}

type Few = Int where 0 <= it <= 6
type Pair = Int where 0 <= it <= 2

data Figures { ann: Few, bo: Few, cy: Few, blank: Pair }

fn Figures.report(self) -> Report {
  Report { ..report(@ann, @bo, @cy), ballots: @ann + @bo + @cy + @blank }
}

fn Figures.turnout_only(self) -> Int {
  if @ann + @bo + @cy == 0 { @blank } else { 0 }
}

fn Figures.counted(self) -> Int { @report().ballots - @turnout_only() }

test "a single seat is labeled as the model says, whenever the corrected report arrives" (
  first: Figures,
  north: Figures,
  south: Figures,
  is_first_late: Bool,
  mail: Pair,
  in_person: Pair,
  margin: Pair,
) {
  contest = mayor(each(model.sample_rules))
  var returns = Returns(contest)
  if not is_first_late { returns.add_report("North", 1, first.report()) }
  returns.add_report("North", 2, north.report())
  if is_first_late { returns.add_report("North", 1, first.report()) }
  returns.add_report("South", 1, south.report())
  returns.add_estimate("mail", 1, Estimate { lower: 0, upper: mail })
  returns.add_estimate("in person", 1, Estimate { lower: 0, upper: in_person })

  votes: List<Int> = [north.ann + south.ann, north.bo + south.bo, north.cy + south.cy]
  start = model.Tally { votes, ballots: north.counted() + south.counted() }
  turnout_percent = each<Percent>(0, 0.2)
  floor = modeled_floor(turnout_percent, [
    (north.turnout_only(), if north.counted() == 0 { 1000 } else { 0 }),
    (south.turnout_only(), if south.counted() == 0 { 500 } else { 0 }),
  ])
  upper = mail + in_person + north.turnout_only() + south.turnout_only()
  assessment = assess(returns, Margins { lead_votes: margin, turnout_percent })
  expect_modeled_calls(assessment, contest, start, max(upper, floor), margin)
}

type OneToThree = Int where 1 <= it <= 3
type Step = Int where 0 <= it <= 5
type Tallies = List<Few> where 1 <= it.size <= 5

const thresholds: List<Percent> = [50, 40, 33.34, 66.67, 0, 100]

type DrawnRule =
  | plurality
  | primary(advance_per_seat: OneToThree)
  | majority(threshold: Step, of: Base, inclusive: Bool, advance_per_seat: OneToThree)

fn DrawnRule.rule(self) -> Rule {
  match self {
    :plurality => :plurality
    :primary(advance_per_seat) => :primary(Primary { advance_per_seat })
    :majority(threshold, of, inclusive, advance_per_seat) =>
      :majority(Majority { percent: thresholds[threshold], of, inclusive, advance_per_seat })
  }
}

// The fewest ballots or votes that make up `percent` of `whole`.
fn at_least(percent: Percent, whole: Int) -> Int {
  var part = 0
  while part * 10_000 < whole * percent.units { part += 1 }
  part
}

// Each precinct is its upper remainder, and its registered voters if it's empty.
fn modeled_floor(turnout: Percent, precincts: [(Int, Int)]) -> Int {
  var ballots = 0, voters = 0
  for (upper, empty_voters) in precincts {
    if at_least(turnout, empty_voters) > upper { voters += empty_voters } else { ballots += upper }
  }

  ballots + at_least(turnout, voters)
}

// The model works from the drawn figures alone, in the order of the setup.
fn expect_as_modeled(
  contest: Contest,
  tallies: Tallies,
  blank: Pair,
  upper: Pair,
  margins: Margins,
) {
  rules = contest.rules()
  votes = tallies.map(tally => Int(tally))
  ballots = max(votes.max() else 0, votes.sum().ceil_div(rules.votes_per_ballot)) + blank
  var returns = Returns(contest)
  returns.add_report("North", 1, Report {
    ballots,
    votes: Map.of_pairs(
      List.filled_by(votes.size, at => (contest.candidates[at], Count(votes[at])))
    ),
  })

  returns.add_estimate("mail", 1, Estimate { lower: upper / 2, upper })
  assessment = assess(returns, margins)

  turnout_only = if votes.sum() == 0 { ballots } else { 0 }
  start = model.Tally { votes, ballots: ballots - turnout_only }
  most = upper + turnout_only
  outstanding = most + margins.extra_ballots + at_least(margins.extra_percent, most)
  margin = max(margins.lead_votes, at_least(margins.lead_percent, start.ballots + outstanding))
  expect_modeled_calls(assessment, contest, start, outstanding, margin)
}

test "any contest, with any margins, gets the model's labels and status" (
  rule: DrawnRule,
  votes_per_ballot: OneToThree?,
  tallies: Tallies,
  blank: Pair,
  upper: Pair,
) {
  set_time_limit(120s)
  contest = Contest {
    seats: each(1, 2, 3),
    votes_per_ballot,
    rule: rule.rule(),
    candidates: ["Ann", "Bo", "Cy", "Di", "Ed"][..tallies.size].map(name => "{name}"),
    methods: ["mail"],
    precincts: Map.of_pairs([("North", Precinct {})]),
  }

  for margins in [
    Margins {},
    Margins { extra_ballots: 1 },
    Margins { extra_percent: 50 },
    Margins { lead_votes: 1 },
    Margins { lead_percent: 12.5 },
    Margins { extra_ballots: 1, extra_percent: 0.01, lead_votes: 1, lead_percent: 10 },
  ] {
    expect_as_modeled(contest, tallies, blank, upper, margins)
  }
}

type Bit = Int where 0 <= it <= 1

// A small precinct. Each of its reports gives Ann and Bo one vote or none, and corrects the last.
data Ward { is_registration_known: Bool, nonvoters: Pair, reports: Revisions }

type Revisions = List<(Bit, Bit)> where it.size <= 2
type Wards = List<Ward> where it.size <= 3

fn Ward.registered(self) -> Count? {
  if not @is_registration_known { return none }
  @nonvoters + (@reports.map(((ann, bo)) => ann + bo).max() else 0)
}

fn Ward.votes(self) -> (Bit, Bit) { @reports.last() else (0, 0) }

// Sends the wards' reports in order, or else with the last ward's correction first.
fn with_wards(rule: Rule, north: Figures, wards: Wards, upper: Pair, is_backward: Bool) -> Returns {
  var precincts = Map<Text, Precinct>.of_pairs([("North", Precinct {})])
  var reports: List<(Text, Count, Report)> = [("North", 1, north.report())]
  for at, ward in wards {
    precincts["Ward {at}"] = Precinct { registered: ward.registered() }
    for revision, (ann, bo) in ward.reports {
      reports.push(("Ward {at}", revision, report(ann, bo, 0)))
    }
  }

  if is_backward { reports.reverse() }
  var returns = Returns(Contest { ..mayor(rule), methods: ["mail"], precincts })
  for (name, revision, figures) in reports { returns.add_report(name, revision, figures) }
  returns.add_estimate("mail", 1, Estimate { lower: 0, upper })
  returns
}

test "calls allow for the voters of any precincts that have nothing counted" (
  rule: DrawnRule,
  north: Figures,
  wards: Wards,
  upper: Pair,
  extra_ballots: Bit,
  is_backward: Bool,
) {
  set_time_limit(120s)
  turnout_percent = each<Percent>(100, 50, 33.34, 0.01, 0)
  margins = Margins { extra_ballots, lead_percent: 5, turnout_percent }
  returns = with_wards(rule.rule(), north, wards, upper, is_backward)
  assessment = assess(returns, margins)
  if upper == 0 and wards.any(ward => ward.reports.is_empty()) {
    expect assessment.status == :held and assessment.allowance is none
    return
  }

  (ann, bo) = (wards.sum(ward => Int(ward.votes().0)), wards.sum(ward => Int(ward.votes().1)))
  votes: List<Int> = [north.ann + ann, north.bo + bo, north.cy]
  ballots = north.counted() + ann + bo
  var names = List<Text>(), voters = 0
  for at, ward in wards {
    if ward.votes() == (0, 0) and ward.registered() is some(registered) and registered > 0 {
      names.push("Ward {at}")
      voters += registered
    }
  }

  waiting = north.turnout_only()
  estimate = Outstanding { lower: waiting, upper: upper + waiting }
  outstanding = max(estimate.upper + extra_ballots, waiting + at_least(turnout_percent, voters))
  margin = at_least(margins.lead_percent, ballots + outstanding)
  empty = EmptyPrecincts { precincts: names, registered: voters }
  raised_for = if outstanding > estimate.upper + extra_ballots { empty } else { none }
  remainder = Remainder { precinct: "North", lower: waiting, upper: waiting, over: false }
  remaining: List<Remainder> = if waiting > 0 { [remainder] } else { [] }
  expect assessment.allowance == Allowance { estimate, outstanding, margin, remaining, raised_for }

  start = model.Tally { votes, ballots }
  expect_modeled_calls(assessment, returns.contest, start, outstanding, margin)
}

type Three = Int where 0 <= it <= 3

// What a small precinct sends. Each list is in the order of its revisions.
data Countdown { nonvoters: Three?, totals: Totals, counts: Counts }

type Totals = List<(Three, Pair)> where it.size <= 2  // a lower limit, and the room above it
type Counts = List<(Pair, Pair, Pair, Bool)> where it.size <= 2  // Ann, Bo, the rest, and `final`
type Countdowns = List<Countdown> where 1 <= it.size <= 3

// The model of one precinct, from its last revisions.
data Modeled {
  is_held: Bool,
  counted: Int = 0,
  empty_voters: Int = 0,
  lower: Int = 0,
  upper: Int = 0,
  over: Bool = false,
}

fn Countdown.votes(self) -> (Int, Int) {
  (ann, bo, _, _) = @counts.last() else return (0, 0)
  (ann, bo)
}

fn Countdown.ballots(self) -> Int {
  (ann, bo, rest, _) = @counts.last() else return 0
  ann + bo + rest
}

fn Countdown.is_final(self) -> Bool { @counts.last() is some((_, _, _, true)) }

fn Countdown.registered(self) -> Count? { @ballots() + try @nonvoters }

fn Countdown.modeled(self, mail: Int) -> Modeled {
  rest = @beyond_report(mail)
  if @is_final() or @votes() != (0, 0) { return Modeled { ..rest, counted: @ballots() } }

  // Nothing is counted, and any ballots are turnout only.
  Modeled {
    ..rest,
    empty_voters: @registered() else 0,
    lower: rest.lower + @ballots(),
    upper: rest.upper + @ballots(),
  }
}

// The holds, and the ballots that the report doesn't have yet.
fn Countdown.beyond_report(self, mail: Int) -> Modeled {
  count = @ballots()
  (lower, room) = @totals.last() else return Modeled { is_held: @counts.is_empty() and mail == 0 }

  is_held = @registered() is some(voters) and lower > voters
  if @is_final() { return Modeled { is_held: is_held or count < lower } }
  if count <= lower + room {
    return Modeled { is_held, lower: max(lower - count, 0), upper: lower + room - count }
  }

  registered = @registered() else return Modeled { is_held: true }
  Modeled { is_held, upper: registered - count, over: true }
}

type Line =
  | report(Text, Count, Report)
  | expected(Text, Count, Estimate)
  | mail(Estimate)
  | finished(Text, Count)

// North has no expected total. The lines are shuffled by the seed.
fn with_countdowns(
  rule: Rule,
  north: Figures,
  wards: Countdowns,
  mail: Estimate,
  seed: u64,
) -> Returns {
  var precincts =
    Map<Text, Precinct>.of_pairs([("North", Precinct { registered: north.report().ballots })])
  var lines: List<Line> = [:report("North", 1, north.report()), :mail(mail)]
  for at, ward in wards {
    name = "Ward {at}"
    precincts[name] = Precinct { registered: ward.registered() }
    for revision, (lower, room) in ward.totals {
      lines.push(:expected(name, revision, Estimate { lower, upper: lower + room }))
    }

    for revision, (ann, bo, rest, final) in ward.counts {
      figures = Report { ..report(ann, bo, 0), ballots: ann + bo + rest, final }
      lines.push(:report(name, revision, figures))
    }
  }

  shuffled_into(Contest { ..mayor(rule), methods: ["mail"], precincts }, lines, seed)
}

fn shuffled_into(take contest: Contest, take lines: List<Line>, seed: u64) -> Returns {
  var rng = random.new(seed)
  rng.shuffle(edit lines)
  var returns = Returns(contest)
  for line in lines {
    match line {
      :report(name, revision, figures) => returns.add_report(name, revision, figures)
      :expected(name, revision, total) => returns.add_expected(name, revision, total)
      :mail(estimate) => returns.add_estimate("mail", 1, estimate)
      :finished(name, revision) => returns.mark_finished(name, revision)
    }
  }

  returns
}

test "any night of expected totals and corrections gets the model's answer, in any order" (
  rule: DrawnRule,
  north: Figures,
  wards: Countdowns,
  seed: u64,
) {
  set_time_limit(120s)
  (lower, upper) = each((0, 0), (0, 1), (1, 1))
  mail = Estimate { lower, upper }
  margins = each(Margins {}, Margins { extra_percent: 10, lead_percent: 5, turnout_percent: 50 })
  returns = with_countdowns(rule.rule(), north, wards, mail, seed)
  assessment = assess(returns, margins)
  expect assess(with_countdowns(rule.rule(), north, wards, mail, ~seed), margins) == assessment

  waiting = north.turnout_only()
  modeled = [
    Modeled {
      is_held: false,
      counted: north.counted(),
      empty_voters: waiting,
      lower: waiting,
      upper: waiting,
    },
  ] + wards.map(ward => ward.modeled(upper))
  (ann, bo) = (wards.sum(ward => ward.votes().0), wards.sum(ward => ward.votes().1))
  ballots = modeled.sum(ward => ward.counted)
  expect assessment.ballots == ballots
  estimate = Outstanding {
    lower: lower + modeled.sum(ward => ward.lower),
    upper: upper + modeled.sum(ward => ward.upper),
  }

  // All of North's voters have voted.
  is_too_many = wards.all(ward => ward.registered() is not none)
    and ballots + estimate.lower
      > north.report().ballots + wards.sum(ward => Int(ward.registered() else 0))
  if is_too_many or modeled.any(ward => ward.is_held) {
    expect assessment.status == :held and assessment.allowance is none
    return
  }

  var remaining = List<Remainder>()
  for size in reverse 1..=estimate.upper {
    for at, ward in modeled {
      if ward.upper != size { continue }
      remaining.push(Remainder {
        precinct: returns.contest.precincts.keys()[at],
        lower: ward.lower,
        upper: size,
        over: ward.over,
      })
    }
  }

  padded = estimate.upper + at_least(margins.extra_percent, estimate.upper)
  floor =
    modeled_floor(margins.turnout_percent, modeled.map(ward => (ward.upper, ward.empty_voters)))
  outstanding = max(padded, floor)
  allowance = assessment.allowance else panic("the contest isn't held")
  expect (allowance.estimate, allowance.outstanding) == (estimate, outstanding)
  expect allowance.remaining == remaining
  expect (allowance.raised_for is not none) == (floor > padded)

  votes: List<Int> = [north.ann + ann, north.bo + bo, north.cy]
  margin = at_least(margins.lead_percent, ballots + outstanding)
  start = model.Tally { votes, ballots }
  expect_modeled_calls(assessment, returns.contest, start, outstanding, margin)
}

// What a small precinct sends, and the revisions that the desk marks. Two reports may share one.
data Phoned { registered: Few?, total: (Pair, Pair)?, reports: Sent, marks: Marks }

// Each is a revision, two votes, the ballots without one, and `final`.
type Sent = List<(Pair, Bit, Bit, Bit, Bool)> where it.size <= 3
type Marks = List<Pair> where it.size <= 3

test "any finished lines give the answer of reports that were sent as final, in any order" (
  rule: DrawnRule,
  wards: [Phoned; 2],
  seed: u64,
) {
  var precincts = Map<Text, Precinct>()
  var phoned: List<Line> = [:mail(Estimate { lower: 0, upper: each(0, 1) })]
  var retyped = copy phoned
  for at, ward in wards {
    name = "Ward {at}"
    precincts[name] = Precinct { registered: ward.registered }
    for revision in ward.marks { phoned.push(:finished(name, revision)) }
    if ward.total is some((lower, room)) {
      total: Line = :expected(name, 1, Estimate { lower, upper: lower + room })
      phoned.push(total)
      retyped.push(total)
    }

    for (revision, ann, bo, rest, final) in ward.reports {
      is_finished = ward.marks.has(revision)
      figures = Report { ..report(ann, bo, 0), ballots: ann + bo + rest }
      phoned.push(:report(name, revision, Report { ..figures, final }))
      retyped.push(:report(name, revision, Report { ..figures, final: final or is_finished }))
    }
  }

  contest = Contest { ..mayor(rule.rule()), methods: ["mail"], precincts }
  answer = assess(shuffled_into(contest, retyped, seed), Margins {})
  expect assess(shuffled_into(contest, phoned, seed), Margins {}) == answer
  expect assess(shuffled_into(contest, phoned + phoned, ~seed), Margins {}) == answer
}
