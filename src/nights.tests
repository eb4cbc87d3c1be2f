// The precincts that the generated tests draw, and a model of their figures. The model works from
// what was drawn alone.
import random
import ./contest { Contest, Count, Percent, Precinct, Rule }
import ./returns { Estimate, Returns }
import ./samples { mayor, report }
import ./sent { Report }

pub type UpToTwo = Int where 0 <= it <= 2
pub type UpToSix = Int where 0 <= it <= 6
type UpToThree = Int where 0 <= it <= 3

// A precinct, and all that's sent about it.
pub data DrawnPrecinct {
  nonvoters: Nonvoters?,  // its registered voters, if they're known, less its last report's ballots
  totals: DrawnTotals = [],  // its expected totals, in the order of their revisions
  reports: DrawnReports,
  marks: Marks = [],  // the revisions that are marked finished
}

pub data DrawnReport { revision: UpToTwo, figures: DrawnFigures, final: Bool }
pub data DrawnFigures { ann: UpToSix, bo: UpToSix, cy: UpToSix, blank: UpToTwo }
pub data DrawnTotal { lower: UpToThree, room_above: UpToTwo }

pub type Nonvoters = Int where -3 <= it <= 6
pub type DrawnTotals = List<DrawnTotal> where it.size <= 2
pub type DrawnReports = List<DrawnReport> where it.size <= 3
pub type Marks = List<UpToTwo> where it.size <= 3

fn DrawnFigures.ballots(self) -> Count { @ann + @bo + @cy + @blank }

pub fn DrawnFigures.report(self) -> Report {
  Report { ..report(@ann, @bo, @cy), ballots: @ballots() }
}

// A precinct that sends just this report, which isn't final.
pub fn DrawnFigures.precinct(self, nonvoters: Nonvoters?) -> DrawnPrecinct {
  DrawnPrecinct { nonvoters, reports: [DrawnReport { revision: 1, figures: self, final: false }] }
}

// Leaves each report `most` votes for Ann, votes for Bo and blanks, or fewer, and no votes for Cy.
// Then reports often have no votes, agree with each other or meet their expected totals.
pub fn DrawnPrecinct.small(self, most: UpToTwo) -> DrawnPrecinct {
  var reports = copy @reports
  for edit each in reports {
    DrawnFigures { ann, bo, blank, .. } = each.figures
    each.figures = DrawnFigures {
      ann: ann % (most + 1),
      bo: bo % (most + 1),
      cy: 0,
      blank: blank % (most + 1),
    }
  }

  DrawnPrecinct { ..self, reports }
}

// Makes each report a correction of the one before, with no marks, and gives the last enough
// voters.
pub fn DrawnPrecinct.orderly(self) -> DrawnPrecinct {
  var reports = copy @reports
  for at, edit each in reports { each.revision = at }
  DrawnPrecinct { ..self, nonvoters: @nonvoters.map(count => count.abs()), reports, marks: [] }
}

// Has each report that's marked finished sent as final instead.
pub fn DrawnPrecinct.retyped(self) -> DrawnPrecinct {
  var reports = copy @reports
  for edit each in reports { each.final = each.final or @marks.has(each.revision) }
  DrawnPrecinct { ..self, reports, marks: [] }
}

fn DrawnPrecinct.ballots(self) -> Count { @reports.last()?.figures.ballots() else 0 }

pub fn DrawnPrecinct.registered(self) -> Count? { max(@ballots() + try @nonvoters, 0) }

// Sending a night

// A contest for mayor, in which mail is the only method. `ward` names its precincts.
pub data Night { rule: Rule, precincts: List<DrawnPrecinct>, mail: Estimate }

pub fn ward(at: Int) -> Text { "Ward {at}" }

type Line =
  | report(Text, Count, Report)
  | expected(Text, Count, Estimate)
  | mail(Estimate)
  | finished(Text, Count)

fn DrawnPrecinct.lines(self, name: Str) -> List<Line> {
  var lines = List<Line>()
  for revision, DrawnTotal { lower, room_above } in @totals {
    lines.push(:expected(name, revision, Estimate { lower, upper: lower + room_above }))
  }

  for DrawnReport { revision, figures, final } in @reports {
    lines.push(:report(name, revision, Report { ..figures.report(), final }))
  }

  for revision in @marks { lines.push(:finished(name, revision)) }
  lines
}

// Sends each of the night's lines this many times, in an order that's shuffled by the seed.
pub fn Night.returns(self, seed: u64, times: Int = 1) -> Returns {
  var precincts = Map<Text, Precinct>(), lines = List<Line>()
  for at, precinct in @precincts {
    precincts[ward(at)] = Precinct { registered: precinct.registered() }
  }

  for _ in 0..times {
    lines.push(:mail(@mail))
    for at, precinct in @precincts { lines.append(precinct.lines(ward(at))) }
  }

  var rng = random.new(seed)
  rng.shuffle(edit lines)
  var returns = Returns(Contest { ..mayor(@rule), methods: ["mail"], precincts })
  for line in lines {
    match line {
      :report(name, revision, figures) => returns.add_report(name, revision, figures)
      :expected(name, revision, total) => returns.add_expected(name, revision, total)
      :mail(estimate) => returns.add_estimate("mail", 1, estimate)
      :finished(name, revision) => returns.mark_finished(name, revision)
    }
  }

  returns
}

// The model

// What one precinct comes to. The limits are those of its remainder.
pub data Modeled {
  is_held: Bool,
  votes: [Int; 3] = [0; 3],
  counted: Int = 0,
  empty_voters: Int = 0,
  lower: Int = 0,
  upper: Int = 0,
  over: Bool = false,
}

// This goes by the last revisions, so it's only for a precinct that's `orderly`. `mail` is the
// upper estimate.
pub fn DrawnPrecinct.modeled(self, mail: Int) -> Modeled {
  rest = @beyond_report(mail)
  if @reports.last() is some(DrawnReport { figures, final, .. }) {
    votes: [Int; 3] = [figures.ann, figures.bo, figures.cy]
    if final or votes.sum() > 0 { return Modeled { ..rest, votes, counted: @ballots() } }
  }

  // Nothing is counted, and any ballots are turnout only.
  Modeled {
    ..rest,
    empty_voters: @registered() else 0,
    lower: rest.lower + @ballots(),
    upper: rest.upper + @ballots(),
  }
}

// The holds, and the ballots that the report doesn't have yet.
fn DrawnPrecinct.beyond_report(self, mail: Int) -> Modeled {
  count = @ballots()
  total = @totals.last() else return Modeled { is_held: @reports.is_empty() and mail == 0 }
  (lower, upper) = (total.lower, total.lower + total.room_above)

  is_held = @registered() is some(voters) and lower > voters
  if @reports.last()?.final == true { return Modeled { is_held: is_held or count < lower } }
  if count <= upper {
    return Modeled { is_held, lower: max(lower - count, 0), upper: upper - count }
  }

  registered = @registered() else return Modeled { is_held: true }
  Modeled { is_held, upper: registered - count, over: true }
}

pub fn modeled_floor(turnout: Percent, precincts: [Modeled]) -> Int {
  var ballots = 0, voters = 0
  for Modeled { upper, empty_voters, .. } in precincts {
    if at_least(turnout, empty_voters) > upper { voters += empty_voters } else { ballots += upper }
  }

  ballots + at_least(turnout, voters)
}

// The fewest ballots or votes that make up `percent` of `whole`.
pub fn at_least(percent: Percent, whole: Int) -> Int {
  var part = 0
  while part * 10_000 < whole * percent.units { part += 1 }
  part
}
