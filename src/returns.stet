// What has come in for one contest: each precinct's latest report and expected total, the reports
// that are marked finished, and the latest estimates.
part lemmas/sums

import ./contest { Contest, Count, Percent, Precinct, Total, hundred_percent }
import ./latest { Latest }
import ./sent { Figures, Report, Sent }

// Limits on a number of ballots. A voting method's are on those that no report or expected total
// includes. A precinct's expected total is all that its report will end with, counted yet or not.
pub data Estimate { lower: Count, upper: Count }

pub type Unknown = contest(Text) | precinct(Text) | method(Text)

Unknown is Shown {
  fn text(self) -> Text {
    match self {
      :contest(name) => "there's no contest \"{name}\""
      :precinct(name) => "the contest has no precinct \"{name}\""
      :method(name) => "the contest has no voting method \"{name}\""
    }
  }
}

pub type Returns {
  pub readonly contest: Contest,
  reports: Map<Text, Sent> = Map(),
  finished: Set<(Text, Count)> = Set(),  // each a precinct, and a revision of its report
  estimates: Map<Text, Latest<Estimate>> = Map(),
  expected_totals: Map<Text, Latest<Estimate>> = Map(),
}
  claim every name, _ in @reports { @contest.precincts.has(name) }

pub fn Returns.new(take contest: Contest) -> Returns {
  claim identical(result.contest, old contest)
  claim every name: Text {
    result.report(name) is :missing
      and result.estimate(name) is :missing
      and result.expected(name) is :missing
  }

  claim every name: Text, revision: Count { not result.is_marked(name, revision) }

  Returns { contest }
}

// The precinct's latest report. If its revision is marked finished, that's as if every copy of it
// had been sent as final.
pub fn Returns.report(self, precinct: Str) -> Latest<Report> {
  spec copies = @sent_report(precinct)
  claim if copies.as_sent().revision() is some(revision) and @is_marked(precinct, revision) {
    identical(result, copies.if_all_were_final())
  } else {
    identical(result, copies.as_sent())
  }

  sent = @reports.get(precinct) else return :missing
  revision = sent.figures.revision() else return :missing
  Figures { ballots, votes } = @figures_that_count(precinct, sent) else return :disputed(revision)
  :current(revision, Report { ballots, votes, final: @counts_as_final(precinct, sent) })
}

// A report counts if its copies agree. A finished line settles a difference in `final`, and no
// other. Returns none if the report is disputed.
fn Returns.figures_that_count(self, precinct: Str, sent: Sent) -> read Figures? {
  :current(revision, figures) = sent.figures else return none
  if sent.says_final is :current(_, _) or @is_marked(precinct, revision) { figures } else { none }
}

// A report that counts is final if every copy says so, or if a finished line names its revision.
fn Returns.counts_as_final(self, precinct: Str, sent: Sent) -> Bool {
  :current(revision, _) = sent.figures else return false
  sent.says_final is :current(_, true) or @is_marked(precinct, revision)
}

internal fn Returns.sent_report(self, precinct: Str) -> Sent { @reports.get(precinct) else Sent() }

// Whether a finished line has come for this revision, which needn't be the latest.
internal fn Returns.is_marked(self, precinct: Str, revision: Count) -> Bool {
  // The lookup copies the name, which a contest with no marks is spared.
  not @finished.is_empty() and @finished.has((precinct, revision))
}

pub spec fn Returns.has_marks_of(self, other: Returns) -> Bool {
  every name: Text, revision: Count {
    @is_marked(name, revision) == other.is_marked(name, revision)
  }
}

pub fn Returns.estimate(self, method: Str) -> Latest<Estimate> {
  @estimates.get(method) else :missing
}

pub fn Returns.expected(self, precinct: Str) -> Latest<Estimate> {
  @expected_totals.get(precinct) else :missing
}

// A report that contradicts itself is kept all the same. Refusing it would leave the figures that
// it was sent to correct in use.
pub fn Returns.add_report(edit self, precinct: Str, revision: Count, take report: Report)
    fails Unknown {
  claim fails == not (old @contest).precincts.has(precinct)
  claim if fails { identical(self, old self) }
  claim if succeeds {
    identical(@sent_report(precinct), (old self).sent_report(precinct).after(revision, old report))
  }

  claim every other: Text {
    other == precinct or identical(@sent_report(other), (old self).sent_report(other))
  }

  claim identical(@contest, old @contest) and @has_marks_of(old self)
  claim every method: Text { @estimate(method) == (old self).estimate(method) }
  claim every name: Text { @expected(name) == (old self).expected(name) }

  // A precinct's new votes take the place of its old ones, and are never added to them.
  claim every candidate: Text {
    @exact_votes(candidate) - votes_in(@report(precinct), candidate)
      == (old self).exact_votes(candidate) - votes_in((old self).report(precinct), candidate)
  } by {
    if succeeds {
      one_report_changes_only_its_own_votes(old self, self, precinct, candidate)
    }
  }

  if not @contest.precincts.has(precinct) { fail Unknown.precinct(precinct) }
  @reports[precinct] = @sent_report(precinct).after(revision, report)
}

// Makes every copy of the precinct's report of this revision final, while that's the latest. The
// mark is kept even if that report hasn't come yet, since the order of arrival mustn't decide a
// call.
pub fn Returns.mark_finished(edit self, precinct: Str, revision: Count) fails Unknown {
  claim fails == not (old @contest).precincts.has(precinct)
  claim if fails { identical(self, old self) }
  claim if succeeds {
    every name: Text, number: Count {
      @is_marked(name, number)
        == ((old self).is_marked(name, number) or (name == precinct and number == revision))
    }
  }

  // The report that it names becomes final if it's the latest, and no other report changes.
  claim every name: Text {
    was = (old self).report(name)
    if name == precinct and succeeds and was.revision() == revision {
      identical(@report(name), @sent_report(name).if_all_were_final())
        and if was is :current(_, report) {
          identical(@report(name), :current(revision, Report { ..report, final: true }))
        }
    } else {
      identical(@report(name), was)
    }
  }

  claim identical(@contest, old @contest)
  claim every name: Text { identical(@sent_report(name), (old self).sent_report(name)) }
  claim every method: Text { @estimate(method) == (old self).estimate(method) }
  claim every name: Text { @expected(name) == (old self).expected(name) }

  if not @contest.precincts.has(precinct) { fail Unknown.precinct(precinct) }
  @finished.add((precinct, revision))
}

pub fn Returns.add_estimate(edit self, method: Str, revision: Count, estimate: Estimate)
    fails Unknown {
  claim fails == not (old @contest).methods.has(method)
  claim if fails { identical(self, old self) }
  claim if succeeds {
    @estimate(method) == (old self).estimate(method).after(revision, estimate)
  }

  claim every other: Text {
    other == method or @estimate(other) == (old self).estimate(other)
  }

  claim identical(@contest, old @contest) and @has_marks_of(old self)
  claim every name: Text { identical(@sent_report(name), (old self).sent_report(name)) }
  claim every precinct: Text { @expected(precinct) == (old self).expected(precinct) }

  if not @contest.methods.has(method) { fail Unknown.method(method) }
  @estimates[method] = @estimate(method).after(revision, estimate)
}

// An expected total's revisions are separate from those of the precinct's reports.
pub fn Returns.add_expected(edit self, precinct: Str, revision: Count, total: Estimate)
    fails Unknown {
  claim fails == not (old @contest).precincts.has(precinct)
  claim if fails { identical(self, old self) }
  claim if succeeds {
    @expected(precinct) == (old self).expected(precinct).after(revision, total)
  }

  claim every other: Text {
    other == precinct or @expected(other) == (old self).expected(other)
  }

  claim identical(@contest, old @contest) and @has_marks_of(old self)
  claim every name: Text { identical(@sent_report(name), (old self).sent_report(name)) }
  claim every method: Text { @estimate(method) == (old self).estimate(method) }

  if not @contest.precincts.has(precinct) { fail Unknown.precinct(precinct) }
  @expected_totals[precinct] = @expected(precinct).after(revision, total)
}

pub proof fn estimates_come_in_any_order(
  start: Latest<Estimate>,
  a: (Count, Estimate),
  b: (Count, Estimate),
) {
  claim start.after(a.0, a.1).after(b.0, b.1) == start.after(b.0, b.1).after(a.0, a.1)
  claim start.after(a.0, a.1).after(a.0, a.1) == start.after(a.0, a.1)
}

spec fn votes_in(latest: Latest<Report>, candidate: Str) -> Int {
  if latest is :current(_, report) and report.votes.has(candidate) {
    report.votes[candidate]
  } else {
    0
  }
}

spec fn ballots_in(latest: Latest<Report>) -> Int {
  if latest is :current(_, report) { report.ballots } else { 0 }
}

spec fn is_final(latest: Latest<Report>) -> Bool { latest is :current(_, report) and report.final }

// A report is turnout only if it isn't final, and has ballots but no vote for anyone.
pub spec fn turnout_only_in(latest: Latest<Report>) -> Int {
  :current(_, report) = latest else return 0
  if not report.final and every _, votes in report.votes { votes == 0 } {
    report.ballots
  } else {
    0
  }
}

spec fn counted_in(latest: Latest<Report>) -> Int { ballots_in(latest) - turnout_only_in(latest) }

// How far a precinct has got. Its reported ballots are counted unless their votes are still to
// come.
data Progress { reported: Count = 0, counted: Count = 0, final: Bool = false }

// These read the stored report in place, where `report` would copy its votes.
fn Returns.progress(self, precinct: Str) -> Progress {
  @progress_in(precinct, @reports.get(precinct) else return Progress {})
}

fn Returns.progress_in(self, precinct: Str, sent: Sent) -> Progress {
  proved require identical(sent, @sent_report(precinct))

  spec latest = @report(precinct)
  claim result.reported == ballots_in(latest) and result.counted == counted_in(latest)
  claim result.final == is_final(latest)

  figures = @figures_that_count(precinct, sent) else return Progress {}
  final = @counts_as_final(precinct, sent)
  counted = if final or sent.has_a_vote { figures.ballots } else { 0 }
  Progress { reported: figures.ballots, counted, final }
}

pub spec fn Returns.exact_votes(self, candidate: Str) -> Int {
  @contest.precincts.keys().sum(name => votes_in(@report(name), candidate))
}

pub spec fn Returns.exact_ballots(self) -> Int {
  @contest.precincts.keys().sum(name => counted_in(@report(name)))
}

pub fn Returns.votes(self, candidate: Str) -> Total {
  claim result == @exact_votes(candidate)

  var total = 0
  for name, sent in @reports {
    figures = @figures_that_count(name, sent) else continue
    total += figures.votes.get(candidate) else 0
  }

  prove total == @reports.keys().sum(name => votes_in(@report(name), candidate))
  proof absent_names_add_nothing(
    @reports.keys(),
    @contest.precincts.keys(),
    name => votes_in(@report(name), candidate),
  )
  total
}

// The ballots counted, which leave out those of a report that's turnout only.
pub fn Returns.ballots(self) -> Total {
  claim result == @exact_ballots()

  var total = 0
  for name, sent in @reports { total += @progress_in(name, sent).counted }
  proof absent_names_add_nothing(
    @reports.keys(),
    @contest.precincts.keys(),
    name => counted_in(@report(name)),
  )
  total
}

pub fn Returns.precincts_reporting(self) -> Size {
  @reports.count((name, sent) => @figures_that_count(name, sent) is not none)
}

// Precincts that have registered voters, no ballots counted and no final report, in the order of
// the setup.
pub data EmptyPrecincts { precincts: List<Text>, registered: Total }

spec fn Returns.registered_in(self, precinct: Str) -> Int {
  @contest.precincts.get(precinct)?.registered else 0
}

// A disputed precinct is empty too, since neither of its reports is in the count.
spec fn Returns.is_empty(self, precinct: Str) -> Bool {
  @registered_in(precinct) > 0
    and counted_in(@report(precinct)) == 0
    and not is_final(@report(precinct))
}

pub spec fn Returns.exact_empty(self) -> [Text] {
  @contest.precincts.keys().filter(name => @is_empty(name))
}

pub spec fn Returns.exact_empty_voters(self) -> Int {
  @exact_empty().sum(name => @registered_in(name))
}

fn Progress.voters_if_empty(self, precinct: Precinct) -> Count {
  if @counted == 0 and not @final { precinct.registered else 0 } else { 0 }
}

internal fn Returns.empty_precincts(self) -> EmptyPrecincts {
  claim result.precincts == @exact_empty() and result.registered == @exact_empty_voters()

  var precincts = List<Text>(), registered = 0
  for name, precinct in @contest.precincts {
    invariant registered == precincts.sum(done => @registered_in(done))

    voters = @progress(name).voters_if_empty(precinct)
    if voters > 0 {
      precincts.push(name)
      registered += voters
    }
  }

  EmptyPrecincts { precincts, registered }
}

// What a precinct has still to count: the rest of any expected total, and the ballots of a report
// that's turnout only. It's `over` if its report has passed the upper limit, and then only its
// registered voters limit the rest.
pub data Remainder { precinct: Text, lower: Count, upper: Count, over: Bool }

spec fn Returns.is_counting_down(self, precinct: Str) -> Bool {
  @expected(precinct) is not :missing and not is_final(@report(precinct))
}

spec fn Returns.is_over(self, precinct: Str) -> Bool {
  @expected(precinct) is :current(_, total) and ballots_in(@report(precinct)) > total.upper
}

spec fn Returns.lower_remainder(self, precinct: Str) -> Int {
  turnout_only_in(@report(precinct)) + @fewest_unreported(precinct)
}

pub spec fn Returns.upper_remainder(self, precinct: Str) -> Int {
  turnout_only_in(@report(precinct)) + @most_unreported(precinct)
}

spec fn Returns.fewest_unreported(self, precinct: Str) -> Int {
  :current(_, total) = @expected(precinct) else return 0
  if is_final(@report(precinct)) or @is_over(precinct) { return 0 }
  max(total.lower - ballots_in(@report(precinct)), 0)
}

spec fn Returns.most_unreported(self, precinct: Str) -> Int {
  :current(_, total) = @expected(precinct) else return 0
  if is_final(@report(precinct)) { return 0 }
  limit = if @is_over(precinct) { @registered_in(precinct) } else { total.upper }
  max(limit - ballots_in(@report(precinct)), 0)
}

spec fn Returns.is_remainder_known(self, name: Str, precinct: Precinct) -> Bool {
  not @is_counting_down(name)
    or (@expected(name) is :current(_, _)
      and (precinct.registered is not none or not @is_over(name)))
}

spec fn Returns.is_exact(self, shown: Remainder) -> Bool {
  shown.lower == @lower_remainder(shown.precinct)
    and shown.upper == @upper_remainder(shown.precinct)
    and shown.over == @is_over(shown.precinct)
}

// The limits, which are 0 if the precinct has no remainder, and whether it's over. Returns none if
// they aren't known.
fn Returns.remainder(
  self,
  name: Str,
  precinct: Precinct,
  progress: Progress,
) -> (Count, Count, Bool)? {
  proved require @contest.precincts.get(name) == precinct and progress == @progress(name)
  claim (result is not none) == @is_remainder_known(name, precinct)
  claim if result is some((lower, upper, over)) {
    lower == @lower_remainder(name)
      and upper == @upper_remainder(name)
      and (progress.final or over == @is_over(name))
  }

  Progress { reported, counted, final } = progress
  if final { return (0, 0, false) }

  // The limits on what its report will end with.
  (fewest, most, over) = match @expected(name) {
    :missing => (reported, reported, false)
    :disputed(_) => return none
    :current(_, total) if reported <= total.upper =>
      (max(reported, total.lower), total.upper, false)

    // A report that's above the registered voters has none left to come, and holds the contest.
    :current(_, _) => (reported, max(reported, try precinct.registered), true)
  }

  (fewest - counted, most - counted, over)
}

// The remainders of the precincts that have one, in the order of the setup. Returns none if one of
// them isn't known.
fn Returns.remainders(self) -> List<Remainder>? {
  claim (result is not none)
    == every name, precinct in @contest.precincts { @is_remainder_known(name, precinct) }

  claim if result is some(found) {
    found.sum(each => each.lower) == @contest.precincts.keys().sum(name => @lower_remainder(name))
      and found.sum(each => each.upper)
        == @contest.precincts.keys().sum(name => @upper_remainder(name))
  }

  claim if result is some(found) {
    found.filter(each => each.upper > 0).map(each => each.precinct)
        == @contest.precincts.keys().filter(name => @upper_remainder(name) > 0)
      and found.all(each => @is_exact(each))
  }

  // This spares most contests that have no expected totals a pass over their precincts.
  if @expected_totals.is_empty()
      and not @reports.any(
        (_, sent) => sent.figures is :current(_, figures)
          and figures.ballots > 0
          and not sent.has_a_vote
      ) {
    return []
  }

  var found = List<Remainder>()
  for name, precinct in @contest.precincts {
    (lower, upper, over) = try @remainder(name, precinct, @progress(name))
    if lower > 0 or upper > 0 { found.push(Remainder { precinct: name, lower, upper, over }) }
  }

  found
}

// Whether `listed` has each precinct with an upper remainder once, with its own figures and with
// the largest first.
pub spec fn Returns.lists_remaining(self, listed: [Remainder]) -> Bool {
  unfinished = @contest.precincts.keys().filter(name => @upper_remainder(name) > 0)
  is_permutation(listed.map(each => each.precinct), unfinished)
    and listed.all(each => @is_exact(each))
    and every at in 1..listed.size { listed[at - 1].upper >= listed[at].upper }
}

// The precincts that may have more ballots to count, from the most to the fewest. Ties keep the
// order of the setup.
internal fn Returns.remaining(self) -> List<Remainder>? {
  claim if result is some(listed) { @lists_remaining(listed) }

  var found = try @remainders()
  found.retain(each => each.upper > 0)
  found.sort_by(each => -each.upper)
  found
}

// A precinct's part of the floor, in ten-thousandths of a ballot.
pub spec fn Returns.floor_in(self, precinct: Str, turnout: Percent) -> Int {
  remainder = hundred_percent * @upper_remainder(precinct)
  if @is_empty(precinct) {
    max(remainder, @registered_in(precinct) * turnout.units)
  } else {
    remainder
  }
}

pub spec fn Returns.exact_floor(self, turnout: Percent) -> Int {
  @contest.precincts.keys().sum(name => @floor_in(name, turnout)).ceil_div(hundred_percent)
}

// The ballots that a call has to allow for on account of the precincts alone: each one's upper
// remainder, or its voters at this turnout if it's empty and they're more. Returns none if a
// remainder isn't known.
internal fn Returns.floor(self, turnout: Percent) -> Total? {
  claim (result is not none)
    == every name, precinct in @contest.precincts { @is_remainder_known(name, precinct) }
  claim if result is some(floor) { floor == @exact_floor(turnout) }

  var ten_thousandths: i128 = 0
  for name, precinct in @contest.precincts {
    progress = @progress(name)
    (_, upper, _) = try @remainder(name, precinct, progress)
    ten_thousandths += max(
      hundred_percent * upper,
      progress.voters_if_empty(precinct) * turnout.units,
    )
  }

  prove ten_thousandths == @contest.precincts.keys().sum(name => @floor_in(name, turnout))
  Int(ten_thousandths.div_round(hundred_percent, :ceiling) else never)
}

// The fewest and the most ballots still to be counted.
pub data Outstanding { lower: Total, upper: Total }

spec fn Returns.estimated_lower(self) -> Int {
  @contest.methods.sum(method => if @estimate(method) is :current(_, each) {
    each.lower
  } else {
    0
  })
}

pub spec fn Returns.estimated_upper(self) -> Int {
  @contest.methods.sum(method => if @estimate(method) is :current(_, each) {
    each.upper
  } else {
    0
  })
}

// The sum of the methods' estimates. Returns none unless every method has one, since an unknown
// number isn't zero.
internal fn Returns.estimated(self) -> Outstanding? {
  claim (result is not none) == @contest.methods.all(method => @estimate(method) is :current(_, _))
  claim if result is some(range) {
    range.lower == @estimated_lower() and range.upper == @estimated_upper()
  }

  var lower = 0, upper = 0
  for method in @contest.methods {
    :current(_, estimate) = @estimate(method) else return none
    lower += estimate.lower
    upper += estimate.upper
  }

  Outstanding { lower, upper }
}

pub spec fn Returns.exact_lower(self) -> Int {
  @estimated_lower() + @contest.precincts.keys().sum(name => @lower_remainder(name))
}

pub spec fn Returns.exact_upper(self) -> Int {
  @estimated_upper() + @contest.precincts.keys().sum(name => @upper_remainder(name))
}

// The methods' estimates and the precincts' remainders together. Returns none unless all are known.
pub fn Returns.outstanding(self) -> Outstanding? {
  claim (result is not none)
    == (@contest.methods.all(method => @estimate(method) is :current(_, _))
      and every name, precinct in @contest.precincts { @is_remainder_known(name, precinct) })
  claim if result is some(range) {
    range.lower == @exact_lower() and range.upper == @exact_upper()
  }

  estimated = try @estimated()
  remainders = try @remainders()
  Outstanding {
    lower: estimated.lower + remainders.sum(each => each.lower),
    upper: estimated.upper + remainders.sum(each => each.upper),
  }
}
