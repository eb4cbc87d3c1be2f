// What each precinct has still to count.
part of returns

// What a precinct has still to count: the rest of any expected total, and the ballots of a report
// that's turnout only. It's `over` if its report has passed the upper limit, and then only its
// registered voters limit the rest.
pub data Remainder { precinct: Text, lower: Count, upper: Count, over: Bool }

spec fn Returns.is_counting_down(self, precinct: Str) -> Bool {
  @expected(precinct) is not :missing and not is_final(@report(precinct))
}

spec fn Returns.is_over(self, precinct: Str) -> Bool {
  @expected(precinct) is :current(_, total) and ballots_in(@report(precinct)) > total.upper
}

spec fn Returns.lower_remainder(self, precinct: Str) -> Int {
  turnout_only_in(@report(precinct)) + @fewest_unreported(precinct)
}

pub spec fn Returns.upper_remainder(self, precinct: Str) -> Int {
  turnout_only_in(@report(precinct)) + @most_unreported(precinct)
}

spec fn Returns.fewest_unreported(self, precinct: Str) -> Int {
  :current(_, total) = @expected(precinct) else return 0
  if is_final(@report(precinct)) or @is_over(precinct) { return 0 }
  max(total.lower - ballots_in(@report(precinct)), 0)
}

spec fn Returns.most_unreported(self, precinct: Str) -> Int {
  :current(_, total) = @expected(precinct) else return 0
  if is_final(@report(precinct)) { return 0 }
  limit = if @is_over(precinct) { @registered_in(precinct) } else { total.upper }
  max(limit - ballots_in(@report(precinct)), 0)
}

spec fn Returns.is_remainder_known(self, name: Str, precinct: Precinct) -> Bool {
  not @is_counting_down(name)
    or (@expected(name) is :current(_, _)
      and (precinct.registered is not none or not @is_over(name)))
}

spec fn Returns.is_exact(self, shown: Remainder) -> Bool {
  shown.lower == @lower_remainder(shown.precinct)
    and shown.upper == @upper_remainder(shown.precinct)
    and shown.over == @is_over(shown.precinct)
}

// The limits, which are 0 if the precinct has no remainder, and whether it's over. Returns none if
// they aren't known.
fn Returns.remainder(
  self,
  name: Str,
  precinct: Precinct,
  progress: Progress,
) -> (Count, Count, Bool)? {
  proved require @contest.precincts.get(name) == precinct and progress == @progress(name)
  claim (result is not none) == @is_remainder_known(name, precinct)
  claim if result is some((lower, upper, over)) {
    lower == @lower_remainder(name)
      and upper == @upper_remainder(name)
      and (progress.final or over == @is_over(name))
  }

  Progress { reported, counted, final } = progress
  if final { return (0, 0, false) }

  // The limits on what its report will end with.
  (fewest, most, over) = match @expected(name) {
    :missing => (reported, reported, false)
    :disputed(_) => return none
    :current(_, total) if reported <= total.upper =>
      (max(reported, total.lower), total.upper, false)

    // A report that's above the registered voters has none left to come, and holds the contest.
    :current(_, _) => (reported, max(reported, try precinct.registered), true)
  }

  (fewest - counted, most - counted, over)
}

// The remainders of the precincts that have one, in the order of the setup. Returns none if one of
// them isn't known.
fn Returns.remainders(self) -> List<Remainder>? {
  claim (result is not none)
    == every name, precinct in @contest.precincts { @is_remainder_known(name, precinct) }

  claim if result is some(found) {
    found.sum(each => each.lower) == @contest.precincts.keys().sum(name => @lower_remainder(name))
      and found.sum(each => each.upper)
        == @contest.precincts.keys().sum(name => @upper_remainder(name))
  }

  claim if result is some(found) {
    found.filter(each => each.upper > 0).map(each => each.precinct)
        == @contest.precincts.keys().filter(name => @upper_remainder(name) > 0)
      and found.all(each => @is_exact(each))
  }

  // This spares most contests that have no expected totals a pass over their precincts.
  if @expected_totals.is_empty()
      and not @reports.any(
        (_, sent) => sent.figures is :current(_, figures)
          and figures.ballots > 0
          and not sent.has_a_vote
      ) {
    return []
  }

  var found = List<Remainder>()
  for name, precinct in @contest.precincts {
    (lower, upper, over) = try @remainder(name, precinct, @progress(name))
    if lower > 0 or upper > 0 { found.push(Remainder { precinct: name, lower, upper, over }) }
  }

  found
}

// Whether `listed` has each precinct with an upper remainder once, with its own figures and with
// the largest first.
pub spec fn Returns.lists_remaining(self, listed: [Remainder]) -> Bool {
  unfinished = @contest.precincts.keys().filter(name => @upper_remainder(name) > 0)
  is_permutation(listed.map(each => each.precinct), unfinished)
    and listed.all(each => @is_exact(each))
    and every at in 1..listed.size { listed[at - 1].upper >= listed[at].upper }
}

// The precincts that may have more ballots to count, from the most to the fewest. Ties keep the
// order of the setup.
internal fn Returns.remaining(self) -> List<Remainder>? {
  claim if result is some(listed) { @lists_remaining(listed) }

  var found = try @remainders()
  found.retain(each => each.upper > 0)
  found.sort_by(each => -each.upper)
  found
}
