// Works out one precinct's remainder.
part of returns

// What a precinct has still to count: the rest of any expected total, and the ballots of a report
// that's turnout only. It's `over` if its report has passed the upper limit, and then only its
// registered voters limit the rest.
pub data Remainder { precinct: Text, lower: Count, upper: Count, over: Bool }

// The precinct's expected total is disputed, or it's over that and its voters aren't known.
type UnknownRemainder {}

// Returns none if the precinct has nothing still to count.
fn Returns.remainder(self, name: Str, precinct: Precinct, progress: Progress) -> Remainder?
    fails UnknownRemainder {
  proved require @contest.precincts.get(name) == precinct and progress == @progress(name)
  claim fails == not @is_remainder_known(name, precinct)
  claim if succeeds {
    if result is some(found) {
      found.precinct == name and @is_exact(found)
    } else {
      @lower_remainder(name) == 0 and @upper_remainder(name) == 0
    }
  }

  Progress { reported, counted, final } = progress
  if final { return none }

  // The limits on what its report will end with.
  var fewest = reported, most = reported, over = false
  match @expected(name) {
    :missing => {}
    :disputed(_) => fail UnknownRemainder {}
    :current(_, total) if reported <= total.upper => {
      fewest = max(reported, total.lower)
      most = total.upper
    }

    // A report that's above the registered voters has none left to come, and holds the contest.
    :current(_, _) => {
      most = max(reported, precinct.registered else fail UnknownRemainder {})
      over = true
    }
  }

  if fewest == counted and most == counted { return none }
  Remainder { precinct: name, lower: fewest - counted, upper: most - counted, over }
}

// A remainder comes only of an expected total, or of ballots without votes. This is much quicker to
// ask than to look each precinct up.
fn Returns.may_have_remainders(self) -> Bool {
  claim result or every name: Text {
    @expected(name) is :missing and turnout_only_in(@report(name)) == 0
  }

  not @expected_totals.is_empty() or @reports.any((_, sent) => sent.voteless_ballots > 0)
}

// The rest is for claims, and says apart from the code what a remainder is.

spec fn Returns.is_counting_down(self, precinct: Str) -> Bool {
  @expected(precinct) is not :missing and not is_final(@report(precinct))
}

spec fn Returns.is_over(self, precinct: Str) -> Bool {
  @expected(precinct) is :current(_, total) and ballots_in(@report(precinct)) > total.upper
}

spec fn Returns.lower_remainder(self, precinct: Str) -> Int {
  turnout_only_in(@report(precinct)) + @fewest_unreported(precinct)
}

pub spec fn Returns.upper_remainder(self, precinct: Str) -> Int {
  turnout_only_in(@report(precinct)) + @most_unreported(precinct)
}

spec fn Returns.fewest_unreported(self, precinct: Str) -> Int {
  :current(_, total) = @expected(precinct) else return 0
  if is_final(@report(precinct)) or @is_over(precinct) { return 0 }
  max(total.lower - ballots_in(@report(precinct)), 0)
}

spec fn Returns.most_unreported(self, precinct: Str) -> Int {
  :current(_, total) = @expected(precinct) else return 0
  if is_final(@report(precinct)) { return 0 }
  limit = if @is_over(precinct) { @registered_in(precinct) } else { total.upper }
  max(limit - ballots_in(@report(precinct)), 0)
}

spec fn Returns.is_remainder_known(self, name: Str, precinct: Precinct) -> Bool {
  not @is_counting_down(name)
    or (@expected(name) is :current(_, _)
      and (precinct.registered is not none or not @is_over(name)))
}

spec fn Returns.are_remainders_known(self) -> Bool {
  every name, precinct in @contest.precincts { @is_remainder_known(name, precinct) }
}

spec fn Returns.is_exact(self, shown: Remainder) -> Bool {
  shown.lower == @lower_remainder(shown.precinct)
    and shown.upper == @upper_remainder(shown.precinct)
    and shown.over == @is_over(shown.precinct)
}

// Whether `listed` has each precinct with an upper remainder once, with its own figures and with
// the largest first.
pub spec fn Returns.lists_remaining(self, listed: [Remainder]) -> Bool {
  unfinished = @contest.precincts.keys().filter(name => @upper_remainder(name) > 0)
  is_permutation(listed.map(each => each.precinct), unfinished)
    and listed.all(each => @is_exact(each))
    and every at in 1..listed.size { listed[at - 1].upper >= listed[at].upper }
}
