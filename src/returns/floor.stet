// The empty precincts, and the floor that they and the remainders put under the ballots that calls
// allow for.
part of returns

// Precincts that have registered voters, no ballots counted and no final report, in the order of
// the setup.
pub data EmptyPrecincts { precincts: List<Text>, registered: Total }

spec fn Returns.registered_in(self, precinct: Str) -> Int {
  @contest.precincts.get(precinct)?.registered else 0
}

// A disputed precinct is empty too, since neither of its reports is in the count.
spec fn Returns.is_empty(self, precinct: Str) -> Bool {
  @registered_in(precinct) > 0
    and counted_in(@report(precinct)) == 0
    and not is_final(@report(precinct))
}

pub spec fn Returns.exact_empty(self) -> [Text] {
  @contest.precincts.keys().filter(name => @is_empty(name))
}

pub spec fn Returns.exact_empty_voters(self) -> Int {
  @exact_empty().sum(name => @registered_in(name))
}

fn Progress.voters_if_empty(self, precinct: Precinct) -> Count {
  if @counted == 0 and not @final { precinct.registered else 0 } else { 0 }
}

internal fn Returns.empty_precincts(self) -> EmptyPrecincts {
  claim result.precincts == @exact_empty() and result.registered == @exact_empty_voters()

  var precincts = List<Text>(), registered = 0
  for name, precinct in @contest.precincts {
    invariant registered == precincts.sum(done => @registered_in(done))

    voters = @progress(name).voters_if_empty(precinct)
    if voters > 0 {
      precincts.push(name)
      registered += voters
    }
  }

  EmptyPrecincts { precincts, registered }
}

// A precinct's part of the floor, in ten-thousandths of a ballot.
pub spec fn Returns.floor_in(self, precinct: Str, turnout: Percent) -> Int {
  remainder = hundred_percent * @upper_remainder(precinct)
  if @is_empty(precinct) {
    max(remainder, @registered_in(precinct) * turnout.units)
  } else {
    remainder
  }
}

pub spec fn Returns.exact_floor(self, turnout: Percent) -> Int {
  @contest.precincts.keys().sum(name => @floor_in(name, turnout)).ceil_div(hundred_percent)
}

// The precinct's upper remainder, or its voters at this turnout if it's empty and they're more.
// That's in ten-thousandths of a ballot, so that the floor is rounded just once.
fn part_of_floor(upper_remainder: Count, voters_if_empty: Count, turnout: Percent) -> Int {
  max(hundred_percent * upper_remainder, voters_if_empty * turnout.units)
}
