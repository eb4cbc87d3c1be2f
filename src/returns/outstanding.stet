// Adds up the ballots that are still to be counted.
part of returns

// The fewest and the most ballots still to be counted.
pub data Outstanding { lower: Total, upper: Total }

spec fn Returns.estimated_lower(self) -> Int {
  @contest.methods.sum(method => if @estimate(method) is :current(_, each) {
    each.lower
  } else {
    0
  })
}

pub spec fn Returns.estimated_upper(self) -> Int {
  @contest.methods.sum(method => if @estimate(method) is :current(_, each) {
    each.upper
  } else {
    0
  })
}

// The sum of the methods' estimates. Returns none unless every method has one, since an unknown
// number isn't zero.
internal fn Returns.estimated(self) -> Outstanding? {
  claim (result is not none) == @contest.methods.all(method => @estimate(method) is :current(_, _))
  claim if result is some(range) {
    range.lower == @estimated_lower() and range.upper == @estimated_upper()
  }

  var lower = 0, upper = 0
  for method in @contest.methods {
    :current(_, estimate) = @estimate(method) else return none
    lower += estimate.lower
    upper += estimate.upper
  }

  Outstanding { lower, upper }
}

pub spec fn Returns.exact_lower(self) -> Int {
  @estimated_lower() + @contest.precincts.keys().sum(name => @lower_remainder(name))
}

pub spec fn Returns.exact_upper(self) -> Int {
  @estimated_upper() + @contest.precincts.keys().sum(name => @upper_remainder(name))
}

spec fn Returns.is_outstanding_known(self) -> Bool {
  @contest.methods.all(method => @estimate(method) is :current(_, _)) and @are_remainders_known()
}

// The methods' estimates and the precincts' remainders together. Returns none unless all are known.
pub fn Returns.outstanding(self) -> Outstanding? {
  claim (result is not none) == @is_outstanding_known()
  claim if result is some(range) {
    range.lower == @exact_lower() and range.upper == @exact_upper()
  }

  estimated = try @estimated()
  if not @may_have_remainders() { return estimated }

  var lower = 0, upper = 0
  for name, precinct in @contest.precincts {
    remainder = @remainder(name, precinct, @progress(name)) catch _ { return none }
    if remainder is some(found) {
      lower += found.lower
      upper += found.upper
    }
  }

  Outstanding { lower: estimated.lower + lower, upper: estimated.upper + upper }
}

// All that an assessment needs to know of the ballots that are still to be counted.
pub data Uncounted {
  outstanding: Outstanding,
  floor: Total,

  // The precincts that may have more ballots to count, from the most to the fewest. Ties keep the
  // order of the setup.
  remaining: List<Remainder>,
}

// `turnout` is the highest to allow for in the empty precincts. Returns none unless every estimate
// and remainder is known.
internal fn Returns.uncounted(self, turnout: Percent) -> Uncounted? {
  claim (result is not none) == @is_outstanding_known()
  claim if result is some(Uncounted { outstanding, floor, remaining }) {
    outstanding.lower == @exact_lower()
      and outstanding.upper == @exact_upper()
      and floor == @exact_floor(turnout)
      and @lists_remaining(remaining)
  }

  outstanding = try @outstanding()
  var remaining = List<Remainder>(), ten_thousandths: i128 = 0
  for name, precinct in @contest.precincts {
    progress = @progress(name)
    remainder = @remainder(name, precinct, progress) catch _ { return none }
    upper = remainder?.upper else 0
    ten_thousandths += part_of_floor(upper, progress.voters_if_empty(precinct), turnout)
    if take remainder is some(found) and upper > 0 { remaining.push(found) }
  }

  prove ten_thousandths == @contest.precincts.keys().sum(name => @floor_in(name, turnout))
  floor = Int(ten_thousandths.div_round(hundred_percent, :ceiling) else never)

  // The sort is stable, so ties keep this order.
  prove remaining.map(each => each.precinct)
    == @contest.precincts.keys().filter(name => @upper_remainder(name) > 0)
  remaining.sort_by(each => -each.upper)
  Uncounted { outstanding, floor, remaining }
}
