// Adds up the ballots that are still to be counted.
part of returns

// The fewest and the most ballots still to be counted.
pub data Outstanding { lower: Total, upper: Total }

spec fn Returns.estimated_lower(self) -> Int {
  @contest.methods.sum(method => if @estimate(method) is :current(_, each) {
    each.lower
  } else {
    0
  })
}

pub spec fn Returns.estimated_upper(self) -> Int {
  @contest.methods.sum(method => if @estimate(method) is :current(_, each) {
    each.upper
  } else {
    0
  })
}

// The sum of the methods' estimates. Returns none unless every method has one, since an unknown
// number isn't zero.
internal fn Returns.estimated(self) -> Outstanding? {
  claim (result is not none) == @contest.methods.all(method => @estimate(method) is :current(_, _))
  claim if result is some(range) {
    range.lower == @estimated_lower() and range.upper == @estimated_upper()
  }

  var lower = 0, upper = 0
  for method in @contest.methods {
    :current(_, estimate) = @estimate(method) else return none
    lower += estimate.lower
    upper += estimate.upper
  }

  Outstanding { lower, upper }
}

pub spec fn Returns.exact_lower(self) -> Int {
  @estimated_lower() + @contest.precincts.keys().sum(name => @lower_remainder(name))
}

pub spec fn Returns.exact_upper(self) -> Int {
  @estimated_upper() + @contest.precincts.keys().sum(name => @upper_remainder(name))
}

// The methods' estimates and the precincts' remainders together. Returns none unless all are known.
pub fn Returns.outstanding(self) -> Outstanding? {
  claim (result is not none)
    == (@contest.methods.all(method => @estimate(method) is :current(_, _))
      and every name, precinct in @contest.precincts { @is_remainder_known(name, precinct) })
  claim if result is some(range) {
    range.lower == @exact_lower() and range.upper == @exact_upper()
  }

  estimated = try @estimated()
  remainders = try @remainders()
  Outstanding {
    lower: estimated.lower + remainders.sum(each => each.lower),
    upper: estimated.upper + remainders.sum(each => each.upper),
  }
}
