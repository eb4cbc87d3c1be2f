// The newsroom's safety margins. Percentages round up, to the safe side.
import ./contest { Count, Percent, Total, hundred_percent }

pub data Margins {
  // In case the methods' upper estimates and the precincts' upper remainders are too low, both of
  // these are added to the sum of them all.
  extra_ballots: Count = 0,
  extra_percent: Percent = 0,  // of that sum

  // In case the count is off, a gap has to stay above both of these.
  lead_votes: Count = 0,
  lead_percent: Percent = 0,  // of the most ballots that the contest could end with

  // In case the estimates and the remainders leave out voters of the precincts that are empty, this
  // is the highest turnout to allow for in those.
  turnout_percent: Percent = 100,
}

// Adds both extras to `upper`, which is the sum of the upper estimates and the upper remainders. A
// call has to allow for at least that many ballots.
internal fn Margins.padded(self, upper: Total) -> Total {
  // It's enough, and one ballot fewer wouldn't be, so no call waits longer than the newsroom asked.
  claim @is_enough_padding(upper, result) and not @is_enough_padding(upper, result - 1)
  claim result >= upper + @extra_ballots

  upper + @extra_ballots + share(@extra_percent, upper)
}

// The largest gap, in votes, that's still too close to call.
internal fn Margins.too_close(self, most_ballots: Total) -> Total {
  claim @is_wide_enough(most_ballots, result) and not @is_wide_enough(most_ballots, result - 1)

  max(@lead_votes, share(@lead_percent, most_ballots))
}

spec fn Margins.is_enough_padding(self, upper: Int, padded: Int) -> Bool {
  hundred_percent * (padded - upper - @extra_ballots) >= upper * @extra_percent.units
}

spec fn Margins.is_wide_enough(self, most_ballots: Int, margin: Int) -> Bool {
  margin >= @lead_votes and hundred_percent * margin >= most_ballots * @lead_percent.units
}

fn share(percent: Percent, whole: Total) -> Total {
  whole.mul_div(percent.units, hundred_percent, :ceiling) else never
}

expect Margins {}.padded(1000) == 1000
expect Margins { extra_ballots: 7, extra_percent: 10 }.padded(1001) == 1109
expect Margins { lead_votes: 5, lead_percent: 0.5 }.too_close(1000) == 5
expect Margins { lead_votes: 5, lead_percent: 0.5 }.too_close(1001) == 6
expect Margins { lead_votes: 9, lead_percent: 0.5 }.too_close(1001) == 9
