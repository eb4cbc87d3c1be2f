// The newsroom's safety margins. Percentages round up, to the safe side.
import ./contest { Count, Percent, Total }

pub data Margins {
  // In case the upper estimates are too low, both of these are added to their sum.
  extra_ballots: Count = 0,
  extra_percent: Percent = 0,  // of that sum

  // In case the count is off, a gap has to stay above both of these.
  lead_votes: Count = 0,
  lead_percent: Percent = 0,  // of the most ballots that the contest could end with
}

pub fn Margins.padded(self, upper: Total) -> Total {
  claim 10_000 * (result - upper - @extra_ballots) >= upper * @extra_percent.units
  claim result >= upper + @extra_ballots

  upper + @extra_ballots + share(@extra_percent, upper)
}

// The largest gap, in votes, that's still too close to call.
pub fn Margins.too_close(self, most_ballots: Total) -> Total {
  claim result >= @lead_votes and 10_000 * result >= most_ballots * @lead_percent.units

  max(@lead_votes, share(@lead_percent, most_ballots))
}

fn share(percent: Percent, whole: Total) -> Total {
  whole.mul_div(percent.units, 10_000, :ceiling) else never
}

expect Margins {}.padded(1000) == 1000
expect Margins { extra_ballots: 7, extra_percent: 10 }.padded(1001) == 1109
expect Margins { lead_votes: 5, lead_percent: 0.5 }.too_close(1000) == 5
expect Margins { lead_votes: 5, lead_percent: 0.5 }.too_close(1001) == 6
expect Margins { lead_votes: 9, lead_percent: 0.5 }.too_close(1001) == 9
