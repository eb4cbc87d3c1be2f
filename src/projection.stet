// Bounds each candidate's finish, and labels those whose fate the bounds settle.
import ./contest { Rules, Total }
import ./reach { Ranked, most_reaching }

pub type Label = elected | advancing | eliminated | undecided

// A count in progress. A candidate is named by their rank in `votes`, where the leader is 0.
// Places begin at 1.
pub type Projection {
  pub readonly rules: Rules,
  pub readonly votes: Ranked,
  pub readonly ballots: Total,      // counted so far
  pub readonly outstanding: Total,  // the most ballots that may still be counted
  pub readonly margin: Total,       // A gap of this many votes, or fewer, is as open as a tie.
  pub readonly all_votes: Total,
}
  claim @all_votes == @votes.sum()

pub fn Projection.new(
  rules: Rules,
  take votes: Ranked,
  ballots: Total,
  outstanding: Total,
  margin: Total,
) -> Projection {
  all_votes = votes.sum()
  Projection { rules, votes, ballots, outstanding, margin, all_votes }
}

// The place that comes of getting every outstanding ballot, and winning every tie.
pub fn Projection.best_place(self, rank: Size) -> Int {
  out_of_reach = @votes[rank] + @outstanding + @margin
  1 + @votes.count(total => total > out_of_reach)
}

// The place that comes of getting no more votes, and losing every tie.
pub fn Projection.worst_place(self, rank: Size) -> Int {
  most_reaching(@votes, @votes[rank] - @margin, @outstanding, @rules.votes_per_ballot)
}

// Whether a candidate with `votes` meets the threshold even if every outstanding ballot is filled
// in for rivals.
pub fn Projection.must_have_enough(self, votes: Total) -> Bool {
  rival_votes = i128(@outstanding) * min(@rules.votes_per_ballot, @votes.size - 1)
  @rules.is_enough(votes - @margin, @all_votes + rival_votes, @ballots + @outstanding)
}

// Whether they meet it if every outstanding ballot is for them alone.
pub fn Projection.may_have_enough(self, votes: Total) -> Bool {
  most = votes + @outstanding + @margin
  @rules.is_enough(most, @all_votes + @outstanding, @ballots + @outstanding)
}

// Bounds on the number of seats that are won in this round.
pub fn Projection.fewest_filled(self) -> Int {
  min(@rules.seats, @votes.count(total => @must_have_enough(total)))
}

pub fn Projection.most_filled(self) -> Int {
  min(@rules.seats, @votes.count(total => @may_have_enough(total)))
}

pub fn Projection.may_be_elected(self, rank: Size) -> Bool {
  @best_place(rank) <= @rules.seats and @may_have_enough(@votes[rank])
}

pub fn Projection.label(self, rank: Size) -> Label {
  require rank < @votes.size
  claim never panics

  worst = @worst_place(rank)
  if worst <= @rules.seats and @must_have_enough(@votes[rank]) { return :elected }

  // Each seat that's won outright makes the runoff smaller.
  if @best_place(rank) > @rules.last_surviving_place(@fewest_filled()) { return :eliminated }
  must_survive = worst <= @rules.last_surviving_place(@most_filled())
  if must_survive and not @may_be_elected(rank) { :advancing } else { :undecided }
}
