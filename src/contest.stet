// What a contest is: its seats, and the rule that fills them.

// A number of votes, ballots or voters as it comes in. The limit is more than there are people, and
// keeps totals far from overflowing.
pub type Count = Int where 0 <= it <= 10_000_000_000

// A sum of counts.
pub type Total = Int where it >= 0

pub type Positive = Count where it >= 1
