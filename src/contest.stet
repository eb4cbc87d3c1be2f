// What a contest is: its seats, and the rule that fills them.
import json { Json }

// A number of votes, ballots or voters as it comes in. The limit is more than there are people, and
// keeps totals far from overflowing.
pub type Count = Int where 0 <= it <= 10_000_000_000

// A sum of counts. It would take a hundred million of the largest to reach this limit.
pub type Total = Int where 0 <= it <= 1_000_000_000_000_000_000

pub type Positive = Count where it >= 1

pub type Percent = Decimal(2) where 0 <= it <= 100

// 100% in a Percent's `units`, which are ten-thousandths of the whole.
pub const hundred_percent = 10_000

// The spec functions use that number too, so this keeps a slip in it from fooling them.
claim every percent: Percent { (percent == 100) == (percent.units == hundred_percent) }

pub type Rule =
  | plurality           // The leaders take the seats.
  | majority(Majority)  // Leaders who meet a threshold take seats, and the rest go to a runoff.
  | primary(Primary)    // Nobody is elected, and the leaders advance.

pub Rule is Json { tag = :member("type") }

pub data Majority {
  percent: Percent = 50,
  of: Base = :votes,
  inclusive: Bool = false,  // whether exactly `percent` is enough
  advance_per_seat: Positive = 2,
}

// What a threshold is a share of. `votes` is all candidates' votes, divided by the votes that one
// ballot may cast. `ballots` includes the blank ones.
pub type Base = votes | ballots

pub data Primary { advance_per_seat: Positive = 2 }

pub data Rules { seats: Positive, votes_per_ballot: Positive, rule: Rule }

// Whether `votes` is enough for a candidate who places high enough to be elected in this round.
pub fn Rules.is_enough(self, votes: Int, all_votes: i128, ballots: Int) -> Bool {
  match @rule {
    :plurality => true
    :primary(_) => false
    :majority(majority) => {
      // Both sides are scaled to whole numbers, so that nothing is rounded.
      base = match majority.of {
        :votes => all_votes
        :ballots => i128(ballots) * @votes_per_ballot
      }

      share = i128(votes) * @votes_per_ballot * hundred_percent
      threshold = base * majority.percent.units
      if majority.inclusive { share >= threshold } else { share > threshold }
    }
  }
}

// The lowest place that isn't eliminated, if `filled` seats are won in this round.
pub fn Rules.last_surviving_place(self, filled: Int) -> i128 {
  advance_per_seat = match @rule {
    :plurality => 1
    :majority(majority) => majority.advance_per_seat
    :primary(primary) => primary.advance_per_seat
  }

  filled + i128(@seats - filled) * advance_per_seat
}

pub type Names = List<Text>
  where not it.is_empty(), "can't be empty",
    Set.of(it).size == it.size, "can't have the same name twice"

pub data Precinct { registered: Count? = none }

pub data Contest {
  seats: Positive,
  votes_per_ballot: Positive? = none,  // one for each seat, unless this says otherwise
  rule: Rule,
  candidates: Names,
  methods: Names,  // Each way of voting needs an estimate of its outstanding ballots.
  precincts: Map<Text, Precinct>,
}

internal fn Contest.rules(self) -> Rules {
  claim result.seats == @seats and result.rule == @rule
  claim result.votes_per_ballot == (@votes_per_ballot else @seats)

  Rules { seats: @seats, votes_per_ballot: @votes_per_ballot else @seats, rule: @rule }
}

// Returns none unless every precinct's registration is known.
pub fn Contest.registered(self) -> Total? {
  claim (result is not none) == @precincts.values().all(precinct => precinct.registered is not none)
  claim if result is some(total) {
    total == @precincts.values().sum(precinct => precinct.registered else 0)
  }

  var total = 0
  for _, precinct in @precincts { total += try precinct.registered }
  total
}
