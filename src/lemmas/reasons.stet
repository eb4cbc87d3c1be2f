// Why the obstacles are complete, and why their figures are right.
part of obstacles

// If the runoff's size is open, the first candidate who isn't sure of the threshold could win.
proof fn an_open_runoff_has_a_cause(now: Projection) {
  spec settled = now.fewest_filled()
  claim settled <= now.most_filled()
  claim if settled < now.most_filled() { settled < now.votes.size and now.may_be_elected(settled) }

  prove every total in now.votes {
    if now.must_have_enough(total) { now.may_have_enough(total) }
  }

  if settled < now.most_filled() {
    prove every i in settled..now.votes.size { now.votes[i] <= now.votes[settled] }
    prove every i in settled..now.votes.size {
      if now.may_have_enough(now.votes[i]) { now.may_have_enough(now.votes[settled]) }
    }

    a_count_needs_items(now.votes, settled, total => now.may_have_enough(total))
    prove now.may_have_enough(now.votes[settled])
    prove now.best_place(settled) <= settled + 1
  }
}

proof fn a_count_needs_items(votes: [Total], at: Int, is_counted: fn(Total) -> Bool) {
  require 0 <= at <= votes.size
  claim votes.count(is_counted) <= at or any i in at..votes.size { is_counted(votes[i]) }
}

// If enough candidates are sure of the threshold to fill the seats, whoever could take a seat from
// one of them could meet it too.
proof fn a_challenger_may_have_enough(now: Projection, rank: Size) {
  require rank < now.votes.size
  claim if now.fewest_filled() == now.rules.seats and now.best_place(rank) <= now.rules.seats {
    now.may_have_enough(now.votes[rank])
  }

  prove every total in now.votes {
    if now.must_have_enough(total) and total <= now.votes[rank] + now.outstanding + now.margin {
      now.may_have_enough(now.votes[rank])
    }
  }
}
