# Notes

## Open questions
- **Should a correction that takes ballots out of the count hold the contest?** Here it doesn't, and
  the desk has to raise the estimate first. Say B has won by 1,700 to 1,300, and a precinct withdraws
  its 2,000 ballots to count them again. Until the estimate is raised, A is named by 600 to 400. A
  hold would need a way to tell which estimate came after which report, and the feed has none.
- **Should a precinct that hasn't reported hold a call that its voters could overturn?** Here the
  estimates are trusted unless they're all zero. With one mail ballot outstanding, a lead of 60 to 40
  wins while a precinct of 90,000 registered voters is still out. Allowing for all of those voters
  would be safer, but would overrule the desk's estimates, and delay most calls until it reports.
- **Should reports and registration cut the estimate of outstanding ballots?** Here they don't. An
  estimate stands until the desk replaces it, even one above the voters who are left, so a stale one
  delays a call.
- **May a runoff for several seats be called late?** Here it can be, as README.md lists, because each
  candidate's chance of a majority is judged alone. With two seats and votes of 4,900, 4,900, 4,100,
  3,100 and 3,000, a runoff that includes the third candidate is certain once 200 ballots are left,
  and is called at 133. Until then the reason given is that a leader could win outright, which is true
  but wouldn't matter. An exact call would have to weigh the candidates' chances together.
- **Does any contest need a threshold such as two thirds?** A percentage has two decimal places, so it
  can't be stated. 66.66 elects 19,999 of 30,000, and 66.67 sends 2,000 of 3,000 to a runoff.
- **What is a majority in a contest with several seats?** States differ. By default it's more than
  half of all votes divided by the votes that each ballot may cast. A contest can ask for a share of
  the ballots cast instead. The default also applies to one seat with two votes on a ballot, where
  400 votes of 1,000 are then a majority.
- **May a call be taken back?** Here it is. Labels come from the returns as they now stand, so a
  correction or a higher estimate can turn a winner back to undecided.

## Rules that must always hold
1. Nobody is named a winner if the outstanding ballots could still overturn it. The same goes for
   advancing, for being eliminated and for a contest's status.
2. A possible tie at the deciding place stays undecided.
3. Totals are exact. A precinct counts once, by its latest report, in whatever order reports arrive.
4. Nothing is called in a contest whose returns contradict themselves, or that lacks an estimate.
5. No call is made within the newsroom's safety margins.
6. A winner is named as soon as those rules allow.
7. Every undecided candidate comes with a reason.

## Other rules
- Any outstanding ballot may be blank, so the lower estimates never bring a call forward. They're
  only shown, and checked for contradictions.
- `extra_ballots` and the lead margins still apply when the count is complete, so a race that ends
  within them stays undecided.
- Only listed candidates are rivals. With no more candidates than seats, a plurality elects them all
  as soon as the estimates are in, even with no votes.
- With no votes at all, an inclusive threshold is met, and any other is missed.
- A candidate who is sure of either a seat or the runoff, but not of which, is undecided.
- A candidate who misses the threshold is advancing even if nobody is left to oppose them.
- A report that contradicts itself still replaces the earlier one, and its votes show in the totals of
  the held contest. A precinct with two different reports of one revision counts for nobody.
- A precinct with no voters has to send a report of zeros.
- An unreadable line, or one that names an unknown contest, precinct or method, stops the command
  before it prints anything. Blank lines are skipped. The library refuses such an update, and changes
  nothing.
- Names are compared exactly. An unknown or repeated JSON field is refused.
- A count or a revision is a whole number from 0 to 10 billion.
- Candidates with equal votes are listed in the order of the setup.
