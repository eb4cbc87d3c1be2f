# Notes

## Open questions
- **Should a precinct report use up the estimate of outstanding ballots?** Here it doesn't. An
  estimate stands until the desk replaces it, so a stale one delays a call. But if a correction takes
  ballots out of the count to be counted again, the desk has to raise the estimate with it.
- **What is a majority in a contest with several seats?** States differ. By default it's more than
  half of all votes divided by the votes that each ballot may cast. A contest can ask for a share of
  the ballots cast instead.
- **May a call be taken back?** Here it is. Labels come from the returns as they now stand, so a
  correction or a higher estimate can turn a winner back to undecided.

## Rules that must always hold
1. Nobody is named a winner if the outstanding ballots could still overturn it. The same goes for
   advancing, for being eliminated and for a contest's status.
2. A possible tie at the deciding place stays undecided.
3. Totals are exact. A precinct counts once, by its latest report, in whatever order reports arrive.
4. Nothing is called in a contest whose returns contradict themselves, or that lacks an estimate.
5. No call is made within the newsroom's safety margins.
6. A winner is named as soon as those rules allow.
7. Every undecided candidate comes with a reason.

## Other rules
- Any outstanding ballot may be blank, so the lower estimates never bring a call forward. They're
  only shown, and checked for contradictions.
- `extra_ballots` and the lead margins still apply when the count is complete, so a race that ends
  within them stays undecided.
- Only listed candidates are rivals. With no more candidates than seats, a plurality elects them all
  as soon as the estimates are in, even with no votes.
- A candidate who is sure of either a seat or the runoff, but not of which, is undecided.
- A candidate who misses the threshold is advancing even if nobody is left to oppose them.
- A report that contradicts itself still replaces the earlier one, and its votes show in the totals of
  the held contest. A precinct with two different reports of one revision counts for nobody.
- A precinct with no voters has to send a report of zeros.
- An unreadable line, or one that names an unknown contest, precinct or method, stops the command
  before it prints anything. Blank lines are skipped. The library refuses such an update, and changes
  nothing.
- Names are compared exactly. An unknown or repeated JSON field is refused.
- A count or a revision is a whole number from 0 to 10 billion.
- Candidates with equal votes are listed in the order of the setup.
