# Notes

## Rules that must always hold
1. Nobody is named a winner if the outstanding ballots could still overturn it. The same goes for
   advancing, for being eliminated and for a contest's status.
2. A possible tie at the deciding place stays undecided.
3. Totals are exact. A precinct counts once, by its latest report, in whatever order reports arrive.
4. Nothing is called in a contest whose returns contradict themselves, or that lacks an estimate.
5. No call is made within the newsroom's safety margins.
6. Nobody is called if the voters of the empty precincts, at the newsroom's turnout, could overturn
   the call.
7. Calls allow for the upper estimates with both extras, or for the empty precincts' floor, whichever
   is larger. They never allow for fewer ballots, or for more.
8. The order in which reports arrive makes no difference to the floor.
9. A winner is named as soon as those rules allow.
10. Every undecided candidate comes with a reason.

## Other rules
- A correction replaces the earlier report outright, and doesn't hold the contest. If it leaves the
  precinct with no ballots, the floor covers it, as it does a precinct that hasn't reported.
- An estimate of outstanding ballots stands until the desk replaces it. Reports and registration never
  cut it, so a stale one delays a call.
- A call may be taken back. Labels come from the returns as they now stand, so a correction or a higher
  estimate can turn a winner back to undecided.
- The late calls that README.md lists under a majority rule are accepted.
- A threshold has two decimal places, so two thirds can't be stated exactly.
- With several seats or several votes on a ballot, the default majority is more than half of all votes
  divided by the votes that each ballot may cast. So with one seat and two votes, 400 votes of 1,000
  are a majority. A contest can ask for a share of the `"ballots"` instead.
- Any outstanding ballot may be blank, so the lower estimates never bring a call forward. They're
  only shown, and checked for contradictions.
- `extra_ballots` and the lead margins still apply when the count is complete, so a race that ends
  within them stays undecided.
- Only listed candidates are rivals. With no more candidates than seats, a plurality elects them all
  as soon as the estimates are in, even with no votes.
- With no votes at all, an inclusive threshold is met, and any other is missed.
- A candidate who is sure of either a seat or the runoff, but not of which, is undecided.
- A candidate who misses the threshold is advancing even if nobody is left to oppose them.
- A report that contradicts itself still replaces the earlier one, and its votes show in the totals of
  the held contest. A precinct with two different reports of one revision counts for nobody.
- A precinct with no voters has to send a report of zeros, or the contest is held once every upper
  estimate is zero. That report counts as reporting, even while the precinct is empty.
- An unreadable line, or one that names an unknown contest, precinct or method, stops the command
  before it prints anything. Blank lines are skipped. The library refuses such an update, and changes
  nothing.
- Names are compared exactly. An unknown or repeated JSON field is refused.
- A count or a revision is a whole number from 0 to 10 billion.
- Candidates with equal votes are listed in the order of the setup.
