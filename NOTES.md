# Notes

## Open questions
- **Should a precinct report use up the estimate of outstanding ballots?** Here it doesn't. An
  estimate stands until the desk replaces it, so a stale one delays a call. But if a correction takes
  ballots out of the count to be counted again, the desk has to raise the estimate with it.
- **What is a majority in a contest with several seats?** States differ. By default it's more than
  half of all votes divided by the votes that each ballot may cast. A contest can ask for a share of
  the ballots cast instead.
- **May a call be taken back?** Here it is. Labels come from the returns as they now stand, so a
  correction or a higher estimate can turn a winner back to undecided.

## Rules that must always hold
1. Nobody is named a winner if the outstanding ballots could still overturn it. The same goes for
   advancing and for being eliminated.
2. A possible tie at the deciding place stays undecided.
3. Totals are exact. A precinct counts once, by its latest report, in whatever order reports arrive.
4. Nothing is called in a contest whose returns contradict themselves, or that lacks an estimate.
5. No call is made within the newsroom's safety margins.
6. A winner is named as soon as those rules allow.
7. Every undecided candidate comes with a reason.
