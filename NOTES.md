# Notes

## Open questions
None.

## Rules that must always hold
1. Nobody is named a winner if the outstanding ballots could still overturn it. The same goes for
   advancing, for being eliminated and for a contest's status.
2. A possible tie at the deciding place stays undecided.
3. Totals are exact. A precinct counts once, by its latest report, in whatever order reports arrive.
   The ballots of a turnout-only report are outstanding, and not counted.
4. Nothing is called in a contest whose returns contradict themselves, or that lacks an estimate.
5. No call is made within the newsroom's safety margins.
6. Nobody is called if it could be overturned by the ballots reported without votes, the other
   remainders and the empty precincts' voters at the newsroom's turnout, all together, with each
   precinct taken once. A final report ends a precinct's emptiness, and an expected total doesn't.
7. Calls allow for the sum of the upper estimates and the upper remainders, with both extras, or for
   the precincts' floor, whichever is larger. They never allow for fewer ballots, or for more.
8. The order of the feed's lines makes no difference to the answer.
9. A winner is named as soon as those rules allow.
10. Every undecided candidate comes with a reason.
11. Nobody is called if it could be overturned by the ballots reported without votes, the unfinished
    precincts reaching their expected upper limits and the methods' upper estimates, all together.
    That's so after any correction.
12. A feed with no expected total, final report, finished line or turnout-only report is answered from
    its estimates and the floor alone.
13. A precinct that's marked finished gets the same answer as if every copy of that revision had been
    sent as final.

## Other rules
- A correction replaces the earlier report outright, and doesn't hold the contest. If it leaves the
  precinct with no votes and isn't final, the floor covers it, as it does one that hasn't reported.
- Any vote in a report keeps it from being turnout only, even one for a name that isn't a candidate.
  A held contest's count of ballots leaves out the turnout-only ones too.
- A finished line makes the precinct's report of that revision final while it's the current one, and
  leaves its figures and its revision. It does nothing to any other report. If it comes before its
  report, it waits for it.
- Copies of one revision that differ only in `final` agree once that revision is marked finished.
  Unmarked, they're disputed, and a mark settles no other difference.
- A finished line can't be withdrawn. Only a report with a higher revision reopens the precinct.
- A method's estimate stands until the desk replaces it. Reports, expected totals and registration
  never cut it, so a stale one delays a call.
- An expected total can be revised, but not withdrawn.
- A precinct whose expected total is disputed still has one, so it isn't also held for not reporting.
- Every hold that applies to an expected total is listed. The check against the contest's registered
  voters waits while an estimate, or an unfinished precinct's expected total, is disputed.
- A report's holds for an unknown candidate, and for a candidate with more votes than ballots, are
  sorted by the candidate's name, compared by code point. For one name, the unknown one is first.
- A call may be taken back. Labels come from the returns as they now stand, so a correction or a higher
  estimate can turn a winner back to undecided.
- The late calls that README.md lists under a majority rule are accepted.
- A threshold has two decimal places, so two thirds can't be stated exactly.
- With several seats or several votes on a ballot, the default majority is more than half of all votes
  divided by the votes that each ballot may cast. So with one seat and two votes, 400 votes of 1,000
  are a majority. A contest can ask for a share of the `"ballots"` instead.
- Any outstanding ballot may be blank, so the lower limits never bring a call forward. They're only
  shown, and checked for contradictions.
- `extra_ballots` and the lead margins still apply when the count is complete, so a race that ends
  within them stays undecided.
- Only listed candidates are rivals. With no more candidates than seats, a plurality elects them all
  as soon as the estimates are in, even with no votes.
- With no votes at all, an inclusive threshold is met, and any other is missed.
- If no share of the outstanding ballots would make a candidate sure of the threshold, they're "too close"
  to it only while calls allow for 0 ballots. Otherwise they "may still meet" it. In the library those are
  `:threshold_unsure(none)` and `:threshold_never_sure`.
- A candidate who is sure of either a seat or the runoff, but not of which, is undecided.
- A candidate who misses the threshold is advancing even if nobody is left to oppose them.
- A report that contradicts itself still replaces the earlier one, and its votes show in the totals of
  the held contest. A precinct with two different reports of one revision counts for nobody, and
  isn't final.
- A precinct with no voters needs a report of zeros or an expected total, or the contest is held once
  every method's upper estimate is zero. That report counts as reporting, even while the precinct is
  empty. An expected total doesn't.
- An unreadable line, or one that names an unknown contest, precinct or method, stops the command
  before it prints anything. Blank lines are skipped. The library refuses such an update, and changes
  nothing.
- Names are compared exactly. An unknown or repeated JSON field is refused.
- A count or a revision is a whole number from 0 to 10 billion.
- Candidates with equal votes are listed in the order of the setup.
