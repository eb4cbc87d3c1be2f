# Notes

## Open questions
None.

## Rules that must always hold
README.md defines the terms.

1. No label or status is given if the ballots that calls allow for could overturn it, even after a
   correction. Those cover all the precincts' upper remainders, together with either the methods' upper
   estimates, or the empty precincts' voters at the newsroom's turnout, with each precinct taken once.
2. Calls allow for the sum of the upper estimates and the upper remainders, with both extras, or for
   the floor, whichever is larger. They never allow for fewer ballots, or for more.
3. A possible tie at the deciding place stays undecided, and no call is made within the newsroom's safety
   margins.
4. Nothing is called in a contest whose returns contradict themselves, or that lacks an estimate.
5. A winner is named as soon as those rules allow.
6. Every undecided candidate comes with a reason, which in a held contest is its holds.
7. Totals are exact, and a precinct counts once, by its latest report. The ballots of a turnout-only report
   are outstanding, and not counted.
8. The order of the feed's lines makes no difference to the answer.
9. A precinct that's marked finished gets the same answer as if every copy of that revision had been
   sent as final.

## Other rules
These are the ones that neither SPEC.md nor README.md gives.

### Input
- Names are compared exactly. An unknown or repeated JSON field is refused, and blank lines are skipped.
- A count or a revision is a whole number from 0 to 10 billion.
- An expected total can be revised, but not withdrawn.

### The count
- Any vote in a report keeps it from being turnout only, even one for a name that isn't a candidate.
  A held contest's count of ballots leaves out the turnout-only ones too.
- A report that contradicts itself still replaces the earlier one, and its votes show in the totals of
  the held contest. A precinct with two different reports of one revision counts for nobody, and
  isn't final.
- A report of zeros counts as reporting, even while the precinct is empty. An expected total doesn't.

### Holds
- Even a precinct with no voters needs a report or an expected total, once every method's upper estimate
  is zero. One whose expected total is disputed still has one, so it isn't also held for not reporting.
- Every hold that applies to an expected total is listed. The check against the contest's registered
  voters waits while an estimate, or an unfinished precinct's expected total, is disputed.
- A report's holds for an unknown candidate, and for a candidate with more votes than ballots, are
  sorted by the candidate's name, compared by code point. For one name, the unknown one is first.

### Calls and reasons
- Any outstanding ballot may be blank, so the lower limits never bring a call forward. They're only
  shown, and checked for contradictions.
- `extra_ballots` and the lead margins still apply when the count is complete, so a race that ends
  within them stays undecided.
- Only listed candidates are rivals. With no more candidates than seats, a plurality elects them all
  as soon as the estimates are in, even with no votes.
- With no votes at all, an inclusive threshold is met, and any other is missed.
- A candidate who is sure of either a seat or the runoff, but not of which, is undecided.
- A candidate who misses the threshold is advancing even if nobody is left to oppose them.
- In the library, "too close to the threshold" is `:threshold_unsure(none)`, and "may still meet the
  threshold" is `:threshold_never_sure`.
