# Reviews

## 2027-01-09, at ae7ec8e
**No bug found.** The gaps below can hurt a user, but README.md or NOTES.md names each of them.

### What was tried
- 240,000 random contests against a model written for this review, under every rule and margin, with
  corrections, disputes, expected totals and finished lines. Totals, allowances and whether a contest
  is held all matched, and shuffling or doubling a feed changed no output. For 106,000 of them it cast
  every ending. Labels, places and the kind of doubt matched, but for the late calls that README.md lists.
- About 80 odd inputs: repeated and misspelled fields, nulls, fractions, the largest numbers, CR LF,
  bad UTF-8, an 80 MB line, and names with line breaks. Each was read rightly or refused.
- A feed that's cut short, reached through a link or stalled for 70 s, the program's own output as its
  feed, and a full disk.
- 300,000 tied precincts, 500,000 revisions, 100,000 contests, 20,000 tied candidates, and 135
  candidates in 25,000 precincts. Each took under 5 s.
- The library from another project, with 200,000 precincts. The call came on just the finished mark
  that should bring it, a correction took it back, and `Returns` and `Desk` agreed.

### For the owner to decide
Worst first. Unless it says otherwise, each has one seat, plurality, candidates A and B, no margins and
a mail estimate of 0 to 0. West has 1,500 registered, and reports A 600 and B 400. East has 3,000
registered.

1. **A finished line with too high a revision finishes a report that the desk never saw.** East expects
   1,800 to 2,100. Send its revision 1 (900 each), a finished line for revision 2, and then revision 2
   (925 each). A is elected with 0 outstanding, and nothing warns of it. Revision 3 (925 and 1,175)
   then elects B. The ticket says that a line for anything but the current report changes nothing,
   which would leave both undecided with 0 to 250 outstanding. NOTES.md's rule 8 says that order makes
   no difference. Which should give way?
2. **A partly counted precinct with no expected total is taken as complete.** East reports 1 ballot, not
   final, and A is elected by 201, though 2,999 of its voters are unaccounted for. Or East reports 700
   and 1,300, which elects B, and a correction to 5 and 5 elects A at once. Should a count that isn't
   final, or one that shrinks, hold the call?
3. **Empty precincts and remainders aren't allowed for together.** Mail is 0 to 1. East has 950 each, and
   expects at most 2,050. North has 150 registered, no report and no expected total. Calls allow for
   151, and A is elected by 200. East's last 150 and 100 from North then elect B, each within its own
   limit. That's rule 7. Should the floor be added for precincts that have no expected total?
4. **The floor misses a precinct without `registered`.** If East has no such figure, its report of zeros
   that isn't final lets A be elected. So does no report at all, with mail at 0 to 1. Should those be held?
5. **A count that's just at its expected upper limit is taken as complete.** East expects at most 2,100,
   and has 1,050 each, not final. A is elected. One more ballot takes the call back, with up to 899
   outstanding. Should a call at that limit wait for a final report?
6. **A wrong final report or finished line goes unnoticed without an expected total.** East's report of
   zeros is marked finished, and A is elected with none of its 3,000 voters counted. The ticket asks
   for that. Should the output name such a precinct?
7. **The county's own confirmation takes a call back.** East expects 1,800 to 2,100, and its revision 1
   (950 each) is marked finished, so A is elected. The county resends it with `"final": true`, and the
   contest is held, with East's votes out of the totals. Had both copies been final, A would stay
   elected, as rule 13 suggests. Should copies that differ only in `final` agree once they're marked?
8. **Some winners have less than their rule suggests.** With one seat, two votes on a ballot and the
   default majority, 400 votes of 1,000 win outright. A lone candidate meets an inclusive threshold
   with no votes at all. Should either be refused or held?

The owner has already accepted the late calls under a majority rule, and that two thirds can't be
stated exactly. Both are as README.md says.
