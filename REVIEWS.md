# Reviews
The owner has decided every gap below. Gaps 3, 7 and 9 are mended, and so is the first reason in 11.
README.md warns of 10, and the rest are accepted as they are.

## 2027-01-09, at ae7ec8e
**No bug found.** The gaps below can hurt a user, but README.md or NOTES.md names each of them.

### What was tried
- 240,000 random contests against a model written for this review, under every rule and margin, with
  corrections, disputes, expected totals and finished lines. Totals, allowances and whether a contest
  is held all matched, and shuffling or doubling a feed changed no output. For 106,000 of them it cast
  every ending. Labels, places and the kind of doubt matched, but for the late calls that README.md lists.
- About 80 odd inputs: repeated and misspelled fields, nulls, fractions, the largest numbers, CR LF,
  bad UTF-8, an 80 MB line, and names with line breaks. Each was read rightly or refused.
- A feed that's cut short, reached through a link or stalled for 70 s, the program's own output as its
  feed, and a full disk.
- 300,000 tied precincts, 500,000 revisions, 100,000 contests, 20,000 tied candidates, and 135
  candidates in 25,000 precincts. Each took under 5 s.
- The library from another project, with 200,000 precincts. The call came on just the finished mark
  that should bring it, a correction took it back, and `Returns` and `Desk` agreed.

### For the owner to decide
Worst first. Unless it says otherwise, each has one seat, plurality, candidates A and B, no margins and
a mail estimate of 0 to 0. West has 1,500 registered, and reports A 600 and B 400. East has 3,000
registered.

1. **A finished line with too high a revision finishes a report that the desk never saw.** East expects
   1,800 to 2,100. Send its revision 1 (900 each), a finished line for revision 2, and then revision 2
   (925 each). A is elected with 0 outstanding, and nothing warns of it. Revision 3 (925 and 1,175)
   then elects B. The ticket says that a line for anything but the current report changes nothing,
   which would leave both undecided with 0 to 250 outstanding. NOTES.md's rule 8 says that order makes
   no difference. Which should give way?
2. **A partly counted precinct with no expected total is taken as complete.** East reports 1 ballot, not
   final, and A is elected by 201, though 2,999 of its voters are unaccounted for. Or East reports 700
   and 1,300, which elects B, and a correction to 5 and 5 elects A at once. Should a count that isn't
   final, or one that shrinks, hold the call?
3. **Empty precincts and remainders aren't allowed for together.** Mail is 0 to 1. East has 950 each, and
   expects at most 2,050. North has 150 registered, no report and no expected total. Calls allow for
   151, and A is elected by 200. East's last 150 and 100 from North then elect B, each within its own
   limit. That's rule 7. Should the floor be added for precincts that have no expected total?
4. **The floor misses a precinct without `registered`.** If East has no such figure, its report of zeros
   that isn't final lets A be elected. So does no report at all, with mail at 0 to 1. Should those be held?
5. **A count that's just at its expected upper limit is taken as complete.** East expects at most 2,100,
   and has 1,050 each, not final. A is elected. One more ballot takes the call back, with up to 899
   outstanding. Should a call at that limit wait for a final report?
6. **A wrong final report or finished line goes unnoticed without an expected total.** East's report of
   zeros is marked finished, and A is elected with none of its 3,000 voters counted. The ticket asks
   for that. Should the output name such a precinct?
7. **The county's own confirmation takes a call back.** East expects 1,800 to 2,100, and its revision 1
   (950 each) is marked finished, so A is elected. The county resends it with `"final": true`, and the
   contest is held, with East's votes out of the totals. Had both copies been final, A would stay
   elected, as rule 13 suggests. Should copies that differ only in `final` agree once they're marked?
8. **Some winners have less than their rule suggests.** With one seat, two votes on a ballot and the
   default majority, 400 votes of 1,000 win outright. A lone candidate meets an inclusive threshold
   with no votes at all. Should either be refused or held?

The owner has already accepted the late calls under a majority rule, and that two thirds can't be
stated exactly. Both are as README.md says.

## 2027-01-09, second review, at 5487b2b
**No bug found.** This one looked where the first didn't, and found five more gaps for the owner.

### What was tried
- 75,000 random contests, over half of them held, against a new model of the holds. The wording, figures
  and order of every hold matched, and so did the count of precincts reporting.
- 22,500 more, with up to seven candidates and four seats, casting every ending. Statuses and labels
  matched, but for the late calls that README.md lists. Whoever could either win or miss the threshold,
  or could be eliminated, had a reason that said so. For all 97,500, the text agreed with the JSON.
- About 90 more odd inputs: one rule's fields under another, names repeated by a `\u` escape, percentages
  with exponents or in quotes, byte-order marks, UTF-16, and names that are blank, right-to-left or the
  same as a field's. Each was read rightly or refused. README.md's examples run as shown.
- A feed that's renamed over, truncated, rewritten, added to or deleted during the read, a signal, a reset
  socket, closed streams and wrong arguments. None gave labels from part of a feed.
- 1,100 candidates for 93 seats in 600 precincts, a million finished lines, 9,429 methods revised 30
  times, and 6.75 million holds. Each took under 4 s. 200,000 methods took 50 s, but no real contest has
  that many ways of voting.
- The library from another project: a setup and updates saved as JSON and read back, a copied `Desk`, and
  an assessment after each of 10,000 reports. The call came on the right report, and then stood.

### For the owner to decide
Worst first, and numbered on from the first review's. The contest is the same as there, unless it says
otherwise. The first two can name the wrong winner, and README.md's Limits mentions neither.

9. **Ballots that are reported before their votes are taken as blank.** East expects 1,800 to 2,100, and
   reports 2,000 ballots with 0 votes for each, not final, as a county might if it posts turnout first.
   That ends its emptiness and cuts its remainder to 100, so A is elected, with no warning. Revision 2 has
   the same 2,000 ballots, with A 700 and B 1,300, and elects B. Should a report that has ballots but no
   votes, and isn't final, hold the contest or leave the precinct empty?
10. **A report with too high a revision hides the county's corrections.** East's report of 950 each is
    mistyped as revision 11. The county's final revision 2 has A 700 and B 1,300, and the desk marks it
    finished. Both lines are ignored, and A stays elected, though B won. The highest revision counts, as
    README.md says, but the output never shows which one that is. Should it, or should it warn of a final
    report that's been outranked by one that isn't?
11. **Two reasons can mislead under a majority rule, if there are several seats or votes.** The labels
    are right in both examples, which have two seats and one report of 1,000 ballots.
    - A has 900, B 800, C 200 and D 100, and mail is 0 to 700. D "is too close to the threshold", with
      100 votes against a threshold of 500. Should it say that no share of the ballots would make D sure?
    - A has 550, B 450 and C 300, under a majority of the `"ballots"`, and mail is 0 to 200. One of B's
      reasons is "A could still win outright", though B is sure of at least the runoff, whatever A does.
      Should that be left out?
12. **Some complete counts are never called.** With West alone, 1,000 registered, a final report and
    `extra_ballots` of 200, A's 600 to 400 "could end in a tie", though every voter has voted. And a final
    report of 4 ballots from 3 registered, as same-day registration can give, holds the whole contest until
    the setup is edited. Should the desk be able to release either from the feed?
13. **A lone candidate can be sent to a runoff, or elected before the polls close.** A has 400 votes on
    1,000 ballots, under a majority of the `"ballots"`, and "the field for the next round is set". Under
    plurality, a lone A is elected with no reports at all, once mail is 0 to 4,000. NOTES.md gives both
    rules. Should an unopposed candidate have a label of their own?
