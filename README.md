# Ready to Call the Race

Tells a newsroom when election returns meet its standard for naming a winner or a runoff. It checks
the returns for contradictions, bounds each candidate's finish, labels them **elected**,
**advancing**, **eliminated** or **undecided**, and says what still prevents a call. It's a Stet
library with a small command.

## The command

    stet build src/callrace/main.stet -o tmp/callrace
    tmp/callrace demo/setup.json demo/feed.jsonl
    tmp/callrace --json demo/setup.json < demo/feed.jsonl

The first run prints [demo/expected.txt](demo/expected.txt), which begins:

    Mayor: not ready to call
      10,000 ballots counted, from 2 of 2 precincts.
      300 to 500 outstanding. Calls allow for 550, and a margin of 53 votes.
      Candidate  Label       Votes  At most  Place
      Alvarez    undecided   4,950    5,500  1
      Brooks     undecided   3,500    4,050  2
      Chen       eliminated  1,470    2,020  3
      - Alvarez: Needs 339 of the outstanding ballots to be sure of the threshold.
      - Brooks: Alvarez could still win outright.

In JSON, a contest's `status` is `won`, `field_set` (everyone who advances is known),
`runoff_certain` (but not who's in it), `undecided` or `held`. The command exits with 0 if it printed
labels, even for held contests, with 2 if any input can't be used, and with 3 if output was lost.

### The setup
[demo/setup.json](demo/setup.json) has `margins`, and `contests` by name. A contest has:

| Field | Meaning |
|-|-|
| `seats` | How many are to be filled |
| `votes_per_ballot` | How many candidates one ballot may name. The default is `seats` |
| `rule` | One of the three below |
| `candidates` | Everyone who can get a valid vote, including write-ins |
| `methods` | The ways of voting. Each needs an estimate, even if it's zero |
| `precincts` | By name, each with an optional number of `registered` voters |

- `{"type": "plurality"}`: the leaders take the seats.
- `{"type": "majority"}`: leaders with more than `percent` (50) take seats, or with exactly that if
  `inclusive` is true. It's a share `of` the `"votes"` (all votes divided by `votes_per_ballot`, the
  default) or the `"ballots"` (blanks included). For each seat that's left, the next
  `advance_per_seat` (2) go to a runoff.
- `{"type": "primary"}`: nobody is elected, and `advance_per_seat` (2) advance for each seat.

Unless it's given, `turnout_percent` is 100 and every other margin is 0. Percentages have up to two
decimal places, and the ballots or votes that they come to are rounded up.

| Margin | Meaning |
|-|-|
| `extra_ballots`, `extra_percent` | Both are added to the sum of the upper estimates and the upper remainders |
| `lead_votes`, `lead_percent` | The larger is the margin. Even at worst, the gap to a rival has to exceed it, and a total that's off by that much has to stay on its side of the threshold. The percentage is of the most ballots that the contest could end with |
| `turnout_percent` | The highest turnout to allow for in empty precincts |

A precinct is *empty* while it has `registered` above 0, no ballots counted and no final report. A report
that's [turnout only](#turnout-before-votes) leaves it empty.

The *floor* goes by precinct. Take each one's upper [remainder](#expected-totals), or 0 if it has none. If
it's empty, take `turnout_percent` of its registered voters instead, where that's larger. The floor is the
sum, rounded up once. Calls allow for the floor, or for the upper estimates and remainders with both
extras, whichever is larger. What's shown as outstanding has neither the floor nor the extras. When the
floor is strictly larger, the text says why:

      0 to 1 outstanding. Calls allow for 90,000, and a margin of 0 votes.
      That's raised for 1 precinct with 90,000 registered and no ballots counted.

The `allowance`, in JSON and in the library, then has `raised_for`, with the names of all the empty
`precincts` in the setup's order, and the sum of their `registered` voters.

### The feed
Each line is a precinct's whole count so far, an estimate of one method's outstanding ballots, a
precinct's [expected total](#expected-totals), or word that it has [finished](#finished-precincts):

    {"type": "report", "contest": "Sheriff", "precinct": "South", "revision": 2, "ballots": 4000, "votes": {"Hale": 2600, "Ito": 1400}}
    {"type": "estimate", "contest": "Sheriff", "method": "mail", "revision": 2, "lower": 0, "upper": 40}

The highest `revision` counts, wherever it comes in the feed. Add these two lines to the demo's feed,
and Hale is elected. A contest is held, with every candidate undecided, while:

- a method has no estimate, or its lower limit is above its upper one
- two different reports, estimates or expected totals share the highest revision, unless they're reports
  that differ only in `final`, and that revision is marked finished
- a report leaves out a candidate, names an unknown one, has more votes than its ballots can hold, or
  has more ballots than registered voters
- an expected total's lower limit is above its upper one, or above the precinct's registered voters,
  even if the report is final
- a precinct is over its expected total, and has no figure for registered voters
- a report is final with fewer ballots than the lower limit of its expected total
- a precinct hasn't reported and has no expected total, though every method's upper estimate is zero
- the count, the lower estimates and the lower remainders exceed the contest's registered voters, if
  all of those are known.

### Expected totals
A precinct's *expected total* is all the ballots that its report will end with, counted yet or not.
Give it once, and the reports count it down. Its revisions are separate from theirs. A report has
`"final": true` when the precinct has finished counting, and a higher revision can reopen it.

| The count of ballots in its report, or 0 with none | A precinct's *remainder* |
|-|-|
| is final | Nothing, even above the upper limit |
| is at or below the upper limit | Each limit less the count, and never below 0. Registration doesn't cut it |
| is above it, so the precinct is *over* | From 0 to its registered voters less the count |

A remainder also has any ballots that are [turnout only](#turnout-before-votes). The remainders are added
to the methods' estimates, and that sum is shown as outstanding. Every method still needs an estimate,
and nothing cuts it. So **it need only cover the ballots that no report or expected total includes,**
such as late mail, and it can be zero.

[demo/night.jsonl](demo/night.jsonl) is a night that's run this way. The desk sends the first three
lines before the polls close, and retypes nothing:

    {"type": "estimate", "contest": "Mayor", "method": "mail", "revision": 1, "lower": 20, "upper": 50}
    {"type": "expected", "contest": "Mayor", "precinct": "West", "revision": 1, "lower": 900, "upper": 1100}
    {"type": "expected", "contest": "Mayor", "precinct": "East", "revision": 1, "lower": 1800, "upper": 2100}
    {"type": "report", "contest": "Mayor", "precinct": "East", "revision": 1, "ballots": 1200, "votes": {"A": 700, "B": 500}}
    {"type": "report", "contest": "Mayor", "precinct": "West", "revision": 1, "ballots": 1000, "votes": {"A": 600, "B": 400}, "final": true}
    {"type": "report", "contest": "Mayor", "precinct": "East", "revision": 2, "ballots": 1900, "votes": {"A": 1050, "B": 850}}
    {"type": "report", "contest": "Mayor", "precinct": "East", "revision": 3, "ballots": 2000, "votes": {"A": 1100, "B": 900}, "final": true}

| After line | Outstanding | Calls allow for | A leads by | Mayor |
|-|-|-|-|-|
| 3 | 2,720 to 3,250 | 4,500, the floor | 0 | not ready to call |
| 4 | 1,520 to 2,050 | 2,400, the floor | 200 | not ready to call |
| 5 | 620 to 950 | 950 | 400 | not ready to call |
| 6 | 20 to 250 | 250 | 400 | won |
| 7 | 20 to 50 | 50 | 400 | won |

`head -n 4 demo/night.jsonl | tmp/callrace demo/night.json` says where the ballots are:

      1,520 to 2,050 outstanding. Calls allow for 2,400, and a margin of 0 votes.
      That's raised for 1 precinct with 1,500 registered and no ballots counted.
      Still to count in 2 precincts: West (900 to 1,100), East (600 to 900).

That's the precincts whose upper remainder is above 0, largest first, with ties in the setup's order.
The text names three at most. The `allowance` has them all as `remaining`, each with its `precinct`,
`lower`, `upper` and `over`. If there are none, JSON leaves it out, and the library's list is empty.

### Finished precincts
If a county's reports don't say that they're final, the desk can say so, without retyping one. All four
fields are needed, and the `revision` is that of the report that the desk is looking at:

    {"type": "finished", "contest": "Mayor", "precinct": "East", "revision": 2}

While that's the precinct's current report, it's final, with the same figures and revision. Put this
line in place of the night's last, and 20 to 50 are outstanding, on East's 1,900 ballots.

A report with a higher revision reopens the precinct. The line does nothing to a report of any other
revision, and isn't an error if there's none of its own. Like any line, it counts wherever it comes in the
feed, even before its report.

Copies of the marked revision agree if they differ only in `final`, so the county can confirm a finished
report by sending it again as final. The line settles no other difference.

### Turnout before votes
A current report is *turnout only* if it isn't final, and has ballots but no vote for anyone. Its ballots
are left out of the ballots counted, and are added to both limits of the precinct's remainder. With no
expected total, they're its whole remainder, and it isn't over. So if East expects 1,800 to 2,100, and
reports 2,000 ballots with no votes, it has 2,000 to 2,100 still to count.

The precinct counts as reporting, and the holds go by all of the report's ballots, as does being over.
Once the report is final or marked finished, its ballots are counted as blanks.

## The library
In your own project, run `stet add DIR newsroom/callrace`, where DIR is this folder, and write
`import newsroom/callrace`. [callrace.stet](callrace.stet) lists what it offers.

For one contest, fill a `Returns` and pass it to `assess`, as [demo/library.stet](demo/library.stet)
does. `add_expected` gives it a precinct's expected total. A `Report` may be `final`, or
`mark_finished(precinct, revision)` makes it so. For an election, a `Desk` takes the setup and the
feed's updates, which `read_setup` and `read_update` get from JSON. Holds and obstacles come back as
data, and print as sentences.

## What's proved
The proofs run from the setup and the updates, once they've been read, to the assessments that are
about to be printed.

An *ending* is any way that the count could finish, with no more new ballots than "Calls allow for".
A tie may go either way, and so may a gap to a rival or to the threshold that's within the margin.
**Nothing proves that the real count stays within that many ballots.** See [Limits](#limits).

**The calls** (src/published.stet, src/guarantees.stet)
- The label beside a name is undecided, or else it's what happens to that candidate in every ending.
  So a possible tie at the deciding place is undecided, and there are never more winners than seats.
- No label can be overturned by the ballots that were reported without votes, and all those that would
  bring the unfinished precincts to their expected upper limits (or to their registered voters, if
  they're over), together with either of these. That's so for the labels after any correction too.
  **But with both of them, one can be overturned.**
  - The voters of the empty precincts, at the newsroom's turnout, whatever the estimates say. An empty
    precinct is taken once, by its voters or its ballots, whichever are more.
  - The methods' upper estimates.
- Unless the contest is held, a candidate who isn't named a winner misses the seat in some ending.
- No ending overturns a status. If it's `won`, today's leaders take the seats and nobody advances. If
  it's `field_set`, someone advances and every label stands. If it's `runoff_certain`, a seat is left
  for a runoff. It's `won` or `field_set` as soon as nobody is undecided.
- A candidate finishes within the places and the votes that are shown.

**The figures behind them** (src/assessment.stet, src/returns.stet, src/holds.stet, src/desk.stet,
src/arrival.stet)
- Every candidate is listed once. Their votes, and the count of ballots, are the exact sums of the
  current reports of the contest's precincts. The count leaves out ballots that are turnout only.
- The outstanding ballots are the exact sum of the methods' estimates and the precincts'
  [remainders](#expected-totals).
- Calls allow for the most outstanding ballots plus both extras, or for the floor if that's larger.
  That figure and the margin are exactly as [the setup](#the-setup) describes.
- Unless the contest is held, `remaining` has each precinct whose upper remainder is above 0 once, with
  its own figures, and the largest first.
- Unless the contest is held, `raised_for` is there if and only if the floor is strictly larger. It has
  just the empty precincts, in the setup's order, and the exact sum of their registered voters.
- The order of a contest's lines makes no difference to its votes, ballots, outstanding ballots, empty
  precincts or floor.
- A contest is held, with everyone undecided, if and only if it has one of the faults that are listed
  under [The feed](#the-feed).
- An update changes only the precinct or method that it names, in the contest that it names. It's
  refused if and only if the setup has no such name, and then it changes nothing.
- A higher revision replaces a report, an estimate or an expected total, a lower one changes nothing,
  and a different one of the same revision is disputed, but for the finished line below. Two for the
  same precinct or method leave the same figures in either order, and a repeat changes nothing.
- A finished line makes the report that it names final while that's the current one, even if the line
  came first. It changes no other report. The votes, ballots, outstanding ballots, empty precincts and
  floor are the same as if every copy of that revision had been sent as final.

**The explanations** (src/obstacles.stet)
- Unless the contest is held, every undecided candidate has a reason, and nobody else does.
- "Needs 339 of the outstanding ballots" is exact: gaining 339 clears the threshold and the margin in
  every ending, and gaining 338 doesn't. That's 339 of the ballots that calls allow for, which can be
  more than are shown as outstanding.
- Whoever "may still meet the threshold" wins a seat in some ending. Calls allow for some ballots, and
  not even all of them would make it sure.
- "Too close to the threshold" is said only when calls allow for 0 ballots, of a candidate who wins a
  seat or misses the threshold as the margin goes.
- "Leads" or "trails" gives the real gap to the rival just across that place, by name. A rival who
  "could still win outright" does in some ending.

These cover the runs that finish. Sums are checked against overflow as the program runs, and one above
10^18 would stop it before it prints. What counts as winning is defined by `outcome` in
src/guarantees.stet, so read that against your state's law.

## What's only tested
Labels, statuses and reasons are compared with a model that casts every possible ballot in small
counts, and so is the command's JSON for generated feeds.

- That calls other than "elected" come as soon as they safely can. **Under a majority rule these can be
  late,** while calls allow for any more ballots:
  - advancing and `runoff_certain`, if there are several seats
  - eliminated, if the threshold is a share of the votes and a ballot may cast several, even for one
    seat
  - `field_set`, while it waits for one of those labels.
- That a range of places is no wider than it need be. Only a few examples test that.
- Which reasons are given, and whether the doubt is a reversal, a tie or the margin.
- Which holds are listed, their order, and the figures in them.
- That the order of a whole feed makes no difference to the rest of the answer.
- That the rest of the answer for a finished report is the same as for one that was sent as final.
- The count of precincts reporting, and that candidates with equal votes, and precincts with equal
  upper remainders, keep the setup's order.
- Reading, wording and writing, the margins' defaults and the exit codes. The ranges of numbers are
  checked as they're read. test/large.py runs 200,000 precincts with a correction for each, as many
  with all but one empty, as many with expected totals, as many marked finished, as many with their
  turnout first, and a ballot of 2,000 candidates. test/as_a_dependency.py adds the library to another
  project, and calls it there.

## Limits
- **Beyond the floor, every call rests on the upper estimates and the expected upper limits.** Nothing
  checks that an estimate is high enough, and a low expected total shows only once the count passes it.
  So a call that's made at or near that limit can be taken back. The extra ballots only allow for a
  small error.
- **Once a report has any vote, ballots whose votes are still to come can't be told from blanks.** A
  report of 2,000 ballots with one vote is taken as 2,000 counted, and can bring a wrong call.
- The floor has only the remainder of a precinct without `registered`, or of one that has counted some
  of its ballots. So if a precinct has no expected total, raise the estimates before you send a
  correction that withdraws only some of its ballots.
- The methods' estimates and the extras aren't added to the floor, so the estimates should still include
  the unreported ballots of any empty precinct that has no expected total.
- **A report whose revision is mistyped too high hides the county's later ones, even a final one,** and
  can leave the wrong candidate elected. The feed can't tell that from a reopened precinct, so nothing
  warns of it. To recover, send the right figures under a still higher revision, and keep later
  corrections above that.
- `final` and a finished line are taken on trust. Only an expected total's lower limit can show that
  one came too soon.
- A finished line can't be withdrawn. If its revision is too high, it will finish the county's report of
  that revision when it comes, so check the number.
- A precinct where nobody voted stays empty, unless its report is final, or the setup gives it 0
  registered voters, or no figure.
- The default turnout of 100% delays calls. A newsroom that knows its turnout can lower it.
- A threshold has two decimal places, so two thirds can't be stated exactly. 66.66 elects 19,999 of
  30,000, and 66.67 sends 2,000 of 3,000 to a runoff.
