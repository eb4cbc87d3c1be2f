# Ready to Call the Race

This program tells a newsroom when election returns meet its standard for naming a winner or a runoff.
You give it the contests, the precincts' counts, and limits on the ballots that are still uncounted. It
checks the returns for contradictions, labels each candidate **elected**, **advancing**, **eliminated** or
**undecided**, and says what still prevents a call. It's a Stet library with a small command.

It's proved that no label can be overturned by the ballots that it allows for. Whether the real count
stays within that many depends on the limits that you give it. So read [What's proved, and what's only
tested](#whats-proved-and-whats-only-tested) and [Limits](#limits) before you publish a call.

## Running an election night
Build the command from this folder:

    stet build src/callrace/main.stet -o tmp/callrace

It reads two things. The *setup* describes the contests and the newsroom's safety margins. The *feed* has
a line of JSON for each piece of news. Add lines to the feed as the night goes on, and run the command
again whenever you want the labels.

[demo/night.json](demo/night.json) sets up a race for mayor between A and B, in two precincts. West has
1,500 registered voters, and East has 3,000. [demo/night.jsonl](demo/night.jsonl) is the night's feed:

    {"type": "estimate", "contest": "Mayor", "method": "mail", "revision": 1, "lower": 20, "upper": 50}
    {"type": "expected", "contest": "Mayor", "precinct": "West", "revision": 1, "lower": 900, "upper": 1100}
    {"type": "expected", "contest": "Mayor", "precinct": "East", "revision": 1, "lower": 1800, "upper": 2100}
    {"type": "report", "contest": "Mayor", "precinct": "East", "revision": 1, "ballots": 1200, "votes": {"A": 700, "B": 500}}
    {"type": "report", "contest": "Mayor", "precinct": "West", "revision": 1, "ballots": 1000, "votes": {"A": 600, "B": 400}, "final": true}
    {"type": "report", "contest": "Mayor", "precinct": "East", "revision": 2, "ballots": 1900, "votes": {"A": 1050, "B": 850}}
    {"type": "report", "contest": "Mayor", "precinct": "East", "revision": 3, "ballots": 2000, "votes": {"A": 1100, "B": 900}, "final": true}

The desk sends the first three lines before the polls close. They say how many late mail ballots there may
be, and how many ballots each precinct is expected to end with. The rest are the county's reports, which
count those totals down, so the desk never has to retype an estimate.

Here's the race after the first report:

    head -n 4 demo/night.jsonl | tmp/callrace demo/night.json

    Mayor: not ready to call
      1,200 ballots counted, from 1 of 2 precincts.
      1,520 to 2,050 outstanding. Calls allow for 2,400, and a margin of 0 votes.
      That's raised for 1 precinct with 1,500 registered and no ballots counted.
      Still to count in 2 precincts: West (900 to 1,100), East (600 to 900).
      Candidate  Label      Votes  At most  Place
      A          undecided    700    3,100  1 to 2
      B          undecided    500    2,900  1 to 2
      - A: Leads B by 200 for first place, and the outstanding ballots could decide it.
      - B: Trails A by 200 for first place, and the outstanding ballots could decide it.

"Calls allow for" is the number of uncounted ballots that a label has to survive. Here it's more than are
outstanding, since nothing is in from West, and all of its voters may have voted. At the end of the night,
A's lead is safe:

    tmp/callrace demo/night.json demo/night.jsonl

    Mayor: won
      3,000 ballots counted, from 2 of 2 precincts.
      20 to 50 outstanding. Calls allow for 50, and a margin of 0 votes.
      Candidate  Label       Votes  At most  Place
      A          elected     1,700    1,750  1
      B          eliminated  1,300    1,350  2

The call came a line earlier, as soon as the lead was more than calls allow for:

| After line | Outstanding | Calls allow for | A leads by | Mayor |
|-|-|-|-|-|
| 3 | 2,720 to 3,250 | 4,500 | 0 | not ready to call |
| 4 | 1,520 to 2,050 | 2,400 | 200 | not ready to call |
| 5 | 620 to 950 | 950 | 400 | not ready to call |
| 6 | 20 to 250 | 250 | 400 | won |
| 7 | 20 to 50 | 50 | 400 | won |

Labels come from the returns as they now stand. So a correction or a higher estimate can take a call back.

A second demo has a majority rule, a contest for two seats, and a contest that's on hold. The first of
these commands prints [demo/expected.txt](demo/expected.txt), and the second prints the same as JSON:

    tmp/callrace demo/setup.json demo/feed.jsonl
    tmp/callrace --json demo/setup.json < demo/feed.jsonl

In JSON, a contest's `status` is `won`, `field_set` (everyone who advances is known), `runoff_certain`
(but not who's in it), `undecided` or `held`.

The command exits with 0 if it printed labels, even for held contests, and with 3 if its output was lost.
It prints no labels, and exits with 2, if any input can't be used. That includes a line that names an
unknown contest, precinct or method.

## The setup
A setup, such as [demo/setup.json](demo/setup.json), has `margins`, and `contests` by name. A contest has
these fields:

| Field | Meaning |
|-|-|
| `seats` | How many are to be filled |
| `votes_per_ballot` | How many candidates one ballot may name. The default is `seats` |
| `rule` | One of the three below |
| `candidates` | Everyone who can get a valid vote, including write-ins |
| `methods` | The ways of voting. Each needs an estimate, even if it's zero |
| `precincts` | By name, each with an optional number of `registered` voters |

- Under `{"type": "plurality"}`, the leaders take the seats.
- Under `{"type": "majority"}`, leaders with more than `percent` (50) take seats, or with exactly that if
  `inclusive` is true. It's a share `of` the `"votes"` (the default) or of the `"ballots"`, blanks included.
  The votes are first divided by `votes_per_ballot`, so if that's 2, then 400 of 1,000 votes are a majority.
  For each seat that's left, the next `advance_per_seat` (2) go to a runoff.
- Under `{"type": "primary"}`, nobody is elected, and `advance_per_seat` (2) advance for each seat.

The margins are the newsroom's own caution. Unless it's given, `turnout_percent` is 100 and every other
margin is 0. Percentages have up to two decimal places, and the ballots or votes that they come to are
rounded up.

| Margin | Meaning |
|-|-|
| `extra_ballots`, `extra_percent` | Both are added to the most ballots that are [outstanding](#outstanding-ballots) |
| `lead_votes`, `lead_percent` | The larger is the margin. Even at worst, the gap to a rival has to exceed it, and a total that's off by that much has to stay on its side of the threshold. The percentage is of the most ballots that the contest could end with |
| `turnout_percent` | The highest turnout to allow for in [empty precincts](#empty-precincts-and-the-floor) |

## The feed
There are four types of line, and the night above has the first three.

- A `report` is a precinct's whole count so far. It has `"final": true` when the precinct has finished
  counting, and a higher revision can reopen it.
- An `estimate` gives limits on one voting method's outstanding ballots.
- An `expected` line gives limits on a precinct's *expected total*, which is all the ballots that its
  report will end with, counted yet or not. Its revisions are separate from those of the reports.
- A `finished` line says that a report is final, as the next section describes.

The highest `revision` counts, wherever it comes in the feed. A correction replaces the earlier figures
outright, and doesn't hold the contest. Add these two lines to demo/feed.jsonl, and Hale is elected:

    {"type": "report", "contest": "Sheriff", "precinct": "South", "revision": 2, "ballots": 4000, "votes": {"Hale": 2600, "Ito": 1400}}
    {"type": "estimate", "contest": "Sheriff", "method": "mail", "revision": 2, "lower": 0, "upper": 40}

### Finished precincts
If a county's reports don't say that they're final, the desk can say so, without retyping one. All four
fields are needed, and the `revision` is that of the report that the desk is looking at:

    {"type": "finished", "contest": "Mayor", "precinct": "East", "revision": 2}

While that's the precinct's current report, it's final, with the same figures and revision. Put this
line in place of the night's last, and 20 to 50 are outstanding, on East's 1,900 ballots.

A report with a higher revision reopens the precinct. The line does nothing to a report of any other
revision, and isn't an error if there's none of its own. Like any line, it counts wherever it comes in the
feed, even before its report.

Copies of the marked revision agree if they differ only in `final`, so the county can confirm a finished
report by sending it again as final. The line settles no other difference.

### Contests on hold
A contest is held, with every candidate undecided, while any of these is true:

- A method has no estimate, or its lower limit is above its upper one.
- Two different reports, estimates or expected totals share the highest revision, unless they're reports
  that differ only in `final`, and that revision is marked finished.
- A report leaves out a candidate, names an unknown one, has more votes than its ballots can hold, or
  has more ballots than registered voters.
- An expected total's lower limit is above its upper one, or above the precinct's registered voters,
  even if the report is final.
- A report that isn't final is above the upper limit of its expected total, and the precinct has no figure
  for registered voters.
- A report is final with fewer ballots than the lower limit of its expected total.
- A precinct hasn't reported and has no expected total, though every method's upper estimate is zero.
- The ballots counted and the fewest that are outstanding exceed the contest's registered voters, if all
  of those are known.

## How many ballots calls allow for
Each of these sections builds on the ones before it.

### Turnout before votes
A current report is *turnout only* if it isn't final, and has ballots but no vote for anyone. Its ballots
are left out of the ballots counted, since their votes are still to come. The precinct counts as
reporting, and the holds go by all of the report's ballots. Once the report is final or marked finished,
its ballots are counted as blanks.

### Remainders
A precinct's *remainder* is the ballots that it has still to count. If it has an expected total, the
remainder goes by all of the ballots in its report, or by 0 if it has no report:

| The count of ballots | The remainder |
|-|-|
| is final | Nothing, even above the upper limit |
| is at or below the upper limit | Each limit less the count, and never below 0. Registration doesn't cut it |
| is above it, so the precinct is *over* | From 0 to its registered voters less the count |

Any ballots that are turnout only are added to both limits. So if East expects 1,800 to 2,100, and reports
2,000 ballots with no votes, it has 2,000 to 2,100 still to count. With no expected total, those ballots
are the whole remainder, and the precinct isn't over.

"Still to count" lists the precincts whose upper remainder is above 0, largest first, with ties in the
setup's order. The text names three at most. The `allowance`, in JSON and in the library, has them all as
`remaining`, each with its `precinct`, `lower`, `upper` and `over`. If there are none, JSON leaves it out,
and the library's list is empty.

### Outstanding ballots
The *outstanding* ballots are the sum of the methods' estimates and the precincts' remainders. Every method
needs an estimate, and **it need only cover the ballots that no report or expected total includes,** such
as late mail. It can be zero. It stands until the desk replaces it, and nothing else cuts it, so a stale
one delays a call.

### Empty precincts and the floor
A precinct is *empty* while it has `registered` above 0, no ballots counted and no final report. So it
stays empty with an expected total or a report that's turnout only, and a correction can empty it again.

The *floor* guards against estimates that leave such precincts out. Take each precinct's upper remainder,
or 0 if it has none. If it's empty, take `turnout_percent` of its registered voters instead, where that's
larger. The floor is the sum, rounded up once. After the night's fourth line, it's East's 900 ballots and
West's 1,500 voters, or 2,400.

**Calls allow for the most outstanding ballots with both extras, or for the floor, whichever is larger.**
What's shown as outstanding has neither the floor nor the extras. When the floor is strictly larger, the
text says "That's raised for" the empty precincts. The `allowance` then has `raised_for`, with the names of
all the empty `precincts` in the setup's order, and the sum of their `registered` voters.

## The library
In your own project, run `stet add DIR newsroom/callrace`, where DIR is this folder, and write
`import newsroom/callrace`. [callrace.stet](callrace.stet) lists what it offers.

For one contest, fill a `Returns` and pass it to `assess`, as [demo/library.stet](demo/library.stet)
does. `add_expected` gives it a precinct's expected total. A `Report` may be `final`, or
`mark_finished(precinct, revision)` makes it so. For an election, a `Desk` takes the setup and the
feed's updates, which `read_setup` and `read_update` get from JSON. Holds and obstacles come back as
data, and print as sentences.

## What's proved, and what's only tested
In short, these things are proved for every contest and every feed:

- No label or status can be overturned by the ballots that calls allow for, and a possible tie at the
  deciding place stays undecided.
- A winner is named as soon as that's safe.
- The totals are exact, and a correction replaces the earlier report, in whatever order they arrive.
- A contest is held just when its returns have one of the faults that are listed above. In any other,
  every undecided candidate comes with a reason.

It's only tested that the other calls come promptly, that the right reasons and holds are listed, and that
the input is read and the output is written correctly. **Nothing proves that the real count stays within
the ballots that calls allow for.** See [Limits](#limits).

### What's proved, in full
The proofs run from the setup and the updates, once they've been read, to the assessments that are
about to be printed.

An *ending* is any way that the count could finish, with no more new ballots than "Calls allow for".
A tie may go either way, and so may a gap to a rival or to the threshold that's within the margin.

These claims about **the calls** are in src/published.stet and src/guarantees.stet.
- The label beside a name is undecided, or else it's what happens to that candidate in every ending.
  So a possible tie at the deciding place is undecided, and there are never more winners than seats.
- No label can be overturned by the ballots that were reported without votes, and all those that would
  bring the unfinished precincts to their expected upper limits (or to their registered voters, if
  they're over), together with either of these. That's so for the labels after any correction too.
  **But with both of them, one can be overturned.**
  - The voters of the empty precincts, at the newsroom's turnout, whatever the estimates say. An empty
    precinct is taken once, by its voters or its ballots, whichever are more.
  - The methods' upper estimates.
- Unless the contest is held, a candidate who isn't named a winner misses the seat in some ending.
- No ending overturns a status. If it's `won`, today's leaders take the seats and nobody advances. If
  it's `field_set`, someone advances and every label stands. If it's `runoff_certain`, a seat is left
  for a runoff. It's `won` or `field_set` as soon as nobody is undecided.
- A candidate finishes within the places and the votes that are shown.

These, about **the figures behind the calls,** are in src/assessment.stet, src/returns.stet and its parts in
src/returns/, src/sent.stet, src/latest.stet, src/holds.stet, src/desk.stet and src/arrival.stet.
- Every candidate is listed once. Their votes, and the count of ballots, are the exact sums of the
  current reports of the contest's precincts. The count leaves out ballots that are turnout only.
- The outstanding ballots are the exact sum of the methods' estimates and the precincts'
  [remainders](#remainders).
- Calls allow for the most outstanding ballots plus both extras, or for the floor if that's larger.
  That figure and the margin are exactly as this page describes.
- Unless the contest is held, `remaining` has each precinct whose upper remainder is above 0 once, with
  its own figures, and the largest first.
- Unless the contest is held, `raised_for` is there if and only if the floor is strictly larger. It has
  just the empty precincts, in the setup's order, and the exact sum of their registered voters.
- The order of a contest's lines makes no difference to its votes, ballots, outstanding ballots, empty
  precincts or floor.
- A contest is held, with everyone undecided, if and only if it has one of the faults that are listed
  under [Contests on hold](#contests-on-hold).
- An update changes only the precinct or method that it names, in the contest that it names. It's
  refused if and only if the setup has no such name, and then it changes nothing.
- A higher revision replaces a report, an estimate or an expected total, a lower one changes nothing,
  and a different one of the same revision is disputed, but for the finished line below. Two for the
  same precinct or method leave the same figures in either order, and a repeat changes nothing.
- A finished line makes the report that it names final while that's the current one, even if the line
  came first. It changes no other report. The votes, ballots, outstanding ballots, empty precincts and
  floor are the same as if every copy of that revision had been sent as final.

These, about **the explanations,** are in src/obstacles.stet.
- Unless the contest is held, every undecided candidate has a reason, and nobody else does.
- A reason such as "Needs 339 of the outstanding ballots" is exact. Gaining 339 clears the threshold and
  the margin in every ending, and gaining 338 doesn't. That's 339 of the ballots that calls allow for, which
  can be more than are shown as outstanding.
- Whoever "may still meet the threshold" wins a seat in some ending. Calls allow for some ballots, and
  not even all of them would make it sure.
- "Too close to the threshold" is said only when calls allow for 0 ballots, of a candidate who wins a
  seat or misses the threshold as the margin goes.
- "Leads" or "trails" gives the real gap to the rival just across that place, by name. A rival who
  "could still win outright" does in some ending.

These cover the runs that finish. Sums are checked against overflow as the program runs, and one above
10^18 would stop it before it prints. What counts as winning is defined by `outcome` in
src/guarantees.stet, so read that against your state's law.

### What's only tested, in full
Labels, statuses and reasons are compared with a model that casts every possible ballot in small
counts, and so is the command's JSON for generated feeds. Tests are all that check these things:

- That calls other than "elected" come as soon as they safely can. **Under a majority rule these can be
  late,** while calls allow for any more ballots:
  - advancing and `runoff_certain`, if there are several seats
  - eliminated, if the threshold is a share of the votes and a ballot may cast several, even for one
    seat
  - `field_set`, while it waits for one of those labels.
- That a range of places is no wider than it need be. Only a few examples test that.
- Which reasons are given, and whether the doubt is a reversal, a tie or the margin.
- Which holds are listed, their order, and the figures in them.
- That the order of a whole feed makes no difference to the rest of the answer.
- That the rest of the answer for a finished report is the same as for one that was sent as final.
- The count of precincts reporting, and that candidates with equal votes, and precincts with equal
  upper remainders, keep the setup's order.
- Reading, wording and writing, the margins' defaults and the exit codes. The ranges of numbers are
  checked as they're read.

test/large.py runs 200,000 precincts with a correction for each, as many with all but one empty, as many
with expected totals, as many marked finished, as many with their turnout first, and a ballot of 2,000
candidates. test/as_a_dependency.py adds the library to another project, and calls it there.

To check all of this yourself, run `stet prove --thorough`, and then `stet test --thorough --scripts`.

## Limits
- **Beyond the floor, every call rests on the upper estimates and the expected upper limits.** Nothing
  checks that an estimate is high enough, and a low expected total shows only once the count passes it.
  So a call that's made at or near that limit can be taken back. The extra ballots only allow for a
  small error.
- **Once a report has any vote, ballots whose votes are still to come can't be told from blanks.** A
  report of 2,000 ballots with one vote is taken as 2,000 counted, and can bring a wrong call.
- The floor has only the remainder of a precinct without `registered`, or of one that has counted some
  of its ballots. So if a precinct has no expected total, raise the estimates before you send a
  correction that withdraws only some of its ballots.
- The methods' estimates and the extras aren't added to the floor, so the estimates should still include
  the unreported ballots of any empty precinct that has no expected total.
- **A report whose revision is mistyped too high hides the county's later ones, even a final one,** and
  can leave the wrong candidate elected. The feed can't tell that from a reopened precinct, so nothing
  warns of it. To recover, send the right figures under a still higher revision, and keep later
  corrections above that.
- `final` and a finished line are taken on trust. Only an expected total's lower limit can show that
  one came too soon.
- A finished line can't be withdrawn. If its revision is too high, it will finish the county's report of
  that revision when it comes, so check the number.
- A precinct where nobody voted stays empty, unless its report is final, or the setup gives it 0
  registered voters, or no figure.
- The default turnout of 100% delays calls. A newsroom that knows its turnout can lower it.
- A threshold has two decimal places, so two thirds can't be stated exactly. 66.66 elects 19,999 of
  30,000, and 66.67 sends 2,000 of 3,000 to a runoff.
