# Ready to Call the Race

Tells a newsroom when election returns meet its standard for naming a winner or a runoff. It checks
the returns for contradictions, bounds each candidate's finish, labels them **elected**,
**advancing**, **eliminated** or **undecided**, and says what still prevents a call. It's a Stet
library with a small command.

## The command

    stet build src/callrace/main.stet -o tmp/callrace
    tmp/callrace demo/setup.json demo/feed.jsonl
    tmp/callrace --json demo/setup.json < demo/feed.jsonl

The first run prints [demo/expected.txt](demo/expected.txt), which begins:

    Mayor: not ready to call
      10,000 ballots counted, from 2 of 2 precincts.
      300 to 500 outstanding. Calls allow for 550, and a margin of 53 votes.
      Candidate  Label       Votes  At most  Place
      Alvarez    undecided   4,950    5,500  1
      Brooks     undecided   3,500    4,050  2
      Chen       eliminated  1,470    2,020  3
      - Alvarez: Needs 339 of the outstanding ballots to be sure of the threshold.
      - Brooks: Alvarez could still win outright.

In JSON, a contest's `status` is `won`, `field_set` (everyone who advances is known),
`runoff_certain` (but not who's in it), `undecided` or `held`. The command exits with 0 if it printed
labels, even for held contests, with 2 if any input can't be used, and with 3 if output was lost.

### The setup
[demo/setup.json](demo/setup.json) has `margins`, and `contests` by name. A contest has:

| Field | Meaning |
|-|-|
| `seats` | How many are to be filled |
| `votes_per_ballot` | How many candidates one ballot may name. The default is `seats` |
| `rule` | One of the three below |
| `candidates` | Everyone who can get a valid vote, including write-ins |
| `methods` | The ways of voting. Each needs an estimate, even if it's zero |
| `precincts` | By name, each with an optional number of `registered` voters |

- `{"type": "plurality"}`: the leaders take the seats.
- `{"type": "majority"}`: leaders with more than `percent` (50) take seats, or with exactly that if
  `inclusive` is true. It's a share `of` the `"votes"` (all votes divided by `votes_per_ballot`, the
  default) or the `"ballots"` (blanks included). For each seat that's left, the next
  `advance_per_seat` (2) go to a runoff.
- `{"type": "primary"}`: nobody is elected, and `advance_per_seat` (2) advance for each seat.

Unless it's given, `turnout_percent` is 100 and every other margin is 0. Percentages have up to two
decimal places, and the ballots or votes that they come to are rounded up.

| Margin | Meaning |
|-|-|
| `extra_ballots`, `extra_percent` | Both are added to the sum of the upper estimates |
| `lead_votes`, `lead_percent` | The larger is the margin. Even at worst, the gap to a rival has to exceed it, and a total that's off by that much has to stay on its side of the threshold. The percentage is of the most ballots that the contest could end with |
| `turnout_percent` | The highest turnout to allow for in empty precincts |

A precinct is *empty* while it has `registered` above 0, and either no report or a current report of 0
ballots. The *floor* is `turnout_percent` of the sum of the empty precincts' registered voters. Calls
allow for the floor, or for the upper estimates with both extras, whichever is larger. The estimates
are still shown as the desk gave them. When the floor is strictly larger, the text says why:

      0 to 1 outstanding. Calls allow for 90,000, and a margin of 0 votes.
      That's raised for 1 precinct with 90,000 registered and no ballots counted.

The `allowance`, in JSON and in the library, then has `raised_for`, with the names of those `precincts`
in the setup's order, and the sum of their `registered` voters.

### The feed
Each line is a precinct's whole count so far, or an estimate of the ballots that no report includes:

    {"type": "report", "contest": "Sheriff", "precinct": "South", "revision": 2, "ballots": 4000, "votes": {"Hale": 2600, "Ito": 1400}}
    {"type": "estimate", "contest": "Sheriff", "method": "mail", "revision": 2, "lower": 0, "upper": 40}

The highest `revision` counts, wherever it comes in the feed. Add these two lines to the demo's feed,
and Hale is elected. A contest is held, with every candidate undecided, while:

- a method has no estimate, or its lower limit is above its upper one
- two different reports, or estimates, share the highest revision
- a report leaves out a candidate, names an unknown one, has more votes than its ballots can hold, or
  has more ballots than registered voters
- a precinct hasn't reported, though every upper estimate is zero
- the count and the lower estimates exceed the contest's registered voters, if all of those are known.

## The library
In your own project, run `stet add DIR newsroom/callrace`, where DIR is this folder, and write
`import newsroom/callrace`. [callrace.stet](callrace.stet) lists what it offers.

For one contest, fill a `Returns` and pass it to `assess`, as [demo/library.stet](demo/library.stet)
does. For an election, a `Desk` takes the setup and the feed's updates, which `read_setup` and
`read_update` get from JSON. Holds and obstacles come back as data, and print as sentences.

## What's proved
The proofs run from the setup and the updates, once they've been read, to the assessments that are
about to be printed. An *ending* is any way of casting up to the ballots that are allowed for, with
any winner of a tie, and with each gap within the margin going either way.

**The calls** (src/published.stet, src/guarantees.stet)
- The label beside a name is undecided, or else it's what happens to that candidate in every ending.
  So a possible tie at the deciding place is undecided, and there are never more winners than seats.
- Whatever the estimates say, no label can be overturned by the voters of the empty precincts, at the
  newsroom's turnout.
- Unless the contest is held, a candidate who isn't named a winner misses the seat in some ending.
- No ending overturns a status. If it's `won`, today's leaders take the seats and nobody advances. If
  it's `field_set`, someone advances and every label stands. If it's `runoff_certain`, a seat is left
  for a runoff. It's `won` or `field_set` as soon as nobody is undecided.
- A candidate finishes within the places and the votes that are shown.

**The figures behind them** (src/assessment.stet, src/returns.stet, src/holds.stet, src/desk.stet,
src/arrival.stet)
- Every candidate is listed once. Their votes, and the count of ballots, are the exact sums of the
  current reports of the contest's precincts.
- The ballots allowed for are the larger of the floor and the upper estimates with both extras. They
  and the margin are just what the table of margins says, no more and no less.
- Unless the contest is held, `raised_for` is there if and only if the floor is strictly larger. It has
  just the empty precincts, in the setup's order, and the exact sum of their registered voters.
- Swapping two consecutive reports, whatever reports come before and after, leaves the same precincts
  empty. So their order makes no difference to the floor.
- A contest is held, with everyone undecided, if and only if something in the list of holds is so.
- An update changes only the precinct or method that it names, in the contest that it names. It's
  refused, and changes nothing, just when the setup has no such name.
- A higher revision replaces a report or an estimate, a lower one changes nothing, and a different one
  of the same revision is disputed. Two for the same precinct or method leave the same figures in
  either order, and a repeat changes nothing.

**The explanations** (src/obstacles.stet)
- Unless the contest is held, every undecided candidate has a reason, and nobody else does.
- "Needs 339 of the outstanding ballots" is exact: gaining 339 clears the threshold and the margin in
  every ending, and gaining 338 doesn't. If there's no figure, not even all of them would.
- "Leads" or "trails" gives the real gap to the rival just across that place, by name. A rival who
  "could still win outright" does in some ending.

These cover the runs that finish. Sums are checked against overflow as the program runs, and one above
10^18 would stop it before it prints. What counts as winning is defined by `outcome` in
src/guarantees.stet, so read that against your state's law.

## What's only tested
Labels, statuses and reasons are compared with a model that casts every possible ballot in small
counts, and so is the command's JSON for generated feeds.

- That the other calls come as soon as they safely can. **Under a majority rule these can be late,**
  though not once no more ballots are allowed for:
  - advancing and `runoff_certain`, if there are several seats
  - eliminated, if the threshold is a share of the votes and a ballot may cast several, even for one
    seat
  - `field_set`, while it waits for one of those labels.
- Which reasons are given, and whether the doubt is a reversal, a tie or the margin.
- Which holds are listed, and the figures in them.
- That the order of a whole feed makes no difference to the totals and the calls.
- The count of precincts reporting, and that candidates with equal votes keep the setup's order.
- Reading, wording and writing, the margins' defaults and the exit codes. The ranges of numbers are
  checked as they're read. test/large.py runs 200,000 precincts with a correction for each, as many
  with all but one empty, and a ballot of 2,000 candidates. test/as_a_dependency.py adds the library to
  another project, and calls it there.

## Limits
- **Beyond the floor, every call rests on the upper estimates,** and nothing checks that they're high
  enough. The floor doesn't cover a precinct without `registered`, or one that has counted only some
  of its ballots. Nor does it cover a correction that withdraws only some, so raise the estimates
  before you send one. The extra ballots only allow for a small error.
- The floor isn't added to the estimates, so they should still include the empty precincts' ballots.
- A precinct where nobody voted stays empty, unless the setup gives it 0 registered voters, or no
  figure.
- The default turnout of 100% delays calls. A newsroom that knows its turnout can lower it.
- A threshold has two decimal places, so two thirds can't be stated exactly. 66.66 elects 19,999 of
  30,000, and 66.67 sends 2,000 of 3,000 to a runoff.
