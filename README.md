# Ready to Call the Race

Tells a newsroom when election returns meet its standard for naming a winner or a runoff. It checks
the returns for contradictions, bounds each candidate's finish, labels them **elected**,
**advancing**, **eliminated** or **undecided**, and says what still prevents a call. It's a Stet
library with a small command.

## The command

    stet build
    tmp/main demo/setup.json demo/feed.jsonl
    tmp/main --json demo/setup.json < demo/feed.jsonl

The first run prints [demo/expected.txt](demo/expected.txt), which begins:

    Mayor: not ready to call
      10,000 ballots counted, from 2 of 2 precincts.
      300 to 500 outstanding. Calls allow for 550, and a margin of 53 votes.
      Candidate  Label       Votes  At most  Place
      Alvarez    undecided   4,950    5,500  1
      Brooks     undecided   3,500    4,050  2
      Chen       eliminated  1,470    2,020  3
      - Alvarez: Needs 339 of the outstanding ballots to be sure of the threshold.
      - Brooks: Alvarez could still win outright.

In JSON, a contest's `status` is `won`, `field_set` (everyone who advances is known),
`runoff_certain` (but not who's in it), `undecided` or `held`. The command exits with 0 if it printed
labels, even for held contests, with 2 if any input can't be used, and with 3 if output was lost.

### The setup
[demo/setup.json](demo/setup.json) has `margins`, and `contests` by name. A contest has:

| Field | Meaning |
|-|-|
| `seats` | How many are to be filled |
| `votes_per_ballot` | How many candidates one ballot may name. The default is `seats` |
| `rule` | One of the three below |
| `candidates` | Everyone who can get a valid vote, including write-ins |
| `methods` | The ways of voting. Each needs an estimate, even if it's zero |
| `precincts` | By name, each with an optional number of `registered` voters |

- `{"type": "plurality"}`: the leaders take the seats.
- `{"type": "majority"}`: leaders with more than `percent` (50) take seats, or with exactly that if
  `inclusive` is true. It's a share `of` the `"votes"` (all votes divided by `votes_per_ballot`, the
  default) or the `"ballots"` (blanks included). For each seat that's left, the next
  `advance_per_seat` (2) go to a runoff.
- `{"type": "primary"}`: nobody is elected, and `advance_per_seat` (2) advance for each seat.

Each margin is 0 unless it's given. Percentages have up to two decimal places, and round up.

| Margin | Meaning |
|-|-|
| `extra_ballots`, `extra_percent` | Both are added to the sum of the upper estimates |
| `lead_votes`, `lead_percent` | Even at worst, the gap to a rival or to the threshold has to exceed both. The percentage is of the most ballots that the contest could end with |

### The feed
Each line is a precinct's whole count so far, or an estimate of the ballots that no report includes:

    {"type": "report", "contest": "Sheriff", "precinct": "South", "revision": 2, "ballots": 4000, "votes": {"Hale": 2600, "Ito": 1400}}
    {"type": "estimate", "contest": "Sheriff", "method": "mail", "revision": 2, "lower": 0, "upper": 40}

The highest `revision` counts, wherever it comes in the feed. Add these two lines to the demo's feed,
and Hale is elected. A contest is held, with every candidate undecided, while:

- a method has no estimate, or its lower limit is above its upper one
- two different reports, or estimates, share the highest revision
- a report leaves out a candidate, names an unknown one, has more votes than its ballots can hold, or
  has more ballots than registered voters
- a precinct hasn't reported, though every upper estimate is zero
- the count and the lower estimates exceed the contest's registered voters, if all of those are known.

## The library
For one contest, fill a `Returns` (src/returns.stet) and pass it to `assess` (src/assessment.stet),
as [demo/library.stet](demo/library.stet) does. For an election, a `Desk` (src/desk.stet) takes the
setup and the feed's updates. Holds and obstacles come back as data, and print as sentences.

## What's proved
Given a contest's totals, its most outstanding ballots and its margin (src/guarantees.stet):

- No label but undecided can be overturned, however those ballots are cast, whoever wins a tie, and
  whichever way a gap within the margin goes. So a possible tie at the deciding place is undecided,
  and there are never more winners than seats.
- A candidate who isn't named a winner really could miss the seat, or come within the margin of that.

And of the steps before that:

- A total is the exact sum of the precincts' current reports. A higher revision replaces a report,
  and a lower one changes nothing.
- A missing, disputed or upside-down estimate, or a disputed or impossible report, leaves everyone in
  the contest undecided.
- The ballots allowed for are at least the upper estimates plus the extras, and the margin is at
  least what the newsroom asked for.

## What's only tested
- That `assess` hands those figures to the proved code, gives each label to the right name, and picks
  the right status. Labels are compared with a model that casts every possible ballot in small counts.
- That advancing and eliminated come as soon as they safely can. **Under a majority rule they may
  come later:** advancing if there are several seats, and eliminated if the threshold is a share of
  the votes and a ballot has several, even for one seat. Neither is late once no ballots are allowed
  for.
- The last two kinds of hold above, and that consistent returns aren't held.
- That the order of the feed makes no difference.
- The count of ballots, the explanations, and that every undecided candidate has one.
- Reading and writing. The ranges of numbers are checked as they're read. test/large.py runs 200,000
  precincts with a correction for each, and a ballot of 2,000 candidates.

Nothing can check that the upper estimates are high enough. That's what the extra ballots are for.
