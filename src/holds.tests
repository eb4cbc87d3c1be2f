import ./samples { counted, mayor, report }

fn messages(returns: Returns) -> List<Text> { find(returns).map(hold => "{hold}") }

fn north(take figures: Report) -> List<Text> { messages(counted(mayor(), figures, 0)) }

test "returns that are just at each limit are consistent" {
  expect north(report(1000, 0, 0)).is_empty()

  var returns = counted(mayor(), report(1000, 0, 0), 0)
  returns.add_estimate("mail", 2, Estimate { lower: 500, upper: 500 })
  expect find(returns).is_empty()
}

test "a report can't have more votes than ballots, or more ballots than voters" {
  expect north(Report { ..report(5, 5, 1), ballots: 10 })
    == ["Precinct North has 11 votes, more than 10 ballots can hold."]
  expect north(report(1000, 1, 0))
    == ["Precinct North has 1,001 ballots and 1,000 registered voters."]
}

test "with two seats a ballot has two votes, but not for the same candidate" {
  council = Contest { ..mayor(), seats: 2 }
  expect find(counted(council, Report { ..report(10, 9, 1), ballots: 10 }, 0)).is_empty()
  expect messages(counted(council, Report { ..report(11, 1, 1), ballots: 10 }, 0))
    == ["Precinct North gives Ann 11 votes on 10 ballots."]
}

test "a report has to name the contest's candidates, and no others" {
  expect north(Report { ballots: 9, votes: Map.of_pairs([("Ann", 3), ("Bob", 3), ("Cy", 3)]) })
    == ["Precinct North leaves out Bo.", "Precinct North reports Bob, who isn't a candidate."]
}

// U+FF3A is before U+1F600 by code point, and after it in UTF-16.
test "holds on a report's candidates go by code point, and the others keep their places" {
  var votes: List<(Text, Count)> = [
    ("😀", 0),
    ("ann", 0),
    ("Ｚ", 0),
    ("Émile", 0),
    ("Bo", 1002),
    ("Bob", 1003),
    ("Al", 0),
  ]
  if each(true, false) { votes.reverse() }
  expect north(Report { ballots: 1001, votes: Map.of_pairs(votes) }) == [
    "Precinct North leaves out Ann.",
    "Precinct North leaves out Cy.",
    "Precinct North reports Al, who isn't a candidate.",
    "Precinct North gives Bo 1,002 votes on 1,001 ballots.",
    "Precinct North reports Bob, who isn't a candidate.",
    "Precinct North gives Bob 1,003 votes on 1,001 ballots.",
    "Precinct North reports ann, who isn't a candidate.",
    "Precinct North reports Émile, who isn't a candidate.",
    "Precinct North reports Ｚ, who isn't a candidate.",
    "Precinct North reports 😀, who isn't a candidate.",
    "Precinct North has 2,005 votes, more than 1,001 ballots can hold.",
    "Precinct North has 1,001 ballots and 1,000 registered voters.",
  ]
}

test "a correction lifts a hold" {
  var returns = counted(mayor(), report(1, 2, 3), 0)
  returns.add_report("North", 1, report(3, 2, 1))
  expect messages(returns) == ["Precinct North has different reports with revision 1."]
  returns.add_report("North", 2, report(3, 2, 1))
  expect find(returns).is_empty()
}

test "each method needs one estimate that makes sense" {
  var returns = Returns(mayor())
  returns.add_estimate("mail", 1, Estimate { lower: 6, upper: 5 })
  expect messages(returns) == [
    "The estimate for mail has a lower limit of 6, above its upper limit of 5.",
    "The estimate for in person is missing.",
  ]

  returns.add_estimate("mail", 1, Estimate { lower: 5, upper: 5 })
  expect messages(returns)[0] == "The estimate for mail has different figures with revision 1."
}

test "a precinct that hasn't reported needs some outstanding ballots" {
  var returns = Returns(mayor())
  returns.add_report("North", 1, report(3, 2, 1))
  for method in ["mail", "in person"] {
    returns.add_estimate(method, 1, Estimate { lower: 0, upper: 0 })
  }

  expect messages(returns)
    == ["Precinct South hasn't reported, but no ballots are said to be outstanding."]
  returns.add_estimate("in person", 2, Estimate { lower: 0, upper: 400 })
  expect find(returns).is_empty()
}

test "the lower estimates have to fit the electorate, if its size is known" {
  var contest = mayor()
  is_known = each(true, false)
  if not is_known { contest.precincts["South"] = Precinct {} }

  var returns = counted(contest, report(1000, 0, 0), 9000)
  expect find(returns).is_empty()
  returns.add_estimate("mail", 2, Estimate { lower: 501, upper: 9000 })
  expect messages(returns)
    == if is_known {
      [
        "The count and the lower estimates come to 1,501 ballots, "
          + "but the contest has 1,500 registered voters.",
      ]
    } else {
      []
    }
}

// North has these ballots, and is expected to end with `lower` to `upper`.
fn expecting(
  lower: Count,
  upper: Count,
  ballots: Count,
  final: Bool,
  registered: Count? = 1000,
) -> List<Text> {
  var contest = mayor()
  contest.precincts["North"] = Precinct { registered }
  var returns = counted(contest, Report { ..report(ballots, 0, 0), final }, 0)
  returns.add_expected("North", 1, Estimate { lower, upper })
  messages(returns)
}

test "an expected total has to make sense, even once the report is final" {
  final = each(true, false)
  expect expecting(1000, 1000, 1000, final).is_empty()
  expect expecting(1000, 9000, 1000, final).is_empty()
  expect expecting(6, 5, 6, final)
    == ["The expected total for North has a lower limit of 6, above its upper limit of 5."]
}

test "every hold on an expected total is listed" {
  expect expecting(1001, 5, 1, true) == [
    "The expected total for North has a lower limit of 1,001, above its upper limit of 5.",
    "The expected total for North has a lower limit of 1,001, above its 1,000 registered voters.",
    "Precinct North is final with 1 ballot, but at least 1,001 were expected.",
  ]
}

test "a final count has to reach the lower limit, and may pass the upper one" {
  expect expecting(1, 5, 0, true)
    == ["Precinct North is final with 0 ballots, but at least 1 was expected."]
  expect expecting(1, 5, each(1, 6), true, each<Count?>(1000, none)).is_empty()
}

test "an unfinished count above the upper limit needs a figure for registered voters" {
  expect expecting(1, 5, 5, false, none).is_empty()
  expect expecting(1, 5, 6, false).is_empty()
  expect expecting(1, 5, 6, false, none)
    == ["Precinct North has 6 ballots, above the 5 expected, and isn't final."]
}

test "a disputed expected total holds even a final report, until a higher revision" {
  var returns = counted(mayor(), Report { ..report(3, 2, 1), final: true }, 0)
  returns.add_expected("North", 1, Estimate { lower: 5, upper: 6 })
  returns.add_expected("North", 1, Estimate { lower: 5, upper: 7 })
  expect messages(returns)
    == ["The expected total for North has different figures with revision 1."]
  returns.add_expected("North", 2, Estimate { lower: 5, upper: 7 })
  expect find(returns).is_empty()
}
