import ./samples { counted, mayor, report }

test "a correction replaces the earlier report, even if that one comes again" {
  var returns = counted(mayor(), report(300, 200, 10), 0)
  returns.add_report("South", 2, report(5, 6, 7))
  returns.add_report("North", 2, report(30, 200, 10))
  returns.add_report("North", 1, report(300, 200, 10))
  expect (returns.votes("Ann"), returns.votes("Bo"), returns.ballots()) == (35, 206, 258)
  expect returns.precincts_reporting() == 2
}

test "a report that lists the candidates in another order is the same report" {
  var returns = counted(mayor(), report(3, 2, 1), 0)
  votes: Map<Text, Count> = Map.of_pairs([("Cy", 1), ("Bo", 2), ("Ann", 3)])
  returns.add_report("North", 1, Report { ballots: 6, votes })
  expect returns.votes("Ann") == 3
}

test "a disputed precinct counts for nobody" {
  var returns = counted(mayor(), report(3, 2, 1), 0)
  returns.add_report("North", 1, report(2, 3, 1))
  expect (returns.votes("Ann"), returns.ballots(), returns.precincts_reporting()) == (0, 0, 1)
}

test "outstanding ballots are unknown until every method has an estimate" {
  var returns = Returns(mayor())
  returns.add_estimate("mail", 1, Estimate { lower: 10, upper: 20 })
  expect returns.outstanding() is none
  returns.add_estimate("in person", 1, Estimate { lower: 1, upper: 2 })
  expect returns.outstanding() == Outstanding { lower: 11, upper: 22 }
  returns.add_estimate("mail", 2, Estimate { lower: 0, upper: 5 })
  expect returns.outstanding() == Outstanding { lower: 1, upper: 7 }
}

test "a precinct or a method has to be the contest's" {
  var returns = Returns(mayor())
  expect returns.add_report("West", 1, report(1, 1, 1)) fails :precinct("West")
  expect returns.mark_finished("West", 1) fails :precinct("West")
  expect returns.add_estimate("fax", 1, Estimate { lower: 0, upper: 0 }) fails :method("fax")
  expect returns.add_expected("West", 1, Estimate { lower: 0, upper: 0 }) fails :precinct("West")
}

test "an expected total is revised and disputed apart from the reports" {
  var returns = counted(mayor(), report(3, 2, 1), 0)
  returns.add_report("North", 7, report(4, 2, 1))
  returns.add_expected("North", 2, Estimate { lower: 10, upper: 20 })
  returns.add_expected("North", 1, Estimate { lower: 30, upper: 40 })
  expect returns.expected("North") == :current(2, Estimate { lower: 10, upper: 20 })
  returns.add_expected("North", 2, Estimate { lower: 10, upper: 21 })
  expect returns.expected("North") == :disputed(2)
  expect returns.expected("South") == :missing
  expect returns.report("North") == :current(7, report(4, 2, 1))
}

test "outstanding ballots are unknown while a remainder is" {
  var contest = mayor()
  contest.precincts["North"] = Precinct {}
  var returns = counted(contest, report(3, 2, 1), 100)
  returns.add_expected("North", 1, Estimate { lower: 7, upper: 9 })
  expect returns.outstanding() == Outstanding { lower: 1, upper: 103 }

  // The total is disputed, or else the precinct is over it.
  returns.add_expected("North", each(1, 2), Estimate { lower: 0, upper: 5 })
  expect returns.outstanding() is none
  returns.add_report("North", 2, Report { ..report(3, 2, 1), final: true })
  expect returns.outstanding() == Outstanding { lower: 0, upper: 100 }
}

test "the floor is the empty precincts' voters at the turnout, rounded up" {
  (registered, turnout, floor) = each<(Count, Percent, Int)>((1001, 100, 1001), (497, 40, 199))
  precincts = Map<Text, Precinct>.of_pairs([("North", Precinct { registered })])
  var returns = Returns(Contest { ..mayor(), methods: ["mail"], precincts })
  returns.add_estimate("mail", 1, Estimate { lower: 0, upper: 0 })
  expect returns.uncounted(turnout)?.floor == floor
}

fn as_final(sent: Report) -> Report { Report { ..sent, final: true } }

test "a finished report is final, until a higher revision reopens the precinct" {
  var returns = Returns(mayor())
  returns.add_report("North", 1, report(3, 2, 1))
  returns.add_report("South", 1, report(0, 0, 0))
  returns.mark_finished("North", 1)
  expect returns.report("North") == :current(1, as_final(report(3, 2, 1)))
  expect returns.report("South") == :current(1, report(0, 0, 0))

  returns.add_report("North", 2, report(4, 2, 1))
  returns.mark_finished("North", 1)
  expect returns.report("North") == :current(2, report(4, 2, 1))
}

test "a mark for another revision neither finishes a report nor undoes its mark" {
  var returns = counted(mayor(), report(3, 2, 1), 0)
  other = each<Count>(0, 2)
  returns.mark_finished("North", other)
  expect returns.report("North") == :current(1, report(3, 2, 1))
  returns.mark_finished("North", 1)
  returns.mark_finished("North", other)
  expect returns.report("North") == :current(1, as_final(report(3, 2, 1)))
}

test "a mark that comes before its report waits for it" {
  var returns = Returns(mayor())
  returns.mark_finished("North", 1)
  expect returns.report("North") == :missing and returns.precincts_reporting() == 0
  returns.add_report("North", 1, report(3, 2, 1))
  expect returns.report("North") == :current(1, as_final(report(3, 2, 1)))
}

test "a finished report's copies may differ in final, and in nothing else" {
  var returns = counted(mayor(), report(3, 2, 1), 0)
  returns.mark_finished("North", 1)
  returns.add_report("North", 1, each(report(3, 2, 1), as_final(report(3, 2, 1))))
  expect returns.report("North") == :current(1, as_final(report(3, 2, 1)))

  returns.add_report("North", 1, each(report(2, 3, 1), as_final(report(2, 3, 1))))
  returns.mark_finished("North", 1)
  expect returns.report("North") == :disputed(1)
}
