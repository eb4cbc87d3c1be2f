// A small contest that the tests share.
import ./contest { Contest, Count, Precinct, Rule }
import ./returns { Estimate, Returns }
import ./sent { Report }

pub fn mayor(rule: Rule = :plurality) -> Contest {
  Contest {
    seats: 1,
    rule,
    candidates: ["Ann", "Bo", "Cy"],
    methods: ["mail", "in person"],
    precincts: Map.of_pairs([
      ("North", Precinct { registered: 1000 }),
      ("South", Precinct { registered: 500 }),
    ]),
  }
}

// A report in which every ballot has one vote.
pub fn report(ann: Count, bo: Count, cy: Count) -> Report {
  Report { ballots: ann + bo + cy, votes: Map.of_pairs([("Ann", ann), ("Bo", bo), ("Cy", cy)]) }
}

// Both precincts are in, and only mail is outstanding. North has these votes, and South has
// finished with no ballots.
pub fn counted(take contest: Contest, north: Report, mail: Count) -> Returns {
  var returns = Returns(contest)
  returns.add_report("North", 1, north)
  returns.add_report("South", 1, Report { ..report(0, 0, 0), final: true })
  returns.add_estimate("mail", 1, Estimate { lower: 0, upper: mail })
  returns.add_estimate("in person", 1, Estimate { lower: 0, upper: 0 })
  returns
}
