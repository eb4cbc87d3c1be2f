import callrace { Contest, Estimate, Margins, Precinct, Report, Returns, assess }

fn main() {
  var mayor = Returns(Contest {
    seats: 1,
    rule: :plurality,
    candidates: ["Ann", "Bo"],
    methods: ["mail"],
    precincts: Map.of_pairs([("North", Precinct {})]),
  })

  mayor.add_report("North", 1, Report {
    ballots: 1000,
    votes: Map.of_pairs([("Ann", 600), ("Bo", 400)]),
  })

  mayor.add_estimate("mail", 1, Estimate { lower: 50, upper: 150 })

  for standing in assess(mayor, Margins { lead_votes: 25 }).candidates {
    Console.print("{standing.name}: {standing.label.name}")  // Ann: elected, then Bo: eliminated
  }
}
