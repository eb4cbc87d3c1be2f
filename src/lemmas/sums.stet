// Why the stored reports add up to what all of the contest's precincts do, each taken once.
part of returns

proof fn absent_names_add_nothing(present: [Text], names: [Text], f: fn(Text) -> Int) {
  require present.all_distinct(name => name), names.all_distinct(name => name)
  require every name in present { names.has(name) }
  require every name in names { present.has(name) or f(name) == 0 }
  decreases names.size
  claim present.sum(f) == names.sum(f)

  last = names.last() else return
  rest = if present.find(last) is some(at) { present.without(at) } else { present }
  absent_names_add_nothing(rest, names[..names.size - 1], f)
}

proof fn one_report_changes_only_its_own_votes(
  was: Returns,
  now: Returns,
  precinct: Str,
  candidate: Str,
) {
  require identical(now.contest, was.contest), now.contest.precincts.has(precinct)
  require every other: Text {
    other == precinct or identical(now.report(other), was.report(other))
  }

  claim now.exact_votes(candidate) - votes_in(now.report(precinct), candidate)
    == was.exact_votes(candidate) - votes_in(was.report(precinct), candidate)
}
