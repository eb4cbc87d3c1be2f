// Why a sum over the stored reports is the sum over all of the contest's precincts.
part of returns

proof fn absent_names_add_nothing(present: [Text], names: [Text], f: fn(Text) -> Int) {
  require present.all_distinct(name => name), names.all_distinct(name => name)
  require every name in present { names.has(name) }
  require every name in names { present.has(name) or f(name) == 0 }
  decreases names.size
  claim present.sum(f) == names.sum(f)

  last = names.last() else return
  rest = if present.find(last) is some(at) { present.without(at) } else { present }
  absent_names_add_nothing(rest, names[..names.size - 1], f)
}
