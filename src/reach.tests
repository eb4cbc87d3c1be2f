test "rivals share the outstanding ballots" {
  expect most_reaching([100, 90, 90], 100, 9, 1) == 1
  expect most_reaching([100, 90, 90], 100, 10, 1) == 2
  expect most_reaching([100, 90, 90], 100, 19, 1) == 2
  expect most_reaching([100, 90, 90], 100, 20, 1) == 3
}

test "one ballot can lift several candidates, but each by only one vote" {
  expect most_reaching([100, 90, 90], 100, 10, 2) == 3
  expect most_reaching([100, 90, 90], 100, 9, 3) == 1
}

test "a target may be out of everyone's reach, or already reached by all" {
  expect most_reaching([5, 3], 9, 3, 1) == 0
  expect most_reaching([5, 3], -1, 0, 1) == 2
  expect most_reaching([], 1, 1, 1) == 0
}
