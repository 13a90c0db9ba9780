fn voters_of(members: Size, ids: [SensorId]) -> Voters {
  var voters = Voters(members)
  for id in ids { voters.add(id) }
  voters
}

test "exactly half is not a majority" {
  expect not voters_of(4, [0, 3]).is_majority()
  expect voters_of(4, [0, 1, 3]).is_majority()
  expect not voters_of(5, [0, 4]).is_majority()
  expect voters_of(5, [0, 2, 4]).is_majority()
  expect not voters_of(1, []).is_majority()
  expect voters_of(1, [0]).is_majority()
}

test "a voter who is heard twice counts once" (left: List<u8>, right: List<u8>) {
  var voters = voters_of(256, left.map(id => SensorId(id)))
  voters.add_all(voters_of(256, right.map(id => SensorId(id))))
  expected = Set.of(left + right).keys().sorted().map(id => SensorId(id))
  expect voters.list() == expected
  expect voters.count == expected.size
}
