import ./samples { ballot, packet_of }

test "a higher round outranks a higher proposer" {
  expect no_ballot < ballot(1, 0) < ballot(1, 4) < ballot(2, 0)
}

test "compatible packets pool their bits" {
  var held = packet_of(:accept, ballot(1, 0), 15, [0, 1])
  expect not held.is_certificate()
  expect held.merge(packet_of(:accept, ballot(1, 0), 15, [0, 4]))
  expect held.voters.list() == [0, 1, 4]
  expect held.is_certificate() and not held.is_mandate()
}

test "bits from another change, ballot or phase stay out" {
  original = packet_of(:accept, ballot(1, 0), 15, [0, 1])
  twin = packet_of(:accept, ballot(1, 0), 15, [2, 3])
  other = each(
    Packet { ..twin, change: 1 },
    Packet { ..twin, ballot: ballot(2, 0) },
    Packet { ..twin, ballot: ballot(1, 2) },
    Packet { ..twin, phase: :prepare },
  )
  var held = copy original
  expect not held.merge(other)
  expect held.voters.list() == [0, 1]
}

test "promises carry the highest earlier acceptance, whichever way they merge" {
  older = Packet { ..packet_of(:prepare, ballot(3, 0), 15, [0]), accepted_in: ballot(1, 4) }
  newer = Packet { ..packet_of(:prepare, ballot(3, 0), 20, [1]), accepted_in: ballot(2, 1) }
  (first, second) = each((older, newer), (newer, older))
  var held = copy first
  expect held.merge(second)
  expect held.channel == 20 and held.accepted_in == ballot(2, 1)
}
