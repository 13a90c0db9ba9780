import ./packet { Phase }
import ./samples { ballot, packet_of }

test "a proposer collects promises, then acceptances, and then decides" {
  var sensor = Sensor(0, 5)
  sensor.propose(15)
  expect sensor.hear(packet_of(:prepare, ballot(1, 0), 15, [0, 1])) == :learned
  expect sensor.tally() == :waiting
  expect sensor.hear(packet_of(:prepare, ballot(1, 0), 15, [0, 2])) == :learned
  expect sensor.tally() == :opened_acceptance
  expect sensor.held.phase == :accept and sensor.held.voters.list() == [0]

  expect sensor.hear(packet_of(:accept, ballot(1, 0), 15, [0, 3])) == :learned
  expect sensor.tally() == :waiting
  expect sensor.hear(packet_of(:accept, ballot(1, 0), 15, [0, 4])) == :learned
  expect sensor.tally() == :decided
  expect sensor.decisions.map(decision => decision.channel) == [15]
  expect sensor.held.change == 1 and sensor.held.phase == :beacon
}

test "only the proposer acts on a majority of promises" {
  var sensor = Sensor(3, 5)
  expect sensor.hear(packet_of(:prepare, ballot(1, 0), 15, [0, 1, 2, 4])) == :learned
  expect sensor.tally() == :waiting
}

test "a higher ballot or a later phase replaces the held bits" {
  var sensor = Sensor(2, 5)
  _ = sensor.hear(packet_of(:prepare, ballot(1, 0), 15, [0, 1]))
  better =
    each(packet_of(:prepare, ballot(2, 0), 15, [0]), packet_of(:accept, ballot(1, 0), 15, [0]))
  expect sensor.hear(better) == :learned
  expect sensor.held.is_compatible(better) and sensor.held.voters.list() == [0, 2]
}

test "an outranked packet is dropped, and its sender is behind" {
  var sensor = Sensor(2, 5)
  _ = sensor.hear(packet_of(:accept, ballot(1, 4), 20, [4]))
  worse = each(
    packet_of(:accept, ballot(1, 0), 15, [0, 1]),
    packet_of(:prepare, ballot(1, 4), 20, [1, 3, 4]),
    packet_of(:accept, ballot(1, 4), 20, [4]),
    Packet.beacon(0, 5),
  )
  expect sensor.hear(worse) == :sender_behind
  expect sensor.held.channel == 20 and sensor.held.voters.list() == [2, 4]
}

test "a reset loses the merged bits, but not the promise or the acceptance" {
  var sensor = Sensor(2, 5)
  _ = sensor.hear(packet_of(:accept, ballot(1, 0), 15, [0]))
  _ = sensor.hear(packet_of(:prepare, ballot(2, 4), 20, [4]))
  _ = sensor.hear(packet_of(:prepare, ballot(2, 4), 20, [3, 4]))
  sensor.reset()
  expect sensor.hear(packet_of(:accept, ballot(1, 3), 26, [3])) == :sender_behind
  expect sensor.held.ballot == ballot(2, 4) and sensor.held.voters.list() == [2, 4]

  expect sensor.hear(packet_of(:prepare, ballot(3, 4), 20, [4])) == :learned
  expect sensor.held.channel == 15 and sensor.held.accepted_in == ballot(1, 0)
}

test "a proposer that resets doesn't open the same ballot twice" {
  var sensor = Sensor(4, 5)
  sensor.propose(20)
  _ = sensor.hear(packet_of(:prepare, ballot(1, 4), 20, [2, 3, 4]))
  expect sensor.tally() == :opened_acceptance
  sensor.reset()

  late = Packet { ..packet_of(:prepare, ballot(1, 4), 15, [0, 1, 4]), accepted_in: ballot(1, 0) }
  _ = sensor.hear(late)
  expect sensor.tally() == :waiting
  sensor.propose(26)
  expect sensor.held.ballot == ballot(2, 4) and sensor.held.channel == 20
}

test "a certificate decides even a sensor that has promised a higher ballot" {
  var sensor = Sensor(4, 5)
  sensor.propose(20)
  expect sensor.hear(packet_of(:accept, ballot(1, 0), 15, [0, 1, 2])) == :learned
  expect sensor.tally() == :decided
  expect sensor.packet_for(0).channel == 15 and sensor.packet_for(0).voters.list() == [0, 1, 2]
}

test "a sensor takes the changes in order" {
  first = packet_of(:accept, ballot(1, 0), 15, [0, 1, 2])
  second = Packet { ..first, change: 1, channel: 20 }
  var sensor = Sensor(4, 5)
  expect sensor.hear(second) == :sender_ahead and sensor.tally() == :waiting
  expect sensor.hear(first) == :learned and sensor.tally() == :decided
  expect sensor.hear(first) == :nothing_new and sensor.tally() == :waiting
  expect sensor.hear(Packet.beacon(0, 5)) == :sender_behind
  expect sensor.hear(second) == :learned and sensor.tally() == :decided
  expect sensor.decisions.map(decision => decision.channel) == [15, 20]
}

test "bits beyond a majority are merged, but aren't news" {
  var sensor = Sensor(2, 5)
  expect sensor.hear(packet_of(:prepare, ballot(1, 0), 15, [0, 1])) == :learned
  expect sensor.hear(packet_of(:prepare, ballot(1, 0), 15, [0, 1, 3])) == :nothing_new
  expect sensor.hear(packet_of(:prepare, ballot(1, 0), 15, [0, 4])) == :sender_behind
  expect sensor.held.voters.count == 5
}

test "a certificate isn't displaced before it's tallied" {
  var sensor = Sensor(4, 5)
  _ = sensor.hear(packet_of(:accept, ballot(1, 0), 15, [0, 1, 2]))
  expect sensor.hear(packet_of(each(:prepare, :accept), ballot(2, 3), 15, [3])) == :sender_behind
  expect sensor.tally() == :decided and sensor.decisions[0].ballot == ballot(1, 0)
}

// It has decided change 0, and accepted channel 20 for change 1.
fn midway() -> Sensor {
  var sensor = Sensor(2, 5)
  _ = sensor.hear(packet_of(:accept, ballot(1, 0), 15, [0, 1, 4]))
  _ = sensor.tally()
  _ = sensor.hear(Packet { ..packet_of(:accept, ballot(3, 4), 20, [4]), change: 1 })
  sensor
}

test "an update keeps the decisions, and no other ballot or packet" {
  var sensor = midway()
  sensor.update()
  beacon = Packet.beacon(1, 5)
  expect sensor == Sensor {
    id: 2,
    members: 5,
    decisions: midway().decisions,
    wipes: 1,
    last_vote: beacon,
    held: beacon,
  }
}

test "an update changes nothing for a sensor that hasn't voted on its change" {
  var sensor = Sensor(2, 5)
  sensor.update()
  expect sensor == Sensor(2, 5)

  _ = sensor.hear(packet_of(:accept, ballot(1, 0), 15, [0, 1]))
  expect sensor.tally() == :decided
  sensor.update()
  _ = sensor.hear(Packet { ..packet_of(:prepare, ballot(1, 0), 20, [0]), change: 1 })
  expect sensor.held.voters.list() == [0, 2]
}

test "a sensor whose votes were wiped passes on bits without its own, until the next change" {
  var sensor = Sensor(2, 5)
  _ = sensor.hear(packet_of(each(:prepare, :accept), ballot(1, 0), 15, [0]))
  sensor.update()
  if each(false, true) { sensor.update() }
  sensor.reset()

  expect sensor.hear(packet_of(:prepare, ballot(1, 4), 20, [4])) == :learned
  expect sensor.held.voters.list() == [4] and sensor.held.accepted_in == no_ballot
  expect sensor.hear(packet_of(:accept, ballot(1, 4), 20, [3, 4])) == :learned
  expect sensor.tally() == :waiting
  expect sensor.hear(packet_of(:accept, ballot(1, 4), 20, [1, 4])) == :learned
  expect sensor.tally() == :decided and sensor.decisions[0].voters.list() == [1, 3, 4]

  _ = sensor.hear(Packet { ..packet_of(:prepare, ballot(1, 0), 26, [0]), change: 1 })
  expect sensor.held.voters.list() == [0, 2]
}

test "a proposer whose votes were wiped opens only a ballot that it has started since" {
  var sensor = Sensor(4, 5)
  for _ in 0..each(1, 2) {
    sensor.propose(20)
    forgotten = copy sensor.held.ballot
    sensor.update()
    var twin = copy sensor
    twin.propose(20)
    expect twin.held.ballot > forgotten

    _ = sensor.hear(packet_of(:prepare, forgotten, 20, [0, 1, 2]))
    expect sensor.tally() == :waiting
    sensor.update()
  }

  sensor.propose(20)
  _ = sensor.hear(packet_of(:prepare, sensor.held.ballot, 20, [0, 1]))
  expect sensor.tally() == :waiting
  _ = sensor.hear(packet_of(:prepare, sensor.held.ballot, 20, [2]))
  expect sensor.tally() == :opened_acceptance and sensor.held.voters.count == 0
}

test "a wiped proposer is stranded until it holds a ballot that can finish" {
  var sensor = Sensor(2, 5)
  expect sensor.outlook() == :not_begun
  sensor.propose(20)
  expect sensor.outlook() == :under_way(1)
  sensor.update()
  expect sensor.outlook() == :stranded(1)

  round = each(1, 3)
  (phase, proposer, outlook) = each(
    (Phase.prepare, 2, Outlook.stranded(round)),
    (Phase.accept, 2, Outlook.under_way(round)),
    (Phase.prepare, 4, Outlook.under_way(round)),
  )
  _ = sensor.hear(packet_of(phase, ballot(round, proposer), 20, [proposer]))
  sensor.reset()
  expect sensor.outlook() == outlook
  sensor.propose(20)
  expect sensor.outlook() == :under_way(round + 1)
}
