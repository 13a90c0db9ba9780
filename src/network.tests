import random

fn Network.pass(edit self, path: [SensorId]) {
  for hop in 1..path.size {
    _ = @deliver(@transmit(path[hop - 1], 0), path[hop])
    _ = @tally(path[hop])
  }
}

fn Network.channels(self, id: SensorId) -> List<Channel> {
  @sensors[id].decisions.map(decision => decision.channel)
}

test "a rival carries on a choice that only one sensor knows was made" {
  var network = Network(5)
  network.propose(0, 15)
  network.pass([0, 1, 2, 0, 1, 2])
  expect network.channels(2) == [15] and network.channels(1) == []

  for id in 0..5 { network.reset(id) }
  network.propose(4, 20)
  network.pass([4, 1, 3, 4, 3, 1, 4])
  expect network.channels(4) == [15]
  expect network.sensors[4].decisions[0].ballot.proposer == 4
}

// This is harsher than any radio: old packets arrive at any time, and rivals never back off.
test "sensors agree on proposed channels under a hostile schedule" (seed: u32) {
  var rng = random.new(seed), proposed = Set<(Change, Channel)>()
  members = rng.between(1, 5)
  var network = Network(members)
  for step in 0..2000 {
    id = rng.below(members)
    change = network.sensors[id].change()
    match rng.below(30) {
      0 => {
        proposed.add((change, step))
        network.propose(id, step)
      }
      1 => network.reset(id)
      2..=9 if not network.air.is_empty() => {
        _ = network.deliver(rng.between(max(network.air.size - 30, 0), network.air.size - 1), id)
      }
      10..=15 => _ = network.tally(id)
      else => {
        to = rng.below(members)
        _ = network.deliver(network.transmit(id, min(change, network.sensors[to].change())), to)
      }
    }
  }

  var chosen = Map<Change, Channel>()
  for id in 0..members {
    for change, channel in network.channels(id) {
      expect proposed.has((change, channel))
      expect chosen.get_or_insert(change, channel) == channel
    }
  }

  expect not chosen.is_empty()
}
