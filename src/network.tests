import random

fn Network.pass(edit self, path: [SensorId]) {
  for hop in 1..path.size {
    _ = @deliver(@transmit(path[hop - 1], 0), path[hop])
    _ = @tally(path[hop])
  }
}

fn Network.channels(self, id: SensorId) -> List<Channel> {
  @sensors[id].decisions.map(decision => decision.channel)
}

test "a rival carries on a choice that only one sensor knows was made" {
  var network = Network(5)
  network.propose(0, 15)
  network.pass([0, 1, 2, 0, 1, 2])
  expect network.channels(2) == [15] and network.channels(1) == []

  for id in 0..5 { network.reset(id) }
  network.propose(4, 20)
  network.pass([4, 1, 3, 4, 3, 1, 4])
  expect network.channels(4) == [15]
  expect network.sensors[4].decisions[0].ballot.proposer == 4
}

test "a sensor that has forgotten its acceptance can't help a rival to another channel" {
  var network = Network(3)
  network.propose(0, 15)
  network.pass([0, 1, 0, 1])
  expect network.channels(1) == [15]

  network.update(0)
  network.propose(2, 20)
  network.pass([2, 0, 2, 0, 2])
  expect network.channels(0) == [] and network.channels(2) == []

  network.pass([1, 0, 2])
  expect network.channels(0) == [15] and network.channels(2) == [15]
}

test "a sensor that has forgotten its promise can't accept the ballot that it promised to refuse" {
  var network = Network(3)
  network.propose(0, 15)
  network.pass([0, 1, 0])
  network.propose(2, 20)
  network.pass([2, 1, 2])

  network.update(1)
  network.pass([0, 1, 0])
  expect network.channels(0) == [] and network.channels(1) == []

  network.pass([2, 1, 0, 1, 2])
  for id in 0..3 { expect network.channels(id) == [20] }
}

// This is harsher than any radio: old packets arrive at any time, and rivals never back off.
// Returns the channel for each change that was decided, having checked that all agree on it.
fn run_hostile_schedule(seed: u32, update_chance: F64) -> Map<Change, Channel> {
  var rng = random.new(seed), proposed = Set<(Change, Channel)>()
  members = rng.between(1, 5)
  var network = Network(members)
  for step in 0..2000 {
    id = rng.below(members)
    if update_chance > 0.0 and rng.chance(update_chance) { network.update(id) }
    change = network.sensors[id].change()
    match rng.below(30) {
      0 => {
        proposed.add((change, step))
        network.propose(id, step)
      }
      1 => network.reset(id)
      2..=9 if not network.air.is_empty() => {
        _ = network.deliver(rng.between(max(network.air.size - 30, 0), network.air.size - 1), id)
      }
      10..=15 => _ = network.tally(id)
      else => {
        to = rng.below(members)
        _ = network.deliver(network.transmit(id, min(change, network.sensors[to].change())), to)
      }
    }
  }

  var chosen = Map<Change, Channel>()
  for id in 0..members {
    for change, channel in network.channels(id) {
      expect proposed.has((change, channel))
      expect chosen.get_or_insert(change, channel) == channel
    }
  }

  chosen
}

test "sensors agree on proposed channels under a hostile schedule" (seed: u32) {
  expect not run_hostile_schedule(seed, update_chance: 0.0).is_empty()
}

// Updates may stall any one run, so this asks only that most runs get somewhere.
test "sensors agree under a hostile schedule with updates" {
  runs = List.filled_by(200, seed => run_hostile_schedule(u32(seed), update_chance: 0.01))
  expect runs.count(chosen => not chosen.is_empty()) > 100
}
