import ./packet { Channel }
import ./radio { Field }
import ./samples { calm, contest }

fn finish(scenario: Scenario) -> Simulation {
  var simulation = Simulation(scenario)
  while not simulation.is_over() {
    simulation.step((_, _) => {})
  }

  simulation
}

// For each sensor, the channels that it has decided.
fn Simulation.channels(self) -> List<List<Channel>> {
  @network.sensors.map(sensor => sensor.decisions.map(decision => decision.channel))
}

test "a field of any shape decides a lone proposal" {
  simulation = finish(calm(each(1, 2, 9), each(1, 2, 9)))
  expect simulation.is_settled()
  expect simulation.channels().all(channels => channels == [15])
}

test "rivals settle three changes through fading and resets" (seed: u32) {
  base = calm(4, 3)
  contests = [
    contest([(0, 11), (11, 12)]),
    contest([(3, 13), (5, 14), (8, 15)]),
    contest([(0, 16)]),
  ]
  field = Field { ..base.field, fading: 8.0 }
  channels = finish(Scenario { ..base, field, contests, reset_chance: 0.02, seed }).channels()
  expect channels[0] is [11 | 12, 13 | 14 | 15, 16]
  expect channels.all(decided => decided == channels[0])
}

test "half of the members can't decide, and one more can" {
  half = finish(Scenario { ..calm(6, 1), dead: [3, 4, 5] })
  expect not half.is_settled() and half.slot == 5000
  expect half.channels() == [[], [], [], [], [], []]

  most = finish(Scenario { ..calm(6, 1), dead: [4, 5] })
  expect most.is_settled()
  expect most.channels() == [[15], [15], [15], [15], [], []]
}

test "when dead sensors split the field, only a majority's side decides" {
  split = finish(Scenario { ..calm(9, 1), contests: [contest([(0, 15), (8, 20)])], dead: [5, 6] })
  expect not split.is_settled()
  expect split.channels() == [[15], [15], [15], [15], [15], [], [], [], []]
}

test "a field with nobody alive hasn't settled" {
  expect not finish(Scenario { ..calm(2, 1), dead: [0, 1] }).is_settled()
}

test "a sensor that sleeps through several changes catches up" {
  contests = List.filled_by(6, change => contest([(0, change), (7, change), (15, change)]))
  var simulation =
    Simulation(Scenario { ..calm(4, 4), contests, reset_chance: 0.001, downtime: 400 })
  var widest_gap = 0
  while not simulation.is_over() {
    simulation.step((_, _) => {})
    progress = simulation.network.sensors.map(sensor => sensor.change()).sorted()
    widest_gap = max(widest_gap, progress[15] - progress[0])
  }

  expect widest_gap >= 3
  expect simulation.channels().all(channels => channels == [0, 1, 2, 3, 4, 5])
}

test "in a slot, a sensor sends or receives one packet at most, and none while it's down" {
  var simulation = Simulation(Scenario { ..calm(4, 4), reset_chance: 0.02, seed: each(1..20) })
  var free_from = List.filled(16, 0)
  while not simulation.is_over() {
    slot = simulation.slot + 1
    simulation.step((id, event) => {
      if event is :reset | :sent(_) | :heard(_, _) | :collision {
        expect slot >= free_from[id]
        free_from[id] = slot + if event is :reset { 10 } else { 1 }
      }
    })
  }
}

test "a proposer that resets before its patience can run out still gets a decision" {
  expect finish(Scenario { ..calm(3, 1), reset_chance: 0.1, seed: each(1..20) }).is_settled()
}

test "a rival takes over when the leading proposer goes down for good" {
  var simulation = Simulation(Scenario { ..calm(5, 5), contests: [contest([(0, 15), (24, 20)])] })
  while simulation.network.sensors[23].promised().proposer != 24 {
    simulation.step((_, _) => {})
  }

  simulation.power[24] = :dead
  while not simulation.is_over() {
    simulation.step((_, _) => {})
  }

  expect simulation.is_settled() and simulation.channels()[0] == [15]
  expect simulation.network.sensors[0].decisions[0].ballot.round == 2
}
