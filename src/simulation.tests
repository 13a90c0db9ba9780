import ./numbers { Positive }
import ./packet { Channel }
import ./radio { Field, Reception }
import ./samples { calm, contest, stormy, stormy_with_updates, updates_of }
import ./sensor { Sensor }

fn finish(scenario: Scenario) -> Simulation {
  var simulation = Simulation(scenario)
  while not simulation.is_over() {
    simulation.step((_, _) => {})
  }

  simulation
}

// For each sensor, the channels that it has decided.
fn Simulation.channels(self) -> List<List<Channel>> {
  @network.sensors.map(sensor => sensor.decisions.map(decision => decision.channel))
}

// Settling

test "a field of any shape decides a lone proposal" {
  simulation = finish(calm(each(1, 2, 9), each(1, 2, 9)))
  expect simulation.is_settled()
  expect simulation.channels().all(channels => channels == [15])
}

test "rivals settle three changes through fading and resets" (seed: u32) {
  base = calm(4, 3)
  contests = [
    contest([(0, 11), (11, 12)]),
    contest([(3, 13), (5, 14), (8, 15)]),
    contest([(0, 16)]),
  ]
  field = Field { ..base.field, fading: 8.0 }
  channels = finish(Scenario { ..base, field, contests, reset_chance: 0.02, seed }).channels()
  expect channels[0] is [11 | 12, 13 | 14 | 15, 16]
  expect channels.all(decided => decided == channels[0])
}

test "half of the members can't decide, and one more can" {
  half = finish(Scenario { ..calm(6, 1), dead: [3, 4, 5] })
  expect not half.is_settled() and half.slot == 5000
  expect half.channels() == [[], [], [], [], [], []]

  most = finish(Scenario { ..calm(6, 1), dead: [4, 5] })
  expect most.is_settled()
  expect most.channels() == [[15], [15], [15], [15], [], []]
}

test "when dead sensors split the field, only a majority's side decides" {
  split = finish(Scenario { ..calm(9, 1), contests: [contest([(0, 15), (8, 20)])], dead: [5, 6] })
  expect not split.is_settled()
  expect split.channels() == [[15], [15], [15], [15], [15], [], [], [], []]
}

test "a field with nobody alive hasn't settled" {
  expect not finish(Scenario { ..calm(2, 1), dead: [0, 1] }).is_settled()
}

test "a change whose proposers are all dead holds up the changes after it" {
  contests = [contest([(0, 11)]), contest([(4, 12)]), contest([(0, 13)])]
  stuck = finish(Scenario { ..calm(5, 1), contests, dead: [4] })
  expect not stuck.is_settled()
  expect stuck.channels() == [[11], [11], [11], [11], []]
}

test "a sensor that sleeps through several changes catches up" {
  contests = List.filled_by(6, change => contest([(0, change), (7, change), (15, change)]))
  var simulation =
    Simulation(Scenario { ..calm(4, 4), contests, reset_chance: 0.001, downtime: 400 })
  var widest_gap = 0
  while not simulation.is_over() {
    simulation.step((_, _) => {})
    progress = simulation.network.sensors.map(sensor => sensor.change()).sorted()
    widest_gap = max(widest_gap, progress[15] - progress[0])
  }

  expect widest_gap >= 3
  expect simulation.channels().all(channels => channels == [0, 1, 2, 3, 4, 5])
}

// What happens in a slot

test "in a slot, a sensor sends or receives one packet at most, and none while it's down" {
  var simulation = Simulation(Scenario { ..calm(4, 4), reset_chance: 0.02, seed: each(1..20) })
  var free_from = List.filled(16, 0)
  while not simulation.is_over() {
    slot = simulation.slot + 1
    simulation.step((id, event) => {
      if event is :reset | :sent(_) | :heard(_, _) | :collision {
        expect slot >= free_from[id]
        free_from[id] = slot + if event is :reset { 10 } else { 1 }
      }
    })
  }
}

test "in each slot the links fade on, and running sensors get just what the radio gives them" {
  scenario = stormy(each(1..6))
  var simulation = Simulation(scenario)
  var radio = Radio(scenario.field, random.stream(scenario.seed, 0))
  while not simulation.is_over() {
    var senders = List<SensorId>(), receptions = List.filled(12, Reception.silence)
    simulation.step((id, event) => {
      if event is :sent(_) { senders.push(id) }
      if event is :collision { receptions[id] = :collision }
      if event is :heard(sender, _) { receptions[id] = :heard(sender) }
    })

    radio.advance()
    for id, reception in receptions {
      if simulation.power[id] == :on {
        expect reception == radio.listen(id, other => senders.has(other))
      } else {
        expect reception == :silence and not senders.has(id)
      }
    }

    expect simulation.network.air.size == senders.size
  }
}

// A sensor and its pacer outside the simulation, which do only what its events report.
type Twin { sensor: Sensor, pacer: Pacer, paced_slot: Int = 0 }

// Gives the pacer its one turn in this slot, with dice that make it choose as the real one did.
fn Twin.pace(edit self, slot: Int, choice: Change?) {
  if @paced_slot == slot { return }
  @paced_slot = slot
  var rng = random.new(slot)
  for _ in 0..2000 {
    var pacer = copy @pacer
    if pacer.next_slot(@sensor.change(), edit rng) == choice {
      @pacer = pacer
      return
    }
  }

  panic("the pacer can't have made this choice")
}

fn Twin.follow(edit self, event: Event, scenario: Scenario, on_air: Map<SensorId, Packet>) {
  change = @sensor.change()
  match event {
    :reset => {
      @sensor.reset()
      @pacer = Pacer.after_reset()
    }
    :updated(_) => {
      @sensor.update()
      @pacer = Pacer()
    }
    :proposed(packet) => {
      channel = scenario.contests[change].rivals.get(@sensor.id)
      @sensor.propose(channel else panic("only a change's rivals propose"))
      @pacer.note_news()
      expect packet == @sensor.held
    }
    :sent(packet) => expect packet == @sensor.packet_for(packet.change)
    :collision => {}
    :heard(sender, reaction) => {
      packet = on_air.get(sender) else panic("only a sender can be heard")
      expect reaction == @sensor.hear(packet)
      @pacer.note_packet(reaction, packet.change, change)
    }
    :opened_acceptance(packet) => {
      expect @sensor.tally() == :opened_acceptance and packet == @sensor.held
      @pacer.note_news()
    }
    :decided(packet) => {
      expect @sensor.tally() == :decided and packet == @sensor.decisions[change]
      @pacer.note_decision(change)
    }
  }
}

// Runs the scenario to its end, checking each slot's events against the twins.
fn finish_with_twins(scenario: Scenario) -> Simulation {
  var simulation = Simulation(scenario)
  members = scenario.field.members()
  var twins = List.filled_by(members, id => Twin { sensor: Sensor(id, members), pacer: Pacer() })
  while not simulation.is_over() {
    slot = simulation.slot + 1
    var on_air = Map<SensorId, Packet>()
    simulation.step((id, event) => {
      if event is :sent(packet) { on_air[id] = packet }
      if event is not :reset | :updated(_) | :proposed(_) {
        twins[id].pace(slot, on_air.get(id)?.change)
      }

      twins[id].follow(event, scenario, on_air)
    })

    for id, edit twin in twins {
      if simulation.power[id] == :on { twin.pace(slot, none) }
      expect twin.sensor == simulation.network.sensors[id] and twin.pacer == simulation.pacers[id]
    }
  }

  simulation
}

test "the events tell all that happens to each sensor and its pacer" {
  expect finish_with_twins(stormy(each(1..6))).is_settled()
}

test "the events tell all that happens in a field of any size" {
  expect finish_with_twins(calm(each(1, 5), each(1, 3))).is_settled()
}

test "the events tell all that happens in a run with updates" {
  _ = finish_with_twins(stormy_with_updates(each(1..6)))
}

// Resets

test "a reset loses the merged bits and the pacer, and nothing that's in flash" {
  var simulation = Simulation(stormy(each(1..6))), lost_bits = 0, lost_pacers = 0
  while not simulation.is_over() {
    before = copy simulation
    simulation.step((_, _) => {})
    for id, sensor in simulation.network.sensors {
      if simulation.power[id] is not :restarting(_) { continue }
      was = before.network.sensors[id]
      expect sensor.held == was.last_vote and simulation.pacers[id] == Pacer.after_reset()
      expect sensor.last_vote == was.last_vote and sensor.decisions == was.decisions
      expect sensor.accepted_in == was.accepted_in
      expect sensor.accepted_channel == was.accepted_channel
      if was.held.voters.count > sensor.held.voters.count { lost_bits += 1 }
      if before.pacers[id] != Pacer.after_reset() and before.pacers[id] != Pacer() {
        lost_pacers += 1
      }
    }
  }

  expect lost_bits > 0 and lost_pacers > 0
}

test "a reset takes exactly the downtime" {
  downtime = each(1, 2, 25)
  var simulation = Simulation(Scenario { ..calm(1, 1), reset_chance: 1.0, downtime })
  var proposed_in = List<Int>()
  for slot in 1..40 {
    simulation.step((_, event) => if event is :proposed(_) { proposed_in.push(slot) })
    simulation.scenario.reset_chance = 0.0
  }

  expect proposed_in == [1 + downtime]
}

test "each running sensor resets at the given rate, and a dead one never does" {
  (reset_chance, least, most) = each((0.0, 0, 0), (0.05, 160, 240), (1.0, 4000, 4000))
  var simulation = Simulation(Scenario { ..calm(3, 1), dead: [1], reset_chance, downtime: 1 })
  var resets = [0, 0, 0]
  for _ in 0..4000 {
    simulation.step((id, event) => if event is :reset { resets[id] += 1 })
  }

  expect least <= resets[0] <= most and resets[1] == 0 and least <= resets[2] <= most
}

test "the seed decides the resets, as well as the radio" {
  powers = [1, 2].map(seed => {
    var simulation = Simulation(Scenario { ..calm(8, 8), reset_chance: 0.5, seed })
    simulation.step((_, _) => {})
    simulation.power
  })

  expect powers[0] != powers[1]
}

// Updates

test "an update comes in its slot, keeps the decisions, and stops the sensor for the downtime" {
  scenario = stormy_with_updates(each(1..20))
  var simulation = Simulation(scenario)
  while not simulation.is_over() {
    before = copy simulation.network.sensors
    var updated = List<SensorId>(), active = List<SensorId>()
    simulation.step((id, event) => if event is :updated(_) {
      updated.push(id)
    } else {
      active.push(id)
    })

    due = scenario.updates.filter(update => update.slot == simulation.slot)
    expect updated == due.map(update => update.sensor).sorted()
    for Update { sensor: id, slot } in scenario.updates {
      if not (slot <= simulation.slot < slot + 7) { continue }
      sensor = simulation.network.sensors[id]
      expect not active.has(id) and sensor.decisions == before[id].decisions
      expect sensor.held.phase == :beacon and simulation.pacers[id] == Pacer()
    }
  }
}

test "an update takes the place of a reset, and starts the downtime again" {
  updates = updates_of([(0, 1), (0, 6), (0, 9)])
  var simulation = Simulation(Scenario { ..calm(1, 1), reset_chance: 1.0, downtime: 3, updates })
  var events = List<Text>()
  for slot in 1..=12 {
    simulation.step(
      (_, event) => events.push("{slot} {if event is :updated(_) { "update" } else { "other" }}")
    )
  }

  expect events == ["1 update", "4 other", "6 update", "9 update", "12 other"]
}

test "an update doesn't wake a dead sensor" {
  simulation = finish(Scenario { ..calm(3, 1), dead: [2], updates: updates_of([(2, 1)]) })
  expect simulation.power[2] == :dead and simulation.channels() == [[15], [15], []]
}

test "a line settles whenever its only proposer, or a sensor that joins its halves, is updated" {
  updates = updates_of([(each(0, 2), each(1..60))])
  simulation = finish(Scenario { ..calm(5, 1), updates })
  expect simulation.is_settled() and simulation.channels().all(channels => channels == [15])
}

test "rivals settle every change, however often a minority is updated" (seed: u32) {
  var rng = random.new(seed), ids = List.filled_by(12, id => id), updates = Set<Update>()
  rng.shuffle(edit ids)
  for sensor in ids[..5] {
    for _ in 0..6 { updates.add(Update { sensor, slot: rng.between(1, 400) }) }
  }

  channels = finish(Scenario { ..stormy(seed), dead: [], updates }).channels()
  expect channels[0] is [11 | 12, 13 | 14 | 15]
  expect channels.all(decided => decided == channels[0])
}

test "a change stalls if most sensors lose their votes on it" {
  simulation = finish(Scenario { ..calm(3, 1), updates: updates_of([(0, 3), (1, 3)]) })
  expect simulation.slot == 5000 and simulation.waiting() == [0, 1, 2]
}

// Proposing and retrying

test "a proposer starts as soon as it has decided the change before, even through a reset" {
  scenario = stormy(each(1..6))
  var simulation = Simulation(scenario)
  while not simulation.is_over() {
    before = copy simulation.network.sensors
    var proposers = List<SensorId>()
    simulation.step((id, event) => if event is :proposed(_) { proposers.push(id) })
    for id, sensor in before {
      if sensor.held.phase == :beacon and simulation.power[id] == :on {
        expect proposers.has(id) == (scenario.wish(id, sensor.change()) is not none)
      }
    }
  }
}

test "a rival takes over when the leading proposer goes down for good" {
  var simulation = Simulation(Scenario { ..calm(5, 5), contests: [contest([(0, 15), (24, 20)])] })
  while simulation.network.sensors[23].promised().proposer != 24 {
    simulation.step((_, _) => {})
  }

  simulation.power[24] = :dead
  while not simulation.is_over() {
    simulation.step((_, _) => {})
  }

  expect simulation.is_settled() and simulation.channels()[0] == [15]
  expect simulation.network.sensors[0].decisions[0].ballot.round == 2
}

test "a proposer that resets before its patience can run out still gets a decision" {
  expect finish(Scenario { ..calm(3, 1), reset_chance: 0.1, seed: each(1..20) }).is_settled()
}

test "a proposer that's updated in its own ballot listens first, and then starts the next round" {
  scenario = Scenario { ..calm(3, 1), updates: updates_of([(0, 3)]) }
  var simulation = Simulation(scenario), started = List<(Int, Text)>()
  while not simulation.is_over() {
    slot = simulation.slot + 1
    simulation.step((_, event) => {
      if event is :proposed(packet) { started.push((slot, "{packet.ballot}")) }
    })
  }

  expect started is [(1, "1.0"), (again, "2.0u1")] and again > 13 + 60
  expect simulation.is_settled()
    and simulation.network.sensors[0].decisions[0].voters.list() == [1, 2]
}

test "frequent resets don't stall a field where a majority can vote, whoever is updated" (
  seed: Int,
) {
  var rng = random.new(seed), updates = Set<Update>()
  rivals = List.filled_by(rng.between(1, 3), at => (SensorId(4 * at), Channel(11 + at)))
  for sensor in [0, 4, 8, rng.below(12)] {
    for _ in 0..rng.below(4) { updates.add(Update { sensor, slot: rng.between(1, 150) }) }
  }

  contests = [contest(rivals), contest(rivals)]
  reset_chance = 0.05 + 0.15 * rng.float()
  scenario = Scenario { ..calm(4, 3), contests, updates, reset_chance, max_slots: 200_000, seed }
  expect finish(scenario).is_settled()
}

test "a stalled proposer can be updated, and start a higher round, any number of times" {
  updates = updates_of(List.filled_by(100, at => (SensorId(0), Positive(300 * (at + 1)))))
  stalled = Scenario { ..calm(3, 1), dead: [2], updates: updates.union(updates_of([(0, 2)])) }
  simulation = finish(Scenario { ..stalled, reset_chance: 0.1, downtime: 1, max_slots: 31_000 })
  expect simulation.network.sensors[1].promised().round > 64
}
