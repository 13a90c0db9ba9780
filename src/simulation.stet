// Runs a scenario one time slot at a time.
part downtime, isolation

import random { Rng }
import ./network { Network, decision_is_backed }
import ./pacer { Pacer }
import ./packet { Change, Channel, Packet }
import ./radio { Radio }
import ./scenario { Scenario, Update }
import ./sensor { Reaction, Sensor }
import ./voters { SensorId }

pub type Power = on | restarting(since_slot: Size) | dead

// Something that one sensor did.
pub type Event =
  | reset
  | updated(abstains_from: Change?)
  | proposed(read Packet)
  | sent(read Packet)
  | collision
  | heard(sender: SensorId, Reaction)
  | opened_acceptance(read Packet)
  | decided(read Packet)

pub type Simulation {
  pub readonly scenario: Scenario,
  pub readonly slot: Size = 0,  // The last one that ran. The first is 1.
  pub readonly network: Network,
  pub readonly radio: Radio,
  pub readonly power: List<Power>,
  pacers: List<Pacer>,
  rng: Rng,
}
  // The membership is the whole field, however many of its sensors are down.
  claim @network.sensors.size == @scenario.field.layout.full_membership()
  claim @power.size == @network.sensors.size and @pacers.size == @network.sensors.size

  // A sensor that's resetting has lost all that isn't in its flash.
  claim every id, sensor in @network.sensors {
    if @power[id] is :restarting(_) {
      identical(sensor.held, sensor.last_vote)
        and (@pacers[id] == Pacer() or @pacers[id] == Pacer.after_reset())
    }
  }

  // A dead sensor never runs.
  claim every id, sensor in @network.sensors {
    if @scenario.dead.has(id) { @power[id] == :dead and sensor.is_blank() }
  }

  // Sensors propose only what the scenario lists for their change.
  claim every proposal: (Change, Channel) {
    if @network.proposals().has(proposal) { @scenario.lists(proposal.0, proposal.1) }
  }

  // With no fading, no bit gets into a region that's linked to no living sensor outside it.
  claim @radio.field.fading == @scenario.field.fading
  claim every region: SpecSet<SensorId> {
    if is_sealed(region, @scenario, @radio) { has_only_own_bits(region, @network.sensors) }
  }

  // The scenario stays as it was given, and no decision is ever forgotten or altered.
  claim every method {
    identical(@scenario, old @scenario) and every id, sensor in old @network.sensors {
      sensor.decisions.is_prefix_of(@network.sensors[id].decisions)
    }
  }

// Whatever a sensor decides was asked for, by living sensors that are most of the field.
pub proof fn decision_is_legitimate(simulation: Simulation, decider: SensorId, change: Change) {
  require decider < simulation.network.sensors.size
  require change < simulation.network.sensors[decider].decisions.size

  spec decision = simulation.network.sensors[decider].decisions[change]
  claim simulation.scenario.lists(change, decision.channel)
  claim 2 * decision.voters.count > simulation.scenario.field.layout.full_membership()
  claim every id in simulation.scenario.dead { not decision.voters.has(id) }

  decision_is_backed(simulation.network, decider, change)
}

pub fn Simulation.new(scenario: Scenario) -> Simulation {
  claim identical(result.scenario, scenario)
  claim result.honors_updates()

  members = scenario.field.members()
  var power = List.filled(members, Power.on)
  for id in scenario.dead { power[id] = :dead }
  Simulation {
    scenario,
    network: Network(members),
    radio: scenario.radio(),
    power,
    pacers: List.filled(members, Pacer()),
    rng: random.stream(scenario.seed, 1),
  }
}

fn Simulation.has_decided_all(self, sensor: Sensor) -> Bool {
  sensor.change() == @scenario.contests.size
}

fn Simulation.is_waiting(self, sensor: Sensor) -> Bool {
  not @has_decided_all(sensor) and @power[sensor.id] != :dead
}

// Some sensor is living, and each one that is has decided every change.
pub fn Simulation.is_settled(self) -> Bool {
  @network.sensors.any(sensor => @has_decided_all(sensor))
    and not @network.sensors.any(sensor => @is_waiting(sensor))
}

// The sensors that aren't dead and haven't decided every change, in order.
pub fn Simulation.waiting(self) -> List<SensorId> {
  @network.sensors.filter_map(sensor => if @is_waiting(sensor) { sensor.id } else { none })
}

// The sensors that aren't dead, including any that are down.
pub fn Simulation.living(self) -> Size { @power.count(power => power != :dead) }

pub fn Simulation.is_over(self) -> Bool { @slot >= @scenario.max_slots or @is_settled() }

pub fn Simulation.step(edit self, observe: fn(SensorId, Event)) {
  claim if (old self).honors_updates() { @honors_updates() }

  // A sensor that's down decides nothing. It can't propose, send or listen either, since each of
  // those needs its caller to prove that the sensor is on.
  claim every id, sensor in @network.sensors {
    if @power[id] != :on {
      identical(sensor.decisions, old @network.sensors[id].decisions)
    }
  }

  spec before = self
  @slot += 1
  @radio.advance()
  @network.clear_air()

  var awake = List<SensorId>()
  for id in 0..@power.size {
    invariant every earlier in awake { earlier < id and @power[earlier] == :on }
    invariant @slot == before.slot + 1
    invariant every other, sensor in @network.sensors {
      identical(sensor.decisions, before.network.sensors[other].decisions)
        and (other < id
          or (identical(sensor, before.network.sensors[other])
            and @power[other] == before.power[other]))
    }

    invariant if before.honors_updates() {
      every update: Update {
        if @scenario.updates.has(update) and update.sensor < id and update.slot <= @slot {
          @honors(update)
        }
      }
    }

    if @is_due_for_update(id) {
      @update(id, observe)
    } else {
      @wake_after_downtime(id)
      @reset_by_chance(id, observe)
    }

    if @power[id] == :on { awake.push(id) }
  }

  spec powered = self
  var on_air = List.filled<Size?>(@power.size, none)
  for id in awake {
    invariant @has_local_air(on_air) and @ran_only_awake(powered)

    @propose(id, observe)
    on_air[id] = @transmit(id, observe)
  }

  for id in awake {
    invariant @ran_only_awake(powered)

    @listen(id, on_air, observe)
    @tally(id, observe)
  }
}

fn Simulation.is_due_for_update(self, id: SensorId) -> Bool {
  @scenario.updates.has(Update { sensor: id, slot: @slot }) and @power[id] != :dead
}

// Installs new firmware. The downtime starts from now, even if the sensor was already down.
fn Simulation.update(edit self, id: SensorId, observe: fn(SensorId, Event)) {
  proved require id < @power.size, @power[id] != :dead
  claim @switched_only(old self, id)
  claim @power[id] == :restarting(@slot) and @network.sensors[id].held.phase == :beacon

  @power[id] = :restarting(@slot)
  @network.update(id)
  @pacers[id] = Pacer()
  observe(id, :updated(@network.sensors[id].abstains_from()))
}

fn Simulation.wake_after_downtime(edit self, id: SensorId) {
  claim @switched_only(old self, id) and identical(@network, old @network)
  claim @power[id] == match old @power[id] {
    :restarting(since) if @slot - since >= @scenario.downtime => Power.on
    else => old @power[id]
  }

  if @power[id] is :restarting(since) and @slot - since >= @scenario.downtime { @power[id] = :on }
}

fn Simulation.reset_by_chance(edit self, id: SensorId, observe: fn(SensorId, Event)) {
  claim @switched_only(old self, id)
  claim if old @power[id] != :on {
    @power[id] == old @power[id] and identical(@network, old @network)
  }

  if @power[id] == :on and @rng.chance(@scenario.reset_chance) {
    @power[id] = :restarting(@slot)
    @network.reset(id)
    @pacers[id] = Pacer.after_reset()
    observe(id, :reset)
  }
}

// In the same slot, one sensor may have acted, and none has gone down or come back.
spec fn Simulation.differs_only_at(self, past: Simulation, actor: SensorId) -> Bool {
  @slot == past.slot
    and identical(@power, past.power)
    and @network.differs_only_at(past.network, actor)
}

fn Simulation.propose(edit self, id: SensorId, observe: fn(SensorId, Event)) {
  proved require id < @power.size, @power[id] == :on
  claim @differs_only_at(old self, id)

  channel = @scenario.wish(id, @change_of(id)) else return
  if not @pacers[id].should_propose(@network.sensors[id].outlook(), edit @rng) { return }
  @network.propose(id, channel)
  @pacers[id].note_news()
  observe(id, :proposed(@network.sensors[id].held))
}

// Returns the position of the packet in the air, or none if the sensor listens.
fn Simulation.transmit(edit self, id: SensorId, observe: fn(SensorId, Event)) -> Size? {
  proved require id < @power.size, @power[id] == :on
  claim @differs_only_at(old self, id)
  claim (old @network.air).is_prefix_of(@network.air)
  claim if result is some(position) {
    position < @network.air.size and is_local(@network.air[position], id, @scenario, @radio)
  }

  current = @change_of(id)
  change = try @pacers[id].next_slot(current, edit @rng)
  position = @network.transmit(id, change)
  observe(id, :sent(@network.air[position]))
  position
}

fn Simulation.listen(edit self, id: SensorId, on_air: [Size?], observe: fn(SensorId, Event)) {
  proved require id < @power.size, @power[id] == :on
  proved require @has_local_air(on_air)
  claim @differs_only_at(old self, id)

  match @radio.listen(id, other => on_air[other] is not none) {
    :silence => {}
    :collision => observe(id, :collision)
    :heard(sender) => {
      position = on_air[sender] else panic("a sensor that was heard must have transmitted")
      reaction = @network.deliver(position, id)
      current = @change_of(id)
      @pacers[id].note_packet(reaction, @network.air[position].change, current)
      observe(id, :heard(sender, reaction))
    }
  }
}

fn Simulation.tally(edit self, id: SensorId, observe: fn(SensorId, Event)) {
  proved require id < @power.size, @power[id] == :on
  claim @differs_only_at(old self, id)

  change = @change_of(id)
  match @network.tally(id) {
    :waiting => {}
    :opened_acceptance => {
      @pacers[id].note_news()
      observe(id, :opened_acceptance(@network.sensors[id].held))
    }
    :decided => {
      @pacers[id].note_decision(change)
      observe(id, :decided(@network.sensors[id].decisions[change]))
    }
  }
}

fn Simulation.change_of(self, id: SensorId) -> Change { @network.sensors[id].change() }
