// What happened in a run, as seen by an observer who can watch every sensor.
import ./packet { Ballot, Channel, Packet }
import ./scenario { Scenario }
import ./simulation { Event, Simulation }
import ./voters { SensorId, is_majority }

pub data Record {
  changes: List<Progress>,
  mean_neighbors: F64,
  living: Size,
  is_settled: Bool = false,
  waiting: List<SensorId> = [],  // The living sensors that hadn't decided every change by the end.
  slots: Size = 0,
  sent: Size = 0,
  heard: Size = 0,
  collisions: Size = 0,
  resets: Size = 0,
  updates: Size = 0,
}

// How far one change got. The milestones are in order of time.
pub data Progress {
  openings: List<Milestone> = [],
  decisions: List<Milestone> = [],
  abstaining: List<SensorId> = [],  // Those that abstained from it at the end, in order.
}

pub data Milestone { slot: Size, sensor: SensorId, step: Step, ballot: Ballot, channel: Channel }
pub type Step = proposed | opened_acceptance | decided(bits: Size)

// Nobody has decided the change, and the living that don't abstain from it are no majority.
pub fn Progress.is_stalled(self, living: Size, members: Size) -> Bool {
  @decisions.is_empty() and not is_majority(living - @abstaining.size, members)
}

pub fn Record.of(scenario: Scenario) -> Record {
  var simulation = Simulation(scenario)
  var record = Record {
    changes: List.filled(scenario.contests.size, Progress {}),
    mean_neighbors: simulation.radio.mean_neighbors(),
    living: simulation.living(),
  }

  while not simulation.is_over() {
    record.slots += 1
    simulation.step((sensor, event) => record.note(sensor, event))
  }

  record.is_settled = simulation.is_settled()
  record.waiting = simulation.waiting()
  for id in record.waiting {
    change = simulation.network.sensors[id].abstains_from() else continue
    record.changes[change].abstaining.push(id)
  }

  record
}

fn Record.note(edit self, sensor: SensorId, event: Event) {
  match event {
    :reset => @resets += 1
    :updated(_) => @updates += 1
    :sent(_) => @sent += 1
    :collision => @collisions += 1
    :heard(_, _) => @heard += 1
    :proposed(packet) => @add_milestone(sensor, :proposed, packet)
    :opened_acceptance(packet) => @add_milestone(sensor, :opened_acceptance, packet)
    :decided(packet) => @add_milestone(sensor, :decided(packet.voters.count), packet)
  }
}

fn Record.add_milestone(edit self, sensor: SensorId, step: Step, packet: Packet) {
  milestone = Milestone {
    slot: @slots,
    sensor,
    step,
    ballot: packet.ballot,
    channel: packet.channel,
  }

  edit progress = @changes[packet.change]
  if step is :decided(_) {
    progress.decisions.push(milestone)
  } else {
    progress.openings.push(milestone)
  }
}
