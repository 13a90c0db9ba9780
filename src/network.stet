// All the sensors, and the packets that they've sent. Nothing else can change a sensor in here or
// make up a packet, but a caller may lose, repeat, delay and reorder packets as it likes. So the
// claims on Network hold for every radio, schedule and pattern of resets and updates.
part agreement

import ./packet { Ballot, Change, Channel, Packet, no_ballot }
import ./sensor { Outcome, Reaction, Sensor }
import ./voters { SensorId, majorities_overlap }

pub type Network {
  pub readonly sensors: List<Sensor>,
  pub readonly air: List<Packet> = [],
  history: ProofOnly<History>,
}
  // No two sensors decide different channels for the same change.
  claim every a in @sensors {
    every b in @sensors {
      every change in 0..min(a.decisions.size, b.decisions.size) {
        a.decisions[change].channel == b.decisions[change].channel
      }
    }
  }

  // A decided channel was proposed for that change, and each bit behind it is a real acceptance.
  claim every sensor in @sensors {
    every change, decision in sensor.decisions {
      @history.proposals.has((change, decision.channel)) and every id in 0..@sensors.size {
        if decision.voters.has(id) { @history.acceptances.has((change, decision.ballot, id)) }
      }
    }
  }

  // Every sensor has a bit of its own, and counts votes against the full membership.
  claim every id, sensor in @sensors { sensor.id == id and sensor.members == @sensors.size }

  // These carry the proof from one step to the next.
  claim @history.is_sound(@sensors.size)
  claim every sensor in @sensors { @history.explains(sensor) }
  claim every packet in @air { @history.backs(packet, @sensors.size) }

  // No decision is ever forgotten or altered.
  claim every method {
    @sensors.size == (old @sensors).size
      and every id, sensor in old @sensors { sensor.decisions.is_prefix_of(@sensors[id].decisions) }
  }

// All that the sensors have ever done. Only the proof has this.
spec data History {
  proposals: SpecSet<(Change, Channel)>,
  promises: SpecSet<(Change, Ballot, SensorId)>,
  acceptances: SpecSet<(Change, Ballot, SensorId)>,
  mandates: SpecMap<(Change, Ballot), Packet>,  // The promises that opened each accept phase.
}

// Every channel that `propose` has been called with, and the change that it was for.
pub spec fn Network.proposals(self) -> SpecSet<(Change, Channel)> { @history.proposals }

pub spec fn Network.differs_only_at(self, past: Network, actor: SensorId) -> Bool {
  @sensors.size == past.sensors.size
    and every id, sensor in @sensors { id == actor or identical(sensor, past.sensors[id]) }
}

pub fn Network.new(members: Size) -> Network {
  claim every sensor in result.sensors {
    every voter: SensorId { not sensor.has_bit(voter) }
  }

  claim result.sensors.size == members
  claim every sensor in result.sensors { sensor.is_blank() }
  claim every proposal: (Change, Channel) { not result.proposals().has(proposal) }

  Network {
    sensors: List.filled_by(members, id => Sensor(id, members)),
    history: proof_only(History.empty()),
  }
}

pub fn Network.propose(edit self, id: SensorId, channel: Channel) {
  claim every voter: SensorId {
    if @sensors[id].has_bit(voter) { voter == id or (old @sensors[id]).has_bit(voter) }
  }

  claim @differs_only_at(old self, id)
  claim identical(
    @proposals(),
    (old self).proposals().with_key((old @sensors[id].change(), channel)),
  )

  spec before = self
  @sensors[id].propose(channel)
  @history =
    proof_only(@history.with_proposal(@sensors[id].change(), channel).with_votes(@sensors[id]))
  proof step_is_safe(before.history, before.sensors, before.air, @history, @sensors, id)
}

// Returns the packet's position in `air`.
pub fn Network.transmit(edit self, id: SensorId, change: Change) -> Size {
  claim identical(@air[result], @sensors[id].packet_for(change))

  @air.push(@sensors[id].packet_for(change))
  @air.size - 1
}

pub fn Network.deliver(edit self, position: Size, to: SensorId) -> Reaction {
  claim every voter: SensorId {
    if @sensors[to].has_bit(voter) {
      voter == to or (old @sensors[to]).has_bit(voter) or @air[position].voters.has(voter)
    }
  }

  claim @differs_only_at(old self, to) and identical(@proposals(), (old self).proposals())

  spec before = self
  reaction = @sensors[to].hear(@air[position])
  @history = proof_only(@history.with_votes(@sensors[to]))
  proof stays_explained(before.history, @history, to, before.sensors[to])
  proof stays_backed(before.history, @history, to, @air[position], @sensors.size)
  prove @history.is_remembered_by(@sensors[to])
  prove @history.backs(@sensors[to].held, @sensors.size)

  // The receiver's new packet is true, and its vote makes no other packet false.
  proof step_is_safe(before.history, before.sensors, before.air, @history, @sensors, to)
  reaction
}

pub fn Network.tally(edit self, id: SensorId) -> Outcome {
  claim every voter: SensorId {
    if @sensors[id].has_bit(voter) { voter == id or (old @sensors[id]).has_bit(voter) }
  }

  claim @differs_only_at(old self, id) and identical(@proposals(), (old self).proposals())

  spec before = self
  outcome = @sensors[id].tally()
  if outcome == :opened_acceptance {
    @history = proof_only(@history.with_mandate(before.sensors[id].held).with_votes(@sensors[id]))
  }

  proof stays_explained(before.history, @history, id, before.sensors[id])
  proof step_is_safe(before.history, before.sensors, before.air, @history, @sensors, id)
  outcome
}

pub fn Network.reset(edit self, id: SensorId) {
  claim every voter: SensorId {
    if @sensors[id].has_bit(voter) { voter == id or (old @sensors[id]).has_bit(voter) }
  }

  claim @differs_only_at(old self, id) and identical(@proposals(), (old self).proposals())
  claim @sensors[id].has_same_flash(old @sensors[id])
    and identical(@sensors[id].held, @sensors[id].last_vote)

  @sensors[id].reset()
}

pub fn Network.update(edit self, id: SensorId) {
  claim every voter: SensorId {
    if @sensors[id].has_bit(voter) { (old @sensors[id]).has_bit(voter) }
  }

  claim @differs_only_at(old self, id) and identical(@proposals(), (old self).proposals())
  claim identical(@sensors[id].decisions, old @sensors[id].decisions)
  claim @sensors[id].held.phase == :beacon

  @sensors[id].update()
}

pub fn Network.clear_air(edit self) { @air.clear() }

// What the history says of a decision, in terms that other modules can use.
pub proof fn decision_is_backed(network: Network, decider: SensorId, change: Change) {
  require decider < network.sensors.size, change < network.sensors[decider].decisions.size

  spec decision = network.sensors[decider].decisions[change]
  claim network.proposals().has((change, decision.channel))
  claim decision.ballot > no_ballot

  // Each voter has that acceptance in its flash, or else something later, or a sign of a wipe.
  claim every id, voter in network.sensors {
    if decision.voters.has(id) {
      (change, decision.ballot) <= (voter.change(), voter.accepted_in)
        or (change == voter.change() and voter.is_abstaining())
    }
  }

  prove network.history.backs(decision, network.sensors.size)
  prove network.history.is_sound_at((change, decision.ballot), network.sensors.size)
}
