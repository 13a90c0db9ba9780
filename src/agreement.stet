// Why the sensors agree. Every bit in every packet stands for a vote in the history, so the usual
// argument for Paxos applies, however the bits were merged on their way. None of this is compiled.
part of network

spec fn History.empty() -> History {
  History { proposals: SpecSet(), promises: SpecSet(), acceptances: SpecSet(), mandates: SpecMap() }
}

spec fn History.with_proposal(self, change: Change, channel: Channel) -> History {
  History { ..self, proposals: @proposals.with_key((change, channel)) }
}

// Records the votes that are in this sensor's flash. Those of one that abstains don't count.
spec fn History.with_votes(self, sensor: Sensor) -> History {
  if sensor.is_abstaining() { return self }
  promises = @promises.with_key((sensor.change(), sensor.promised(), sensor.id))
  if sensor.accepted_in == no_ballot { return History { ..self, promises } }
  acceptances = @acceptances.with_key((sensor.change(), sensor.accepted_in, sensor.id))
  History { ..self, promises, acceptances }
}

spec fn History.with_mandate(self, mandate: Packet) -> History {
  History { ..self, mandates: @mandates.with_entry((mandate.change, mandate.ballot), mandate) }
}

// This ballot's proposer asked for acceptances of this channel.
spec fn History.opened(self, change: Change, ballot: Ballot, channel: Channel) -> Bool {
  @mandates.get((change, ballot)) is some(mandate) and mandate.channel == channel
}

// The voter made this promise, and the packet hides none of its earlier acceptances.
spec fn History.backs_promise(self, packet: Packet, id: SensorId) -> Bool {
  @promises.has((packet.change, packet.ballot, id)) and every earlier: Ballot {
    if @acceptances.has((packet.change, earlier, id)) and earlier < packet.ballot {
      earlier <= packet.accepted_in
    }
  }
}

// All that the packet says is true.
spec fn History.backs(self, packet: Packet, members: Int) -> Bool {
  packet.voters.members == members and match packet.phase {
    :beacon => true
    :prepare => packet.accepted_in < packet.ballot
      and @proposals.has((packet.change, packet.channel))
      and (packet.accepted_in == no_ballot
        or @opened(packet.change, packet.accepted_in, packet.channel))
      and every id: SensorId {
        if packet.voters.has(id) { @backs_promise(packet, id) }
      }
    :accept => @opened(packet.change, packet.ballot, packet.channel) and every id: SensorId {
      if packet.voters.has(id) { @acceptances.has((packet.change, packet.ballot, id)) }
    }
  }
}

// Each accept phase began with a majority's promises.
spec fn History.is_sound(self, members: Int) -> Bool {
  every key: (Change, Ballot) { @is_sound_at(key, members) }
}

spec fn History.is_sound_at(self, key: (Change, Ballot), members: Int) -> Bool {
  mandate = @mandates.get(key) else return true
  key == (mandate.change, mandate.ballot) and mandate.is_mandate() and @backs(mandate, members)
}

// The sensor's flash has its highest votes unless it abstains, and it has cast none on a later
// change.
spec fn History.is_remembered_by(self, sensor: Sensor) -> Bool {
  every change: Change {
    every ballot: Ballot {
      (if @promises.has((change, ballot, sensor.id)) {
        is_covered(sensor, change, ballot, sensor.promised())
      })
        and if @acceptances.has((change, ballot, sensor.id)) {
          is_covered(sensor, change, ballot, sensor.accepted_in)
        }
    }
  }
}

// A proposer can't open a ballot again. After a reset its flash shows that it did, and after an
// update it has more wipes than the ballot.
spec fn History.is_never_reopened_by(self, sensor: Sensor) -> Bool {
  every change: Change {
    every ballot: Ballot {
      if @mandates.has((change, ballot)) and ballot.proposer == sensor.id {
        (change, ballot.wipes, ballot) <= (sensor.change(), sensor.wipes, sensor.accepted_in)
      }
    }
  }
}

// The sensor has moved on from this vote's change, or abstains from it, or `highest` is no lower.
spec fn is_covered(sensor: Sensor, change: Change, ballot: Ballot, highest: Ballot) -> Bool {
  change < sensor.change()
    or (change == sensor.change() and (sensor.is_abstaining() or ballot <= highest))
}

spec fn History.explains(self, sensor: Sensor) -> Bool {
  @is_remembered_by(sensor)
    and @is_never_reopened_by(sensor)
    and (sensor.accepted_in == no_ballot
      or (@opened(sensor.change(), sensor.accepted_in, sensor.accepted_channel)
        and (sensor.is_abstaining()
          or @acceptances.has((sensor.change(), sensor.accepted_in, sensor.id)))))
    and @backs(sensor.last_vote, sensor.members)
    and @backs(sensor.held, sensor.members)
    and every decision in sensor.decisions { @backs(decision, sensor.members) }
}

// Nothing was erased, only `actor` voted or opened a ballot, and it accepted nothing below a
// promise that it had made.
spec fn History.follows(self, past: History, actor: SensorId) -> Bool {
  @proposals.has_all(past.proposals)
    and @promises.has_all(past.promises)
    and @acceptances.has_all(past.acceptances)
    and (every key: (Change, Ballot) {
      if past.mandates.has(key) { identical(@mandates.get(key), past.mandates.get(key)) }
    })
    and (every key: (Change, Ballot) {
      if @mandates.has(key) and not past.mandates.has(key) { key.1.proposer == actor }
    })
    and (every vote: (Change, Ballot, SensorId) {
      if @promises.has(vote) and not past.promises.has(vote) { vote.2 == actor }
    })
    and every vote: (Change, Ballot, SensorId) {
      if @acceptances.has(vote) and not past.acceptances.has(vote) {
        vote.2 == actor and every ballot: Ballot {
          if past.promises.has((vote.0, ballot, actor)) { ballot <= vote.1 }
        }
      }
    }
}

proof fn stays_backed(past: History, now: History, actor: SensorId, packet: Packet, members: Int) {
  require now.follows(past, actor), past.backs(packet, members)
  claim now.backs(packet, members)
}

proof fn stays_explained(past: History, now: History, actor: SensorId, sensor: Sensor) {
  require now.follows(past, actor), past.explains(sensor)
  claim now.backs(sensor.last_vote, sensor.members)
  claim now.backs(sensor.held, sensor.members)
  claim every decision in sensor.decisions { now.backs(decision, sensor.members) }
  claim if sensor.id != actor { now.explains(sensor) }
}

// The heart of Paxos. Some sensor is in both the certificate and the later ballot's mandate. So
// that ballot took its channel from one that's lower, but no lower than the certificate's.
proof fn later_ballots_keep_the_choice(
  history: History,
  members: Int,
  certificate: Packet,
  ballot: Ballot,
  channel: Channel,
) {
  require history.is_sound(members)
  require certificate.is_certificate(), history.backs(certificate, members)
  require history.opened(certificate.change, ballot, channel), ballot >= certificate.ballot
  claim channel == certificate.channel
  decreases (ballot.round, ballot.proposer, ballot.wipes)

  if ballot > certificate.ballot
      and history.mandates.get((certificate.change, ballot)) is some(mandate) {
    majorities_overlap(certificate.voters, mandate.voters)

    // The shared voter reported its acceptance when it made its promise.
    prove certificate.ballot <= mandate.accepted_in
    later_ballots_keep_the_choice(history, members, certificate, mandate.accepted_in, channel)
  }
}

proof fn certificates_agree(history: History, members: Int, a: Packet, b: Packet) {
  require history.is_sound(members), history.backs(a, members), history.backs(b, members)
  require a.is_certificate(), b.is_certificate(), a.change == b.change
  claim a.channel == b.channel

  if a.ballot <= b.ballot {
    later_ballots_keep_the_choice(history, members, a, b.ballot, b.channel)
  } else {
    later_ballots_keep_the_choice(history, members, b, a.ballot, a.channel)
  }
}

// After one sensor acts, what was known of the other sensors and of the packets still holds.
proof fn step_is_safe(
  past: History,
  before: [Sensor],
  air: [Packet],
  now: History,
  sensors: [Sensor],
  actor: SensorId,
) {
  require actor < before.size, sensors.size == before.size
  require every id, sensor in before { sensor.id == id and sensor.members == before.size }
  require every sensor in before { past.explains(sensor) }
  require every packet in air { past.backs(packet, before.size) }
  require every id, sensor in sensors { id == actor or identical(sensor, before[id]) }
  require sensors[actor].members == sensors.size
  require now.follows(past, actor)
  require past.is_sound(sensors.size)
  require every key: (Change, Ballot) {
    past.mandates.has(key) or now.is_sound_at(key, sensors.size)
  }

  require now.explains(sensors[actor])
  claim now.is_sound(sensors.size)
  claim every packet in air { now.backs(packet, sensors.size) } by {
    stays_backed(past, now, actor, packet, sensors.size)
  }

  claim every sensor in sensors { now.explains(sensor) }
  claim every a in sensors {
    every b in sensors {
      every change in 0..min(a.decisions.size, b.decisions.size) {
        a.decisions[change].channel == b.decisions[change].channel
      }
    }
  } by {
    certificates_agree(now, sensors.size, a.decisions[change], b.decisions[change])
  }

  prove every id, sensor in sensors {
    if id != actor { now.explains(sensor) }
  }
}
