// The Paxos rules that each sensor follows. They're safe in any order and at any time, so when to
// transmit and when to propose are left to the caller.
import ./packet { Ballot, Change, Channel, Packet, no_ballot }
import ./voters { SensorId, Voters }

pub type Sensor {
  pub readonly id: SensorId,
  pub readonly members: Size,

  // These are in flash, and survive a reset. The votes are for the first undecided change.
  pub readonly last_vote: Packet,  // As it was when this sensor set its bit, or else a beacon.
  pub readonly accepted_in: Ballot = no_ballot,
  pub readonly accepted_channel: Channel = 0,
  pub readonly decisions: List<Packet> = [],  // The certificate for each decided change.
  pub readonly wipes: Size = 0,  // How many updates have erased `last_vote` during this change.

  // The best packet so far, with all the bits that were heard for it. A reset goes back to
  // `last_vote`.
  pub readonly held: Packet,
}
  // Each decision rests on acceptance bits from more than half of the full membership.
  claim every change, decision in @decisions {
    decision.change == change
      and decision.phase == :accept
      and decision.voters.members == @members
      and 2 * decision.voters.count > @members
  }
  claim @id < @members and @held.voters.members == @members
  claim @held.change == @decisions.size
  claim @last_vote.change == @decisions.size and @last_vote.voters.members == @members
  claim @accepted_in <= @promised()
  claim if @last_vote.phase == :prepare { @accepted_in < @promised() }
  claim if @held.phase == :prepare { @accepted_in < @promised() and @held.ballot == @promised() }
  claim if @last_vote.phase == :accept { @accepted_in == @promised() }

  // A beacon has no bits set, and only a sensor that hasn't voted sends one.
  claim if @last_vote.phase == :beacon { @promised() == no_ballot and @last_vote.voters.count == 0 }
  claim if @held.phase == :beacon { identical(@held, @last_vote) }

  // Short of a certificate, a sensor only passes on the ballot and phase that it last voted in.
  claim @held.is_certificate() or @held.is_compatible(@last_vote)

// How a packet compared with what its receiver knew.
pub type Reaction =
  | learned  // It had a better ballot or phase, or bits that were still needed.
  | nothing_new
  | sender_behind  // The receiver has something that the sender lacks.
  | sender_ahead   // It was about a change that the receiver hasn't reached.

// Whether a proposer can expect its change to be decided without a new ballot. The round is the
// highest that it knows has begun.
pub type Outlook =
  | not_begun               // It knows of no ballot.
  | under_way(round: Size)  // It holds a ballot that can finish.
  | stranded(round: Size)   // An update has left it with no ballot that it knows can finish.

pub type Outcome = waiting | opened_acceptance | decided

pub fn Sensor.new(id: SensorId, members: Size) -> Sensor {
  require id < members

  beacon = Packet.beacon(0, members)
  Sensor { id, members, last_vote: beacon, held: beacon }
}

// It has never voted or decided.
pub spec fn Sensor.is_blank(self) -> Bool {
  @decisions.size == 0 and @last_vote.phase == :beacon and @wipes == 0
}

// Some packet that it keeps has this voter's bit.
pub spec fn Sensor.has_bit(self, voter: SensorId) -> Bool {
  @held.voters.has(voter)
    or @last_vote.voters.has(voter)
    or any decision in @decisions { decision.voters.has(voter) }
}

// This sensor will accept no ballot below this one.
pub fn Sensor.promised(self) -> Ballot { @last_vote.ballot }

// A sensor that has forgotten its votes could break a promise or hide an acceptance. So until it
// decides this change, it goes through the same steps as a voter, but never sets its own bit.
pub fn Sensor.is_abstaining(self) -> Bool { @wipes > 0 }

pub fn Sensor.abstains_from(self) -> Change? {
  if @is_abstaining() { @change() } else { none }
}

pub fn Sensor.outlook(self) -> Outlook {
  // It only abstains if it has voted, so the first round has begun even if it remembers none.
  if @is_stranded() { return :stranded(max(@promised().round, 1)) }
  if @promised() == no_ballot { :not_begun } else { :under_way(@promised().round) }
}

// It has heard of no ballot since an update, or is collecting promises for one of its own that it
// has forgotten, and so will never open.
fn Sensor.is_stranded(self) -> Bool {
  @is_abstaining() and match @last_vote.phase {
    :beacon => true
    :prepare => @promised().proposer == @id and @promised().wipes != @wipes
    :accept => false
  }
}

// The first change that this sensor hasn't decided, which is the only one that it votes on.
pub fn Sensor.change(self) -> Change { @decisions.size }

// What this sensor transmits about a change that it has reached.
pub fn Sensor.packet_for(self, change: Change) -> read Packet {
  require change <= @change()
  claim identical(result, if change < @decisions.size { @decisions[change] } else { @held })

  if change < @change() { @decisions[change] } else { @held }
}

// Starts a ballot above all that this sensor remembers voting in.
pub fn Sensor.propose(edit self, channel: Channel) {
  claim every id: Int { @held.voters.has(id) == (id == @id and @wipes == 0) }
  claim @wipes == old @wipes and @held.ballot.wipes == @wipes
  claim @held.phase == :prepare and @held.ballot > (old self).promised()
  claim @held.ballot.proposer == @id and identical(@last_vote, @held)
  claim @held.channel == if @accepted_in == no_ballot { channel } else { @accepted_channel }

  ballot = Ballot { round: @promised().round + 1, proposer: @id, wipes: @wipes }
  @vote_for(Packet {
    change: @change(),
    ballot,
    phase: :prepare,
    channel,
    voters: Voters(@members),
  })
}

pub fn Sensor.hear(edit self, packet: Packet) -> Reaction {
  require packet.voters.members == @members

  // Every bit but its own came from a packet of the same change, ballot and phase.
  claim every id: Int {
    if @held.voters.has(id) and id != @id {
      supplies_bit(old @held, @held, id) or supplies_bit(packet, @held, id)
    }
  }

  // So did its own, if an update has wiped its votes.
  claim @wipes == old @wipes
  claim if @wipes > 0 and @held.voters.has(@id) {
    supplies_bit(old @held, @held, @id) or supplies_bit(packet, @held, @id)
  }

  // It drops a packet that's outranked or about another change, and takes up any other.
  claim if packet.change != @change() or is_outranked(packet, old @held) {
    identical(self, old self)
  } else {
    @held.is_compatible(packet) and every id: Int {
      if packet.voters.has(id) or supplies_bit(old @held, packet, id) { @held.voters.has(id) }
    }
  }

  // It votes in each ballot and phase that it takes up, unless that comes as a certificate or
  // an update has wiped its votes.
  claim if @held.is_compatible(old @held) or packet.is_certificate() {
    @has_same_flash(old self)
  } else {
    identical(@last_vote, @held) and (@held.voters.has(@id) or @wipes > 0)
  }

  if packet.change > @change() { return :sender_ahead }
  if packet.change < @change() {
    return if packet.is_certificate() { :nothing_new } else { :sender_behind }
  }

  if @outranks(packet) {
    return if @held.phase == :beacon { :nothing_new } else { :sender_behind }
  }

  known = @held.evidence()
  if @held.merge(packet) {
    if @held.evidence() > known { return :learned }
    return if packet.evidence() < known { :sender_behind } else { :nothing_new }
  }

  // A certificate gets no vote, since it may be for a ballot that this sensor promised to refuse.
  if packet.is_certificate() { @held = packet } else { @vote_for(packet) }
  :learned
}

// The order of one change's packets. Nothing displaces a certificate, not even another one.
spec fn is_outranked(packet: Packet, by: Packet) -> Bool {
  if packet.phase == :beacon or by.is_certificate() { return true }
  if packet.is_certificate() { return false }
  packet.ballot < by.ballot
    or (packet.ballot == by.ballot and packet.phase == :prepare and by.phase != :prepare)
}

pub spec fn Sensor.has_same_flash(self, other: Sensor) -> Bool {
  identical(@last_vote, other.last_vote)
    and @accepted_in == other.accepted_in
    and @accepted_channel == other.accepted_channel
    and identical(@decisions, other.decisions)
    and @wipes == other.wipes
}

spec fn supplies_bit(source: Packet, merged: Packet, id: Int) -> Bool {
  source.voters.has(id)
    and source.change == merged.change
    and source.ballot == merged.ballot
    and source.phase == merged.phase
}

// Acts on the held packet, if its bits are a majority.
pub fn Sensor.tally(edit self) -> Outcome {
  claim (result == :decided)
    == (old @held.phase == :accept and 2 * old @held.voters.count > @members)
  claim @decisions == if result == :decided { old @decisions + [old @held] } else { old @decisions }

  claim if result == :waiting { identical(self, old self) } else { identical(@last_vote, @held) }
  claim if result == :decided { @held.phase == :beacon }
  claim @wipes == if result == :decided { 0 } else { old @wipes }

  // A ballot's proposer, and nobody else, asks for acceptances once a majority has promised, unless
  // an update has made it forget the ballot.
  claim (result == :opened_acceptance)
    == (old @held.phase == :prepare
      and 2 * old @held.voters.count > @members
      and old @held.ballot.proposer == @id
      and old @held.ballot.wipes == old @wipes)

  // What it then sends asks for that ballot, and for the channel that the promises carried.
  claim if result == :opened_acceptance {
    @held.phase == :accept
      and @held.ballot == old @held.ballot
      and @held.channel == old @held.channel
  }

  // Promises are never carried over as acceptances.
  claim if result == :opened_acceptance {
    every id: Int { @held.voters.has(id) == (id == @id and @wipes == 0) }
  }

  if @held.is_certificate() {
    @decisions.push(replace(edit @held, Packet.beacon(@change() + 1, @members)))
    @last_vote = @held
    @accepted_in = no_ballot
    @wipes = 0
    return :decided
  }

  // Two majorities of one ballot can report different channels, so only the proposer's counts.
  // It leaves a ballot from before a wipe alone, since it may have opened that one already.
  if @held.is_mandate() and @held.ballot.proposer == @id and @held.ballot.wipes == @wipes {
    @vote_for(Packet { ..@held, phase: :accept, accepted_in: no_ballot, voters: Voters(@members) })
    return :opened_acceptance
  }

  :waiting
}

// The sensor comes back repeating its last vote, so a ballot can't die out however many reset.
pub fn Sensor.reset(edit self) {
  claim @has_same_flash(old self) and identical(@held, @last_vote)

  @held = @last_vote
}

// New firmware, with the decisions put back. All that's left of any votes is that there were some.
pub fn Sensor.update(edit self) {
  claim identical(@decisions, old @decisions)
  claim @held.phase == :beacon and @accepted_in == no_ballot and @accepted_channel == 0
  claim @wipes == old @wipes + if old @last_vote.phase == :beacon { 0 } else { 1 }

  if @last_vote.phase != :beacon { @wipes += 1 }
  @last_vote = Packet.beacon(@change(), @members)
  @held = @last_vote
  @accepted_in = no_ballot
  @accepted_channel = 0
}

// A certificate ranks first, then the higher ballot, and then accept over prepare.
fn Sensor.outranks(self, packet: Packet) -> Bool {
  if @held.is_certificate() { return true }
  match packet.phase {
    :beacon => true
    :prepare => packet.ballot < @promised() or packet.ballot <= @accepted_in
    :accept => packet.ballot < @promised() and not packet.is_certificate()
  }
}

// Writes the vote to flash, sets this sensor's bit unless it abstains, and holds the packet in
// place of the old one.
fn Sensor.vote_for(edit self, take packet: Packet) {
  require packet.change == @change(), packet.voters.members == @members
  require packet.ballot >= @promised()
  require packet.phase == :accept or (packet.phase == :prepare and packet.ballot > @accepted_in)

  if not @is_abstaining() { packet.voters.add(@id) }
  if packet.phase == :accept {
    @accepted_in = packet.ballot
    @accepted_channel = packet.channel
  } else {
    packet.report_acceptance(@accepted_in, @accepted_channel)
  }

  @last_vote = packet
  @held = packet
}
