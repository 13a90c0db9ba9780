// What goes over the air, and how two packets compare and merge.
import ./voters { SensorId, Voters, least_majority }

pub type Channel = Size

// Changes are numbered from 0, and each has its own run of Paxos.
pub type Change = Size

// The proposer breaks ties, so no two sensors ever start the same ballot. An update can make it
// forget which rounds it has used, so its `wipes` keep it from starting the same one twice.
pub data Ballot { round: Size, proposer: SensorId, wipes: Size = 0 }

pub Ballot is Ordered

pub Ballot is Shown {
  fn text(self) -> Text {
    if @wipes == 0 { "{@round}.{@proposer}" } else { "{@round}.{@proposer}u{@wipes}" }
  }
}

// Whoever audits a report or a trace can tell any two ballots apart.
pub proof fn ballots_are_written_apart(a: Ballot, b: Ballot) { claim ("{a}" == "{b}") == (a == b) }

// Rounds start at 1, so this is below every real ballot.
pub const no_ballot = Ballot { round: 0, proposer: 0 }

pub type Phase =
  | beacon   // Carries no votes, and only says which change the sender is waiting for.
  | prepare  // Each bit is a promise to accept no lower ballot.
  | accept   // Each bit is an acceptance of this ballot's channel.

pub data Packet {
  change: Change,
  ballot: Ballot,
  phase: Phase,
  channel: Channel,
  // While preparing, the highest ballot that any of the voters had accepted, and then `channel` is
  // that ballot's. If none had, `channel` is the proposer's own choice.
  accepted_in: Ballot = no_ballot,
  voters: Voters,
}

pub fn Packet.beacon(change: Change, members: Size) -> Packet {
  Packet { change, ballot: no_ballot, phase: :beacon, channel: 0, voters: Voters(members) }
}

// A mandate lets the ballot's proposer ask for acceptances.
pub fn Packet.is_mandate(self) -> Bool { @phase == :prepare and @voters.is_majority() }

// A certificate shows that the packet's channel has been chosen.
pub fn Packet.is_certificate(self) -> Bool { @phase == :accept and @voters.is_majority() }

// How many of the bits that a majority needs are here. Any more are merged, but aren't worth the
// airtime that the next phase could use.
pub fn Packet.evidence(self) -> Size { min(@voters.count, least_majority(@voters.members)) }

pub fn Packet.is_compatible(self, other: Packet) -> Bool {
  @change == other.change and @ballot == other.ballot and @phase == other.phase
}

// Returns false, and changes nothing, if the packets aren't compatible.
pub fn Packet.merge(edit self, other: Packet) -> Bool {
  require other.voters.members == @voters.members
  claim result == (@change == other.change and @ballot == other.ballot and @phase == other.phase)
  claim @is_compatible(old self) and @voters.members == other.voters.members
  claim every id: Int {
    @voters.has(id) == ((old @voters).has(id) or (result and other.voters.has(id)))
  }

  claim if result and other.accepted_in > old @accepted_in {
    @accepted_in == other.accepted_in and @channel == other.channel
  } else {
    @accepted_in == old @accepted_in and @channel == old @channel
  }

  if not @is_compatible(other) { return false }
  @voters.add_all(other.voters)
  @report_acceptance(other.accepted_in, other.channel)
  true
}

// A proposer only needs the highest earlier acceptance, so a packet never has to carry two.
pub fn Packet.report_acceptance(edit self, ballot: Ballot, channel: Channel) {
  if ballot > @accepted_in {
    @accepted_in = ballot
    @channel = channel
  }
}
