// Shorthands that several modules' tests share.
import ./packet { Ballot, Channel, Packet, Phase }
import ./voters { SensorId, Voters }

pub fn ballot(round: Size, proposer: SensorId) -> Ballot { Ballot { round, proposer } }

// A packet about the first change, in a network of five.
pub fn packet_of(phase: Phase, ballot: Ballot, channel: Channel, ids: [SensorId]) -> Packet {
  var voters = Voters(5)
  for id in ids { voters.add(id) }
  Packet { change: 0, ballot, phase, channel, voters }
}
