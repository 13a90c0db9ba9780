// All the sensors, and the packets that they've sent. Nothing else can change a sensor in here or
// make up a packet, but a caller may lose, repeat, delay and reorder packets as it likes.
import ./packet { Change, Channel, Packet }
import ./sensor { Outcome, Reaction, Sensor }
import ./voters { SensorId }

pub type Network { pub readonly sensors: List<Sensor>, pub readonly air: List<Packet> = [] }

pub fn Network.new(members: Size) -> Network {
  Network { sensors: List.filled_by(members, id => Sensor(id, members)) }
}

pub fn Network.propose(edit self, id: SensorId, channel: Channel) { @sensors[id].propose(channel) }

// Returns the packet's position in `air`.
pub fn Network.transmit(edit self, id: SensorId, change: Change) -> Size {
  @air.push(@sensors[id].packet_for(change))
  @air.size - 1
}

pub fn Network.deliver(edit self, position: Size, to: SensorId) -> Reaction {
  @sensors[to].hear(@air[position])
}

pub fn Network.tally(edit self, id: SensorId) -> Outcome { @sensors[id].tally() }

pub fn Network.reset(edit self, id: SensorId) { @sensors[id].reset() }

pub fn Network.clear_air(edit self) { @air.clear() }
