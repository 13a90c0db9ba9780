// Shorthands that several modules' tests share.
import ./layout { Positive }
import ./packet { Ballot, Channel, Packet, Phase }
import ./radio { Distance, Field }
import ./scenario { Contest, Scenario }
import ./site { Site }
import ./voters { SensorId, Voters }

pub fn ballot(round: Size, proposer: SensorId) -> Ballot { Ballot { round, proposer } }

// A packet about the first change, in a network of five.
pub fn packet_of(phase: Phase, ballot: Ballot, channel: Channel, ids: [SensorId]) -> Packet {
  var voters = Voters(5)
  for id in ids { voters.add(id) }
  Packet { change: 0, ballot, phase, channel, voters }
}

pub fn contest(rivals: [(SensorId, Channel)]) -> Contest {
  Contest { rivals: Map.of_pairs(rivals) }
}

// Sensor 0 proposes channel 15, and nothing fades or fails.
pub fn calm(columns: Positive, rows: Positive) -> Scenario {
  Scenario {
    field: Field { layout: :grid(columns, rows), range: 1.6, fading: 0.0, capture: 3.0 },
    contests: [contest([(0, 15)])],
    dead: [],
    reset_chance: 0.0,
    downtime: 10,
    max_slots: 5000,
    seed: 1,
  }
}

// Rivals contest two changes, through deep fades and frequent resets, and sensor 6 is dead.
pub fn stormy(seed: Int) -> Scenario {
  Scenario {
    field: Field { layout: :grid(4, 3), range: 1.6, fading: 8.0, capture: 3.0 },
    contests: [contest([(0, 11), (11, 12)]), contest([(3, 13), (5, 14), (8, 15)])],
    dead: [6],
    reset_chance: 0.02,
    downtime: 7,
    max_slots: 5000,
    seed,
  }
}

// The same as `calm`, at a site. Each sensor is a word, as in "ford,0,0 hide,300,400".
pub fn calm_site(sensors: Str, range: Distance) -> Scenario {
  site = Site.parse("name,x,y\n{sensors.replace(" ", "\n")}") catch e { panic("{e}") }
  Scenario { ..calm(1, 1), field: Field { layout: :site(site), range, fading: 0.0, capture: 3.0 } }
}
