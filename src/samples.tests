// Shorthands that several modules' tests share.
import random
import ./numbers { Positive }
import ./packet { Ballot, Channel, Packet, Phase }
import ./radio { Distance, Field }
import ./scenario { Contest, Scenario, Update }
import ./site { Site }
import ./trace
import ./voters { SensorId, Voters }

pub fn ballot(round: Size, proposer: SensorId) -> Ballot { Ballot { round, proposer } }

// A packet about the first change, in a network of five.
pub fn packet_of(phase: Phase, ballot: Ballot, channel: Channel, ids: [SensorId]) -> Packet {
  var voters = Voters(5)
  for id in ids { voters.add(id) }
  Packet { change: 0, ballot, phase, channel, voters }
}

pub fn contest(rivals: [(SensorId, Channel)]) -> Contest {
  Contest { rivals: Map.of_pairs(rivals) }
}

// Each pair is a sensor and a slot.
pub fn updates_of(pairs: [(SensorId, Positive)]) -> Set<Update> {
  Set.of(pairs.map(((sensor, slot)) => Update { sensor, slot }))
}

// Sensor 0 proposes channel 15, and nothing fades or fails.
pub fn calm(columns: Positive, rows: Positive) -> Scenario {
  Scenario {
    field: Field { layout: :grid(columns, rows), range: 1.6, fading: 0.0, capture: 3.0 },
    contests: [contest([(0, 15)])],
    dead: [],
    reset_chance: 0.0,
    downtime: 10,
    max_slots: 5000,
    seed: 1,
  }
}

// Rivals contest two changes, through deep fades and frequent resets, and sensor 6 is dead.
pub fn stormy(seed: Int) -> Scenario {
  Scenario {
    field: Field { layout: :grid(4, 3), range: 1.6, fading: 8.0, capture: 3.0 },
    contests: [contest([(0, 11), (11, 12)]), contest([(3, 13), (5, 14), (8, 15)])],
    dead: [6],
    reset_chance: 0.02,
    downtime: 7,
    max_slots: 5000,
    seed,
  }
}

// The same as `stormy`, and five living sensors are each updated three times in the first 300
// slots. The other six are no majority, so some seeds never settle.
pub fn stormy_with_updates(seed: Int) -> Scenario {
  var rng = random.new(seed), updates = Set<Update>()
  for sensor in [0, 2, 5, 7, 11] {
    for _ in 0..3 { updates.add(Update { sensor, slot: rng.between(1, 300) }) }
  }

  Scenario { ..stormy(seed), updates, max_slots: 1000 }
}

// The same as `calm`, at a site. Each sensor is a word, as in "ford,0,0 hide,300,400".
pub fn calm_site(sensors: Str, range: Distance) -> Scenario {
  site = Site.parse("name,x,y\n{sensors.replace(" ", "\n")}") catch e { panic("{e}") }
  Scenario { ..calm(1, 1), field: Field { layout: :site(site), range, fading: 0.0, capture: 3.0 } }
}

// A run's whole trace, and whether the field settled.
pub data Traced { lines: List<Text>, is_settled: Bool }

pub fn traced(scenario: Scenario) -> Traced {
  var lines = List<Text>()
  is_settled = trace.run(scenario, line => lines.push(line))
  Traced { lines, is_settled }
}

pub fn mean_product(xs: [F64], ys: [F64]) -> F64 {
  List.filled_by(xs.size, at => xs[at] * ys[at]).sum() / F64(xs.size)
}
