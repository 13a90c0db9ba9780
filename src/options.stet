// The command line, and the scenario that it describes.
import cli
import ./labels { Label, Proposals }
import ./layout { Layout, Positive }
import ./packet { Channel }
import ./radio { Decibels, Distance, Field }
import ./scenario { Chance, Contest, Scenario }
import ./voters { SensorId }

// Simulates wildlife sensors that choose a radio channel by running Paxos inside merged floods.
//
// Each CHANGE lists the proposals that compete for it, as SENSOR:CHANNEL. So `0:15,95:20 40:26` is
// two changes, with two rivals for the first. Sensors are numbered from 0, row by row. With no
// CHANGE, the first sensor proposes channel 15, and the last proposes 20.
pub data Options {
  changes: List<Proposals>,
  columns: Positive = 12,    // sensors in each row
  rows: Positive = 8,        // rows of sensors
  range: Distance = 1.6,     // how far a signal carries, in grid steps
  fading: Decibels = 4.0,    // how much a link's strength wanders
  capture: Decibels = 3.0,   // the margin by which a signal survives a collision
  resets: Chance = 0.001,    // each sensor's chance of a reset in each slot
  downtime: Positive = 10,   // how long a reset takes
  dead: List<Label>,         // a member that never runs
  slots: Positive = 10_000,  // give up after this many slots
  seed: Int = 1,             // the same seed gives the same run
  maps: Size = 6,            // how many maps to draw of each change
  trace: Bool,               // print every packet, collision and reset instead
  runs: Positive?,           // sum up this many runs instead, with seeds that count up
} where runs is none or not trace, "--trace shows one run, so it can't go with --runs"

pub Options is cli.Cli {
  changes as "CHANGE",
  range as "--range STEPS",
  fading as "--fading DB",
  capture as "--capture DB",
  resets as "--resets CHANCE",
  downtime as "--downtime SLOTS",
  dead as "--dead SENSOR"
}

pub fn Options.scenario(self) -> Scenario {
  members = Size.of(i128(@columns) * @rows)
    else fail cli.invalid("floods", "the field has too many sensors to number")
  layout = Layout.grid(@columns, @rows)
  (contests, dead) = (
    @changes.map(change => change.contest(layout)),
    @dead.map(label => label.sensor(layout)),
  ) catch mismatch {
    fail cli.invalid("floods", "{mismatch}")
  }

  Scenario {
    field: Field { layout, range: @range, fading: @fading, capture: @capture },
    contests: if contests.is_empty() { [opposite_corners(members)] } else { contests },
    dead,
    reset_chance: @resets,
    downtime: @downtime,
    max_slots: @slots,
    seed: @seed,
  }
}

fn opposite_corners(members: Size) -> Contest {
  var rivals = Map<SensorId, Channel>()
  rivals[0] = 15
  if members > 1 { rivals[members - 1] = 20 }
  Contest { rivals }
}
