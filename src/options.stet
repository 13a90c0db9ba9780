// The command line, and the scenario that it describes.
import cli
import io
import ./labels { Label, PlannedUpdate, Proposals }
import ./layout { Layout }
import ./numbers { Positive }
import ./packet { Channel }
import ./radio { Decibels, Distance, Field }
import ./scenario { Chance, Contest, Scenario }
import ./site { Site }
import ./voters { SensorId }

// A grid's defaults. They can't go on the fields below, since a site has to tell whether those were
// given. So the fields' comments, which are the help, repeat them.
const default_columns = 12
const default_rows = 8
const default_range = 1.6

// Simulates wildlife sensors that choose a radio channel by running Paxos inside merged floods.
//
// Each CHANGE lists the proposals that compete for it, as SENSOR:CHANNEL. So `0:15,95:20 40:26` is
// two changes, with two rivals for the first. Sensors are numbered from 0, row by row. With no
// CHANGE, the first sensor proposes channel 15, and the last proposes 20.
//
// A site's FILE has the header `name,x,y`, and then each sensor's name and its meters east and
// north. They're numbered in that order, and a SENSOR is a name or a number.
pub data Options {
  changes: List<Proposals>,
  site: cli.File?,     // where the sensors stand, in place of a grid
  columns: Positive?,  // sensors in each row (12 by default)
  rows: Positive?,     // rows of sensors (8 by default)
  // how far a signal carries: in grid steps (1.6 by default), or meters at a site
  range: Distance?,
  fading: Decibels = 4.0,        // how much a link's strength wanders
  capture: Decibels = 3.0,       // the margin by which a signal survives a collision
  resets: Chance = 0.001,        // each sensor's chance of a reset in each slot
  downtime: Positive = 10,       // how long a reset or an update takes
  dead: List<Label>,             // a member that never runs
  updates: List<PlannedUpdate>,  // new firmware for a sensor, which wipes all but its decisions
  slots: Positive = 10_000,      // give up after this many slots
  seed: Int = 1,                 // the same seed gives the same run
  maps: Size = 6,                // how many maps to draw of each change
  trace: Bool,                   // print every packet, collision, reset and update instead
  runs: Positive?,               // sum up this many runs instead, with seeds that count up
  coverage: Bool,                // show who is cut off instead, and whose loss would cut others off
}
  where runs is none or not trace, "--trace shows one run, so it can't go with --runs",
    not coverage or (runs is none and not trace), "--coverage can't go with --trace or --runs",
    site is none or range is not none, "--site needs --range, in meters",
    site is none or (columns is none and rows is none), "--site can't go with --columns or --rows"

pub Options is cli.Cli {
  changes as "CHANGE",
  site as "--site FILE",
  range as "--range DISTANCE",
  fading as "--fading DB",
  capture as "--capture DB",
  resets as "--resets CHANCE",
  downtime as "--downtime SLOTS",
  dead as "--dead SENSOR",
  updates as "--update SENSOR@SLOT"
}

pub fn Options.scenario(self) -> Scenario {
  layout = if @site is some(file) {
    Layout.site(read_site(file.path()))
  } else {
    grid(@columns else default_columns, @rows else default_rows)
  }

  @scenario_in(layout) catch mismatch { fail cli.invalid("floods", "{mismatch}") }
}

// Fails with the first Mismatch between the layout and the sensors that the options name.
fn Options.scenario_in(self, take layout: Layout) -> Scenario {
  contests = @changes.map(change => change.contest(layout))
  dead = @dead.map(label => label.sensor(layout))
  dead_set = Set.of(dead)
  updates = @updates.map(planned => planned.update(layout, dead_set))
  Scenario {
    field: Field { layout, range: @range else default_range, fading: @fading, capture: @capture },
    contests: if contests.is_empty() { [first_and_last(layout.members())] } else { contests },
    dead,
    updates: Set.of(updates),
    reset_chance: @resets,
    downtime: @downtime,
    max_slots: @slots,
    seed: @seed,
  }
}

fn grid(columns: Positive, rows: Positive) -> Layout {
  if Size.of(i128(columns) * rows) is none {
    fail cli.invalid("floods", "the field has too many sensors to number")
  }

  :grid(columns, rows)
}

fn read_site(path: Path) -> Site {
  contents = io.read(path) catch e { fail cli.invalid("floods", "can't read the site: {e}") }
  Site.parse(contents) catch refusal { fail cli.invalid("floods", "in the site's file, {refusal}") }
}

fn first_and_last(members: Size) -> Contest {
  var rivals = Map<SensorId, Channel>()
  rivals[0] = 15
  if members > 1 { rivals[members - 1] = 20 }
  Contest { rivals }
}
