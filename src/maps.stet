// Draws the field at several moments, to show how evidence of a majority spreads.
import ./chart { Chart }
import ./packet { Change }
import ./record { Progress, Record }
import ./scenario { Contest, Scenario }
import ./sensor { Sensor }
import ./simulation { Power, Simulation }

const page_width = 80
const gutter = "    "

pub const legend = """
  b3  holds promises from 3 tenths of the members, for the second rival (a, b, ...)
  B3  the same for acceptances    b+  a majority
  ##  decided    .  holds no votes    --  resetting    ><  dead

  """

// A title, and then a line for each row of the chart. The lines are all the same width.
type Frame { lines: List<Text> }

// Returns up to `count` maps for each change, laid out on the page. Only a finished run shows which
// moments are worth drawing, so this runs the scenario a second time.
pub fn draw(scenario: Scenario, record: Record, count: Size) -> List<Text> {
  var shots = List<(Int, Change)>()
  for change, progress in record.changes {
    for slot in moments(progress, record, count) { shots.push((slot, change)) }
  }

  chart = Chart.of(scenario.field.layout)
  var simulation = Simulation(scenario), frames = List.filled(record.changes.size, List<Frame>())
  for (slot, change) in shots.sorted() {
    while simulation.slot < slot {
      simulation.step((_, _) => {})
    }

    frames[change].push(frame(simulation, chart, change))
  }

  frames.map(strip => lay_out(strip))
}

// Evenly spaced slots, from a change's first ballot to its last decision or the end of the run.
fn moments(progress: Progress, record: Record, count: Size) -> List<Int> {
  start = progress.openings.first()?.slot else return []
  end = progress.decisions.last()?.slot else record.slots
  span = end - start + 1
  shown = min(count, span)
  List.filled_by(shown, at => start - 1 + span * (at + 1) / shown)
}

fn frame(simulation: Simulation, chart: Chart, change: Change) -> Frame {
  contest = simulation.scenario.contests[change]
  var marks = List.filled<Text>(chart.columns * chart.rows, "  ")
  var ranks = List.filled(marks.size, 0)
  for id, sensor in simulation.network.sensors {
    (spot, power) = (chart.spots[id], simulation.power[id])
    rank = prominence(sensor, power, change)
    if rank > ranks[spot] {
      ranks[spot] = rank
      marks[spot] = mark(sensor, power, change, contest)
    }
  }

  var lines: List<Text> = ["slot {simulation.slot}"]
  for row in marks.chunks(chart.columns) { lines.push(row.join(" ")) }

  width = max(lines[0].size, lines[1].size)
  Frame { lines: lines.map(line => line.pad_end(width)) }
}

// Of the sensors that share a spot, the most prominent shows, so that none hides a straggler.
fn prominence(sensor: Sensor, power: Power, change: Change) -> Int {
  if power == :dead { 1 } else if sensor.change() > change { 2 } else { 3 }
}

fn mark(sensor: Sensor, power: Power, change: Change, contest: Contest) -> Text {
  if sensor.change() > change { return "##" }
  if power == :dead { return "><" }
  if power is :restarting(_) { return "--" }
  held = sensor.held
  if held.change != change or held.phase == :beacon { return " ." }

  rival = contest.rivals.position(held.ballot.proposer)
    else panic("only a change's rivals start its ballots")
  letter = Char((if held.phase == :accept { u8('A') } else { u8('a') }) + u8(rival % 26))
  if held.voters.is_majority() {
    "{letter}+"
  } else {
    "{letter}{10 * held.voters.count / sensor.members}"
  }
}

fn lay_out(frames: [Frame]) -> Text {
  widest = frames.map(frame => frame.lines[0].size).max() else return ""
  var page = ""
  for shelf in frames.chunks(max(page_width / (widest + gutter.size), 1)) {
    page.add("\n")
    for at in 0..shelf[0].lines.size {
      page.add("  {shelf.map(frame => frame.lines[at]).join(gutter).trim_end()}\n")
    }
  }

  page
}
