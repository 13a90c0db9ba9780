// Runs one scenario with many seeds, to show how often and how fast it settles.
import cores
import unicode
import ./numbers { Positive }
import ./record { Record }
import ./scenario { Scenario }

pub type Survey { trials: List<Trial> }

type Trial {
  seed: Int,
  is_settled: Bool,
  slots: Size,
  ballots: Int,
  sent: Size,
  collisions: Size,
  resets: Size,
}

// The seeds count up from the scenario's and wrap around, so that --seed can repeat any run alone.
pub fn Survey.of(scenario: Scenario, runs: Positive) -> Survey {
  seeds = List.filled_by(runs, run => scenario.seed +% run)
  Survey { trials: cores.map(seeds, seed => Trial.of(Scenario { ..scenario, seed })) }
}

fn Trial.of(scenario: Scenario) -> Trial {
  Record { changes, is_settled, slots, sent, collisions, resets, .. } = Record.of(scenario)
  ballots = changes.sum(progress => progress.openings.count(opening => opening.step == :proposed))
  Trial { seed: scenario.seed, is_settled, slots, ballots, sent, collisions, resets }
}

pub fn Survey.is_settled(self) -> Bool { @trials.all(trial => trial.is_settled) }

pub fn Survey.describe(self) -> Text {
  rows: List<List<Text>> = [
    ["", "least", "median", "most"],
    spread("slots", @trials.map(trial => trial.slots)),
    spread("ballots", @trials.map(trial => trial.ballots)),
    spread("packets", @trials.map(trial => trial.sent)),
    spread("collisions", @trials.map(trial => trial.collisions)),
    spread("resets", @trials.map(trial => trial.resets)),
  ]
  var text = unicode.format_table(rows, [:left, :right, :right, :right])
  settled = @trials.count(trial => trial.is_settled)
  text.add("\n{settled.with_commas()} of {@trials.size.with_noun("run", "runs")} settled.")
  if @trials.first_where(trial => not trial.is_settled) is some(trial) {
    text.add(" The first that didn't has --seed {trial.seed}.")
  }

  text
}

// Of two middle values, the median is the lower.
fn spread(name: Str, take values: List<Int>) -> List<Text> {
  values.sort()
  last = values.size - 1
  [name, values[0].with_commas(), values[last / 2].with_commas(), values[last].with_commas()]
}
