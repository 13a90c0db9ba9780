// floods [OPTIONS] [CHANGE...]
//
// Exits with 0 if every living sensor decided every change, 1 if the slots ran out first, and 2 for
// a wrong command line or site. With --coverage, 0 means that all the living are one majority
// group.
import cli
import ./coverage { Coverage }
import ./options { Options }
import ./record { Record }
import ./report
import ./scenario { Scenario }
import ./survey { Survey }
import ./trace

fn main() -> u8 {
  options = cli.read<Options>("floods") catch e { return cli.report(e) }
  scenario = options.scenario() catch e { return cli.report(e) }
  if show(scenario, options) { 0 } else { 1 }
}

// Returns whether the field settled, or for --coverage, whether it's whole.
fn show(scenario: Scenario, options: Options) -> Bool {
  if options.coverage {
    coverage = Coverage.of(scenario)
    Console.print(coverage.describe())
    return coverage.is_whole()
  }

  if options.trace { return trace.run(scenario, line => Console.print(line)) }
  if options.runs is some(runs) {
    survey = Survey.of(scenario, runs)
    Console.print(survey.describe())
    return survey.is_settled()
  }

  record = Record.of(scenario)
  Console.print(report.describe(scenario, record, options.maps))
  record.is_settled
}
