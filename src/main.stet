// floods [OPTIONS] [CHANGE...]
//
// Exits with 0 if every living sensor decided every change, 1 if the slots ran out first, and 2 for
// a wrong command line.
import cli
import ./options { Options }
import ./record { Record }
import ./report

fn main() -> u8 {
  options = cli.read<Options>("floods") catch e { return cli.report(e) }
  scenario = options.scenario() catch e { return cli.report(e) }
  record = Record.of(scenario)
  Console.print(report.describe(scenario, record, options.maps))
  if record.is_settled { 0 } else { 1 }
}
