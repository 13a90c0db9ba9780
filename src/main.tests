// These tests run the real main on a simulated machine. Those of sites, coverage and updates are in
// main_sites.tests, main_coverage.tests and main_updates.tests.
import server/scenarios { CommandResult, run_command, write_file }
import ./samples { stormy, traced }

pub fn with_tool(scene: fn()) { scenarios.run(main, autostart: false, scene) }

pub fn run_at(site: Str, arguments: Str) -> CommandResult {
  write_file("site.csv", site)
  run_command("--site site.csv {arguments}")
}

pub const river = """
  name,x,y
  ford,0,0
  hide,300,400
  oak,700,400
  ridge,1000,100
  pan,1400,100
  weir,1400,450
  kopje,-2000,900

  """

pub const stormy_arguments = "--columns 4 --rows 3 --fading 8 --resets 0.02 --downtime 7 --dead 6 "
  + "--seed 5 0:11,11:12 3:13,5:14,8:15"

// What the command line asks for

test "with no arguments, opposite corners compete" with scenarios {
  with_tool(() => {
    run = run_command("")
    expect run.exit_code == 0 and run.stderr == ""
    expect run.stdout.contains("sensor 0 starts ballot 1.0 for channel 15")
    expect run.stdout.contains("Change 0: channel 20, decided by 96 of 96")
  })
}

test "each operand is a change" with scenarios {
  with_tool(() => {
    output = run_command("--columns 3 --rows 2 0:11 5:26,2:26").stdout
    expect output.contains("Change 0: channel 11, decided by 6 of 6")
    expect output.contains("Change 1: channel 26, decided by 6 of 6")
  })
}

test "the seed decides the run" with scenarios {
  with_tool(() => {
    run = run_command("--rows 2 --seed 7")
    expect run_command("--rows 2 --seed 7") == run
    expect run_command("--rows 2 --seed 8") != run
  })
}

test "a report, a trace and a survey are each of the scenario that was asked for" with scenarios {
  scenario = stormy(5)
  story = report.describe(scenario, Record.of(scenario), map_count: 2)
  summary = Survey.of(scenario, 3).describe()
  lines = traced(scenario).lines.join("\n")
  with_tool(() => {
    expect run_command("{stormy_arguments} --maps 2").stdout == "{story}\n"
    expect run_command("{stormy_arguments} --trace").stdout == "{lines}\n"
    expect run_command("{stormy_arguments} --runs 3").stdout == "{summary}\n"
  })
}

test "--dead takes a sensor's number with a plus sign" with scenarios {
  with_tool(() => {
    run = run_command("--columns 5 --rows 1 --dead +4 --coverage")
    expect run.exit_code == 0 and run.stdout == """
      5 sensors in a field of 5 by 1, with 1.6 neighbors on average. A majority is 3.
      Group of 4, a majority: 0, 1, 2, 3
      Losing 1 leaves no majority.
      Losing 2 leaves no majority.

      """
  })
}

test "a wrong command line exits with 2, and says why" with scenarios {
  (arguments, reason) = each(
    ("96:15", "there's no sensor 96: they're numbered from 0 to 95"),
    ("--dead 96", "there's no sensor 96"),
    ("15", "must be SENSOR:CHANNEL"),
    ("0:15,", "must be SENSOR:CHANNEL"),
    ("0:-1", "must be SENSOR:CHANNEL"),
    ("--columns 5 --rows 1 +4:15", "must be SENSOR:CHANNEL"),
    ("0:15,0:20", "from different sensors"),
    ("--trace --runs 2", "can't go with --runs"),
    ("--coverage --trace", "--coverage can't go with"),
    ("--coverage --runs 2", "--coverage can't go with"),
    ("--coverage ford:15", "no sensor named ford"),
    ("--update 5@0", "must be SENSOR@SLOT"),
    ("--update 96@1", "there's no sensor 96"),
    ("--coverage --update oak@1", "no sensor named oak"),
    ("--coverage --update 5@1 --dead 5", "sensor 5 is dead"),
    ("--rows 0", "must be at least 1"),
    ("--range 0", "must be above 0"),
    ("--fading -1", "must be 0 or more"),
    ("--resets 1.5", "must be from 0 to 1"),
    ("--rows 9999999999 --columns 9999999999", "too many sensors"),
  )
  with_tool(() => {
    run = run_command(arguments)
    expect run.exit_code == 2 and run.stdout == ""
    expect run.stderr.contains(reason)
  })
}

// How a run ends

test "a settled report has each change in turn, with its maps" with scenarios {
  with_tool(() => {
    run = run_command("--columns 3 --rows 2 --maps 2 --dead 4 0:11,5:12 2:26")
    expect run.exit_code == 0 and run.stdout == """
      6 sensors in a field of 3 by 2, with 3.3 neighbors on average. A majority is 4.

      Change 0: channel 11, decided by 5 of 6
        slot    1  sensor 0 starts ballot 1.0 for channel 11
        slot    1  sensor 5 starts ballot 1.5 for channel 12
        slot   30  sensor 0 has a majority of promises for 1.0, and offers channel 11
        slot   47  sensor 5 has a majority of promises for 1.5, and offers channel 11
        slot   63  sensor 0 decides channel 11 on 4 acceptances of 1.5
        slot   66  sensor 5 decides channel 11 on 4 acceptances of 1.5

        slot 33     slot 66
        A1 A3 A3    ## ## ##
        A3 >< b1    ## >< ##

      Change 1: channel 26, decided by 5 of 6
        slot   66  sensor 2 starts ballot 1.2 for channel 26
        slot   86  sensor 2 has a majority of promises for 1.2, and offers channel 26
        slot  100  sensor 0 decides channel 26 on 4 acceptances of 1.2
        slot  107  sensor 5 decides channel 26 on 4 acceptances of 1.2

        slot 86     slot 107
        a+ a+ A1    ## ## ##
        a+ >< a+    ## >< ##

      b3  holds promises from 3 tenths of the members, for the second rival (a, b, ...)
      B3  the same for acceptances    b+  a majority
      ##  decided    .  holds no votes    --  resetting    ><  dead

      Settled in 107 slots: 118 packets sent, 146 receptions, 11 collisions, 0 resets.

      """
  })
}

test "a field that can't settle exits with 1" with scenarios {
  trouble = each("--dead 1 --dead 2", "--resets 1", "--range 0.1", "--slots 1")
  with_tool(() => {
    run = run_command("--columns 2 --rows 2 {trouble}")
    expect run.exit_code == 1 and run.stdout.contains("Change 0: undecided")
  })
}

test "an unsettled report says who is still waiting" with scenarios {
  with_tool(() => {
    run = run_command("--columns 6 --rows 4 --dead 3 --slots 5 --maps 0")
    expect run.exit_code == 1 and run.stdout == """
      24 sensors in a field of 6 by 4, with 5.3 neighbors on average. A majority is 13.

      Change 0: undecided
        slot    1  sensor 0 starts ballot 1.0 for channel 15
        slot    1  sensor 23 starts ballot 1.23 for channel 20

      Still waiting: 0, 1, 2, 4, 5, 6, 7, 8, 9, 10 and 13 more.
      Not settled after 5 slots: 3 packets sent, 17 receptions, 0 collisions, 0 resets.

      """
  })
}

test "a trace has the same exit codes" with scenarios {
  with_tool(() => {
    run = run_command("--columns 2 --rows 1 --trace")
    expect run.exit_code == 0 and run.stdout.starts_with("slot 1: sensor 0 proposes")
    expect run_command("--columns 2 --rows 1 --trace --slots 2").exit_code == 1
  })
}

test "a survey exits with 1 unless every run settles" with scenarios {
  with_tool(() => {
    run = run_command("--columns 2 --rows 2 --runs 5")
    expect run.exit_code == 0 and run.stdout.ends_with("5 of 5 runs settled.\n")
    expect run_command("--columns 2 --rows 2 --runs 5 --slots 2").exit_code == 1
  })
}

// The documents

const readme: [u8] = embed "../README.md"

// A change to the radio, the pacing or the order of random draws will need a new sample there.
test "the run in README.md is what the program prints" with scenarios {
  with_tool(() => {
    lines = run_command("--columns 6 --rows 4").stdout.lines()
    sample = lines.map(line => "    {line}".trim_end() + "\n").join("")
    expect readme.contains("$ tmp/floods --columns 6 --rows 4\n{sample}\n## ")
  })
}
