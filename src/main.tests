// These tests run the real main on a simulated machine.
import server/scenarios { CommandResult, run_command, write_file }
import ./samples { stormy }

fn with_tool(scene: fn()) { scenarios.run(main, autostart: false, scene) }

test "with no arguments, opposite corners compete" with scenarios {
  with_tool(() => {
    run = run_command("")
    expect run.exit_code == 0 and run.stderr == ""
    expect run.stdout.contains("sensor 0 starts ballot 1.0 for channel 15")
    expect run.stdout.contains("Change 0: channel 20, decided by 96 of 96")
  })
}

test "each operand is a change" with scenarios {
  with_tool(() => {
    output = run_command("--columns 3 --rows 2 0:11 5:26,2:26").stdout
    expect output.contains("Change 0: channel 11, decided by 6 of 6")
    expect output.contains("Change 1: channel 26, decided by 6 of 6")
  })
}

test "the seed decides the run" with scenarios {
  with_tool(() => {
    run = run_command("--rows 2 --seed 7")
    expect run_command("--rows 2 --seed 7") == run
    expect run_command("--rows 2 --seed 8") != run
  })
}

test "a field that can't settle exits with 1" with scenarios {
  trouble = each("--dead 1 --dead 2", "--resets 1", "--range 0.1", "--slots 1")
  with_tool(() => {
    run = run_command("--columns 2 --rows 2 {trouble}")
    expect run.exit_code == 1 and run.stdout.contains("Change 0: undecided")
  })
}

test "an unsettled report says who is still waiting" with scenarios {
  with_tool(() => {
    run = run_command("--columns 6 --rows 4 --dead 3 --slots 5 --maps 0")
    expect run.exit_code == 1 and run.stdout == """
      24 sensors in a field of 6 by 4, with 5.3 neighbors on average. A majority is 13.

      Change 0: undecided
        slot    1  sensor 0 starts ballot 1.0 for channel 15
        slot    1  sensor 23 starts ballot 1.23 for channel 20

      Still waiting: 0, 1, 2, 4, 5, 6, 7, 8, 9, 10 and 13 more.
      Not settled after 5 slots: 3 packets sent, 17 receptions, 0 collisions, 0 resets.

      """
  })
}

test "a wrong command line exits with 2, and says why" with scenarios {
  (arguments, reason) = each(
    ("96:15", "there's no sensor 96: they're numbered from 0 to 95"),
    ("--dead 96", "there's no sensor 96"),
    ("15", "must be SENSOR:CHANNEL"),
    ("0:15,", "must be SENSOR:CHANNEL"),
    ("0:-1", "must be SENSOR:CHANNEL"),
    ("0:15,0:20", "from different sensors"),
    ("--trace --runs 2", "can't go with --runs"),
    ("--coverage --trace", "--coverage can't go with"),
    ("--coverage --runs 2", "--coverage can't go with"),
    ("--coverage ford:15", "no sensor named ford"),
    ("--update 5@0", "must be SENSOR@SLOT"),
    ("--update 96@1", "there's no sensor 96"),
    ("--coverage --update oak@1", "no sensor named oak"),
    ("--coverage --update 5@1 --dead 5", "sensor 5 is dead"),
    ("--rows 0", "must be at least 1"),
    ("--range 0", "must be above 0"),
    ("--fading -1", "must be 0 or more"),
    ("--resets 1.5", "must be from 0 to 1"),
    ("--rows 9999999999 --columns 9999999999", "too many sensors"),
  )
  with_tool(() => {
    run = run_command(arguments)
    expect run.exit_code == 2 and run.stdout == ""
    expect run.stderr.contains(reason)
  })
}

test "a trace has the same exit codes" with scenarios {
  with_tool(() => {
    run = run_command("--columns 2 --rows 1 --trace")
    expect run.exit_code == 0 and run.stdout.starts_with("slot 1: sensor 0 proposes")
    expect run_command("--columns 2 --rows 1 --trace --slots 2").exit_code == 1
  })
}

test "a survey exits with 1 unless every run settles" with scenarios {
  with_tool(() => {
    run = run_command("--columns 2 --rows 2 --runs 5")
    expect run.exit_code == 0 and run.stdout.ends_with("5 of 5 runs settled.\n")
    expect run_command("--columns 2 --rows 2 --runs 5 --slots 2").exit_code == 1
  })
}

const stormy_arguments = "--columns 4 --rows 3 --fading 8 --resets 0.02 --downtime 7 --dead 6 "
  + "--seed 5 0:11,11:12 3:13,5:14,8:15"

test "a report, a trace and a survey are each of the scenario that was asked for" with scenarios {
  scenario = stormy(5)
  story = report.describe(scenario, Record.of(scenario), map_count: 2)
  summary = Survey.of(scenario, 3).describe()
  var log = ""
  _ = slot_log.run(scenario, line => log.add("{line}\n"))
  with_tool(() => {
    expect run_command("{stormy_arguments} --maps 2").stdout == "{story}\n"
    expect run_command("{stormy_arguments} --trace").stdout == log
    expect run_command("{stormy_arguments} --runs 3").stdout == "{summary}\n"
  })
}

const readme: [u8] = embed "../README.md"

// A change to the radio, the pacing or the order of random draws will need a new sample there.
test "the run in README.md is what the program prints" with scenarios {
  with_tool(() => {
    lines = run_command("--columns 6 --rows 4").stdout.lines()
    sample = lines.map(line => "    {line}".trim_end() + "\n").join("")
    expect readme.contains("$ tmp/floods --columns 6 --rows 4\n{sample}\n## ")
  })
}

const river = """
  name,x,y
  ford,0,0
  hide,300,400
  oak,700,400
  ridge,1000,100
  pan,1400,100
  weir,1400,450
  kopje,-2000,900

  """

fn run_at(site: Str, arguments: Str) -> CommandResult {
  write_file("site.csv", site)
  run_command("--site site.csv {arguments}")
}

test "a site's report names its sensors" with scenarios {
  with_tool(() => {
    run = run_at(river, "--range 500 --fading 0 --maps 0 --slots 400 ford:15,5:20")
    expect run.exit_code == 1 and run.stdout == """
      7 sensors at the site, with 1.4 neighbors on average. A majority is 4.

      Change 0: channel 20, decided by 6 of 7
        slot    1  sensor ford starts ballot 1.0 for channel 15
        slot    1  sensor weir starts ballot 1.5 for channel 20
        slot   44  sensor weir has a majority of promises for 1.5, and offers channel 20
        slot   50  sensor oak decides channel 20 on 4 acceptances of 1.5
        slot   59  sensor weir decides channel 20 on 4 acceptances of 1.5

      Still waiting: kopje.
      Not settled after 400 slots: 147 packets sent, 163 receptions, 6 collisions, 1 reset.

      """
  })
}

test "a site's trace names its sensors" with scenarios {
  with_tool(() => {
    run = run_at("name,x,y\nford,0,0\nhide,300,400\n", "--range 500 --fading 0 --trace hide:26")
    expect run.exit_code == 0 and run.stdout == """
      slot 1: sensor hide proposes prepare change=0 ballot=1.1 channel=26 voters=01
      slot 1: sensor hide sends prepare change=0 ballot=1.1 channel=26 voters=01
      slot 1: sensor ford hears hide, who has news
      slot 2: sensor ford sends prepare change=0 ballot=1.1 channel=26 voters=11
      slot 2: sensor hide hears ford, who has news
      slot 2: sensor hide offers accept change=0 ballot=1.1 channel=26 voters=01
      slot 3: sensor hide sends accept change=0 ballot=1.1 channel=26 voters=01
      slot 3: sensor ford hears hide, who has news
      slot 3: sensor ford decides accept change=0 ballot=1.1 channel=26 voters=11
      slot 4: sensor ford sends accept change=0 ballot=1.1 channel=26 voters=11
      slot 4: sensor hide hears ford, who has news
      slot 4: sensor hide decides accept change=0 ballot=1.1 channel=26 voters=11

      """
  })
}

test "at a site too, the first and last sensors compete, and runs can be summed up" with scenarios {
  with_tool(() => {
    output = run_at(river, "--range 500 --slots 1").stdout
    expect output.contains("sensor ford starts ballot 1.0 for channel 15")
    expect output.contains("sensor kopje starts ballot 1.6 for channel 20")

    run = run_at(river, "--range 500 --dead kopje --dead 0 --runs 3 oak:11")
    expect run.exit_code == 0 and run.stdout.ends_with("3 of 3 runs settled.\n")
  })
}

test "a wrong site, or a wrong command line for one, exits with 2 and says why" with scenarios {
  (site, arguments, reason) = each(
    (river, "", "needs --range"),
    (river, "--range 500 --columns 12", "can't go with --columns or --rows"),
    (river, "--range 500 --rows 8", "can't go with --columns or --rows"),
    (river, "--range 500 hide:15,1:20", "lists sensor hide twice"),
    (river, "--range 500 Ford:15", "no sensor named Ford"),
    (river, "--range 500 --dead dam", "no sensor named dam"),
    (river, "--range 500 --dead 7", "there's no sensor 7: they're numbered from 0 to 6"),
    (river, "--range 500 --dead 2 --update oak@40", "sensor oak is dead"),
    (river, "--range 500 --site missing.csv", "no such file"),
    ("name,x,y\n", "--range 500", "no sensors"),
    ("name,x,y\nford,0,0\n\nford,300,400\noak,nan,0\n", "--range 500", "line 4"),
  )
  with_tool(() => {
    run = run_at(site, arguments)
    expect run.exit_code == 2 and run.stdout == ""
    expect run.stderr.contains(reason)
  })
}

test "coverage with no majority group exits with 1" with scenarios {
  site = "name,x,y\npan,5000,0\nford,0,0\nhide,90,0\noak,180,0\nweir,5000,80\ndam,5000,160\n"
    + "gate,270,0\nOak,360,0\n"
  with_tool(() => {
    run = run_at(site, "--range 100 --dead gate --coverage")
    expect run.exit_code == 1 and run.stdout == """
      8 sensors at the site, with 1.5 neighbors on average. A majority is 5.
      Group of 3: pan, weir, dam
      Group of 3: ford, hide, oak
      Group of 1: Oak
      No group is a majority.

      """
  })
}

test "a grid's coverage begins as the same seed's report does" with scenarios {
  arguments = "--range 1.1 --slots 1 --seed {each(1..4)}"
  with_tool(() => {
    expect run_command("{arguments} --coverage").stdout.lines()[0]
      == run_command(arguments).stdout.lines()[0]
  })
}

test "coverage says whose loss would cut others off, and exits with 1 if any is already"
    with scenarios {
  with_tool(() => {
    run = run_at(river, "--range 500 --coverage")
    expect run.exit_code == 1 and run.stdout == """
      7 sensors at the site, with 1.4 neighbors on average. A majority is 4.
      Group of 6, a majority: ford, hide, oak, ridge, pan, weir
      Group of 1: kopje
      Losing hide cuts off 1 sensor.
      Losing oak leaves no majority.
      Losing ridge leaves no majority.
      Losing pan cuts off 1 sensor.

      """
    expect run_at(river, "--range 500 --coverage --dead kopje").exit_code == 0
    expect run_at(river, "--range 500 --coverage --update oak@40") == run
  })
}

test "a ring has no weak point" with scenarios {
  site = "\u{feff}name,x,y\r\ncam-1, 512000.5, 7250000\r\nmic_1,512000.5,7250000\r\n\r\n"
    + " ne ,512100.5,7250100\r\nn,512000.5,7250100\r\ne,512100.5,7250000"
  with_tool(() => {
    run = run_at(site, "--range 100 --coverage")
    expect run.exit_code == 0 and run.stdout == """
      5 sensors at the site, with 2.8 neighbors on average. A majority is 3.
      Group of 5, a majority: cam-1, mic_1, ne, n, e
      No single loss cuts anyone off.

      """
  })
}

test "a trace shows each update once, and the sensor is down from the last" with scenarios {
  arguments = "--columns 1 --rows 1 --resets 0 --downtime 3 "
    + "--update 0@1 --update 0@1 --update 0@3 --trace"
  with_tool(() => {
    run = run_command(arguments)
    expect run.exit_code == 0 and run.stdout == """
      slot 1: sensor 0 is updated
      slot 3: sensor 0 is updated
      slot 6: sensor 0 proposes prepare change=0 ballot=1.0 channel=15 voters=1
      slot 6: sensor 0 offers accept change=0 ballot=1.0 channel=15 voters=1
      slot 7: sensor 0 sends accept change=0 ballot=1.0 channel=15 voters=1
      slot 7: sensor 0 decides accept change=0 ballot=1.0 channel=15 voters=1

      """
  })
}

test "a report counts the updates that happened" with scenarios {
  arguments = "--range 500 --fading 0 --resets 0 --dead kopje --maps 0 "
    + "--update weir@1 --update hide@9000 ford:15"
  with_tool(() => {
    run = run_at(river, arguments)
    expect run.exit_code == 0 and run.stdout == """
      7 sensors at the site, with 1.4 neighbors on average. A majority is 4.

      Change 0: channel 15, decided by 6 of 7
        slot    1  sensor ford starts ballot 1.0 for channel 15
        slot   31  sensor ford has a majority of promises for 1.0, and offers channel 15
        slot   34  sensor ridge decides channel 15 on 4 acceptances of 1.0
        slot   58  sensor ford decides channel 15 on 4 acceptances of 1.0

      Settled in 58 slots: 50 packets sent, 61 receptions, 2 collisions, 0 resets, 1 update.

      """
  })
}

test "a map shows an updated sensor as resetting" with scenarios {
  arguments = "--columns 3 --rows 1 --fading 0 --resets 0 --downtime 50 --update 2@1 --maps 2 0:15"
  with_tool(() => {
    run = run_command(arguments)
    expect run.exit_code == 0 and run.stdout == """
      3 sensors in a field of 3 by 1, with 1.3 neighbors on average. A majority is 2.

      Change 0: channel 15, decided by 3 of 3
        slot    1  sensor 0 starts ballot 1.0 for channel 15
        slot    3  sensor 0 has a majority of promises for 1.0, and offers channel 15
        slot    4  sensor 1 decides channel 15 on 2 acceptances of 1.0
        slot   69  sensor 2 decides channel 15 on 2 acceptances of 1.0

        slot 34     slot 69
        ## ## --    ## ## ##

      b3  holds promises from 3 tenths of the members, for the second rival (a, b, ...)
      B3  the same for acceptances    b+  a majority
      ##  decided    .  holds no votes    --  resetting    ><  dead

      Settled in 69 slots: 13 packets sent, 14 receptions, 0 collisions, 0 resets, 1 update.

      """
  })
}

test "an update doesn't cost a sensor its decision" with scenarios {
  arguments = "--columns 5 --rows 1 --fading 0 --resets 0 --update 2@42 --update 3@42 --maps 3 0:15"
  with_tool(() => {
    run = run_command(arguments)
    expect run.exit_code == 0 and run.stdout == """
      5 sensors in a field of 5 by 1, with 1.6 neighbors on average. A majority is 3.

      Change 0: channel 15, decided by 5 of 5
        slot    1  sensor 0 starts ballot 1.0 for channel 15
        slot   29  sensor 0 has a majority of promises for 1.0, and offers channel 15
        slot   38  sensor 2 decides channel 15 on 3 acceptances of 1.0
        slot   91  sensor 0 decides channel 15 on 3 acceptances of 1.0

        slot 30           slot 60           slot 91
        A2 a+ a+ a+ a+    A4 A4 ## ## ##    ## ## ## ## ##

      b3  holds promises from 3 tenths of the members, for the second rival (a, b, ...)
      B3  the same for acceptances    b+  a majority
      ##  decided    .  holds no votes    --  resetting    ><  dead

      Settled in 91 slots: 46 packets sent, 48 receptions, 1 collision, 0 resets, 2 updates.

      """
  })
}

test "a survey makes the same updates in every run" with scenarios {
  arguments = "--columns 1 --rows 1 --resets 0 --downtime 3 --update 0@1 --runs 3"
  with_tool(() => {
    run = run_command(arguments)
    expect run.exit_code == 0 and run.stdout == """
                  least  median  most
      slots           5       5     5
      ballots         1       1     1
      packets         0       1     2
      collisions      0       0     0
      resets          0       0     0

      3 of 3 runs settled.

      """
  })
}

test "an update that's due after the end doesn't change the run" with scenarios {
  with_tool(() => {
    plain = run_command(stormy_arguments).stdout
    late = run_command("{stormy_arguments} --update 0@9223372036854775807").stdout
    expect late == "{plain.trim_suffix(".\n")}, 0 updates.\n"
  })
}

test "a report says who abstains, and that the rest are no majority" with scenarios {
  arguments = "--range 500 --dead kopje --maps 0 --slots 400 "
    + "--update hide@20 --update oak@20 --update ridge@20 ford:15"
  with_tool(() => {
    run = run_at(river, arguments)
    expect run.exit_code == 1 and run.stdout == """
      7 sensors at the site, with 1.4 neighbors on average. A majority is 4.

      Change 0: undecided
        slot    1  sensor ford starts ballot 1.0 for channel 15
        slot   72  sensor ford starts ballot 2.0 for channel 15
        slot  327  sensor ford starts ballot 3.0 for channel 15

      Abstaining from change 0: hide, oak, ridge. The other living sensors are no majority.
      Still waiting: ford, hide, oak, ridge, pan, weir.
      Not settled after 400 slots: 169 packets sent, 223 receptions, 10 collisions, 3 resets, 3 updates.

      """
  })
}

test "a trace says that a sensor abstains, after each of its updates" with scenarios {
  arguments = "--columns 3 --rows 1 --dead 2 --resets 0 --fading 0 "
    + "--update 1@3 --update 1@5 --slots 6 --trace 0:15"
  with_tool(() => {
    run = run_command(arguments)
    expect run.exit_code == 1 and run.stdout == """
      slot 1: sensor 0 proposes prepare change=0 ballot=1.0 channel=15 voters=100
      slot 2: sensor 0 sends prepare change=0 ballot=1.0 channel=15 voters=100
      slot 2: sensor 1 hears 0, who has news
      slot 3: sensor 1 is updated, and abstains from change 0
      slot 3: sensor 0 sends prepare change=0 ballot=1.0 channel=15 voters=100
      slot 4: sensor 0 sends prepare change=0 ballot=1.0 channel=15 voters=100
      slot 5: sensor 1 is updated, and abstains from change 0

      """
  })
}

test "ten sensors that abstain are listed, even if they're down" with scenarios {
  updates = List.filled_by(11, at => "--update {at + 1}@30").join(" ")
  with_tool(() => {
    run = run_command("--columns 6 --rows 4 --maps 0 --slots 30 {updates} 0:15")
    expect run.exit_code == 1 and run.stdout == """
      24 sensors in a field of 6 by 4, with 5.3 neighbors on average. A majority is 13.

      Change 0: undecided
        slot    1  sensor 0 starts ballot 1.0 for channel 15
        slot   30  sensor 0 has a majority of promises for 1.0, and offers channel 15

      Abstaining from change 0: 1, 2, 3, 4, 5, 6, 7, 8, 9, 10 and 1 more.
      Still waiting: 0, 1, 2, 3, 4, 5, 6, 7, 8, 9 and 14 more.
      Not settled after 30 slots: 123 packets sent, 254 receptions, 77 collisions, 0 resets, 11 updates.

      """
  })
}

test "each change that sensors abstain from has its own line" with scenarios {
  arguments = "--columns 5 --rows 1 --fading 0 --resets 0 --downtime 200 --maps 0 --slots 100 "
    + "--update 4@28 --update 1@60 --update 2@60 --update 3@60 0:15 0:20"
  with_tool(() => {
    run = run_command(arguments)
    expect run.exit_code == 1 and run.stdout == """
      5 sensors in a field of 5 by 1, with 1.6 neighbors on average. A majority is 3.

      Change 0: channel 15, decided by 4 of 5
        slot    1  sensor 0 starts ballot 1.0 for channel 15
        slot   30  sensor 0 has a majority of promises for 1.0, and offers channel 15
        slot   37  sensor 2 decides channel 15 on 3 acceptances of 1.0
        slot   46  sensor 0 decides channel 15 on 3 acceptances of 1.0

      Change 1: undecided
        slot   47  sensor 0 starts ballot 1.0 for channel 20
        slot   59  sensor 0 has a majority of promises for 1.0, and offers channel 20

      Abstaining from change 0: 4.
      Abstaining from change 1: 1, 2, 3. The other living sensors are no majority.
      Still waiting: 0, 1, 2, 3, 4.
      Not settled after 100 slots: 52 packets sent, 50 receptions, 2 collisions, 0 resets, 4 updates.

      """
  })
}

test "a ballot that's started after an update isn't written like the forgotten one" with scenarios {
  arguments = "--columns 5 --rows 1 --resets 0 --seed 3 --update 4@13"
  with_tool(() => {
    story = run_command(arguments).stdout
    expect story.contains("slot    1  sensor 4 starts ballot 1.4 for")
    expect story.contains("slot   89  sensor 4 starts ballot 1.4u1 for")
    log = run_command("{arguments} --trace").stdout
    expect log.contains("slot 89: sensor 4 proposes prepare change=0 ballot=1.4u1 channel=20")
  })
}

test "sensors exactly twice the range apart have a link, wherever they stand" with scenarios {
  site = each("name,x,y\na,100,0\nb,300,0\n", "name,x,y\na,100.1,0\nb,300.1,0\n")
  with_tool(() => {
    run = run_at(site, "--range 100 --fading 8 --runs 100 a:15")
    expect run.exit_code == 0 and run.stdout == """
                  least  median   most
      slots          16     927  4,479
      ballots         1       4      6
      packets         7      75    301
      collisions      0       0      0
      resets          0       1     12

      100 of 100 runs settled.

      """
  })
}

test "sensors a millimeter more than twice the range apart have no link" with scenarios {
  with_tool(() => {
    run = run_at("name,x,y\na,100.1,0\nb,300.101,0\n", "--range 100 --fading 8 --runs 100 a:15")
    expect run.exit_code == 1 and run.stdout == """
                   least  median    most
      slots       10,000  10,000  10,000
      ballots          6       7       8
      packets        533     614     659
      collisions       0       0       0
      resets           9      19      30

      0 of 100 runs settled. The first that didn't has --seed 1.

      """
  })
}

test "two equally distant senders collide, and one that's a millimeter nearer is heard"
    with scenarios {
  (sensors, outcome) = each(
    ("a,900,0\nb,1000,0\nc,1100,0", "a collision"),
    ("a,900.1,0\nb,1000.1,0\nc,1100.1,0", "a collision"),
    ("a,900.101,0\nb,1000.1,0\nc,1100.1,0", "a, who has news"),
  )
  arguments = "--range 150 --fading 0 --capture 0 --trace --seed 2 --slots 1"
  with_tool(() => {
    run = run_at("name,x,y\n{sensors}\n", arguments)
    expect run.exit_code == 1 and run.stdout == """
      slot 1: sensor a proposes prepare change=0 ballot=1.0 channel=15 voters=100
      slot 1: sensor a sends prepare change=0 ballot=1.0 channel=15 voters=100
      slot 1: sensor c proposes prepare change=0 ballot=1.2 channel=20 voters=001
      slot 1: sensor c sends prepare change=0 ballot=1.2 channel=20 voters=001
      slot 1: sensor b hears {outcome}

      """
  })
}
