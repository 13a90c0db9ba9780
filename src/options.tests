import system { FakeEnv }
import server/scenarios { run_command }
import ./main { with_tool }
import ./samples { contest, updates_of }

with scenarios

fn options_of(line: Str) -> Options {
  arguments: List<Text> = line.words().map(word => Text(word))
  with Env = FakeEnv { arguments } { cli.read<Options>("floods") }
}

test "each option reaches its own part of the scenario" {
  options = options_of(
    "--columns 5 --rows 3 --range 2.5 --fading 6 --capture 1.5 --resets 0.25 --downtime 7 "
      + "--dead 14 --dead 2 --slots 900 --seed -4 9:11,0:12 13:26"
  )
  expect options.scenario() == Scenario {
    field: Field { layout: :grid(5, 3), range: 2.5, fading: 6.0, capture: 1.5 },
    contests: [contest([(9, 11), (0, 12)]), contest([(13, 26)])],
    dead: [14, 2],
    reset_chance: 0.25,
    downtime: 7,
    max_slots: 900,
    seed: -4,
  }
}

// Contests are equal whatever their order, but a map's letters follow it.
test "rivals stay in the order given" {
  expect options_of("9:11,0:12,4:13").scenario().contests[0].rivals.keys() == [9, 0, 4]
  expect options_of("").scenario().contests[0].rivals.keys() == [0, 95]
}

test "with no options, links fade and sensors reset" {
  expect options_of("").scenario() == Scenario {
    field: Field { layout: :grid(12, 8), range: 1.6, fading: 4.0, capture: 3.0 },
    contests: [contest([(0, 15), (95, 20)])],
    dead: [],
    reset_chance: 0.001,
    downtime: 10,
    max_slots: 10_000,
    seed: 1,
  }
}

test "the help gives the grid's real defaults" {
  with_tool(() => {
    help = run_command("--help").stdout
    expect help.contains("sensors in each row ({default_columns} by default)")
    expect help.contains("rows of sensors ({default_rows} by default)")
    expect help.contains("in grid steps ({default_range} by default)")
  })
}

test "a lone sensor isn't its own rival" {
  expect options_of("--columns 1 --rows 1").scenario().contests == [contest([(0, 15)])]
  expect options_of("--columns 2 --rows 1").scenario().contests == [contest([(0, 15), (1, 20)])]
}

test "a sensor outside the field is refused wherever it's named" {
  line = each("0:1 2:3,6:4", "--dead 0 --dead 6")
  expect options_of("--columns 3 --rows 2 {line}").scenario() fails cli.Error { .. }
}

test "updates may repeat a sensor, and the same sensor and slot count once" {
  options = options_of("--update 3@40 --update 0@1 --update 3@7 --update 03@040")
  expect options.scenario().updates == updates_of([(3, 40), (0, 1), (3, 7)])
}
