import ./radio { Field }
import ./record { Record }
import ./samples { calm, calm_site, contest }

fn findings(scenario: Scenario) -> List<Text> {
  Coverage.of(scenario).describe().lines()[1..].map(line => Text(line))
}

test "groups come largest first, with ties by lowest sensor, and a dead sensor links nobody" {
  sensors = "lone,0,90 b,0,50 a,0,0 c,1,0 gap,2,0 d,3,0 e,1,50 f,5,0 g,4,0"
  scenario = Scenario { ..calm_site(sensors, 1.0), dead: [4, 4] }
  expect findings(scenario) == [
    "Group of 3: d, f, g",
    "Group of 2: b, e",
    "Group of 2: a, c",
    "Group of 1: lone",
    "No group is a majority.",
  ]
}

test "a majority is of the full membership, and it's whole if it holds all the living" {
  half = Scenario { ..calm(6, 1), dead: [3, 4, 5] }
  expect findings(half) == ["Group of 3: 0, 1, 2", "No group is a majority."]
  expect not Coverage.of(half).is_whole()

  most = Scenario { ..calm(6, 1), dead: [4, 5] }
  expect findings(most)[0] == "Group of 4, a majority: 0, 1, 2, 3"
  expect Coverage.of(most).is_whole()
  expect not Coverage.of(Scenario { ..calm(9, 1), dead: [5, 6] }).is_whole()
}

test "with nobody living, there are no groups" {
  scenario = Scenario { ..calm(2, 1), dead: [0, 1] }
  expect findings(scenario) == ["No group is a majority."]
  expect not Coverage.of(scenario).is_whole()
}

test "fading has no part in the groups" {
  field = Field { ..calm(5, 5).field, range: 1.0 }
  expect findings(Scenario { ..calm(5, 5), field: Field { ..field, fading: 30.0 } })
    == findings(Scenario { ..calm(5, 5), field })
}

// At this range, the seed decides which of a grid's links there are.
test "with no fading, just the majority group decides, whatever the seed" (seed: Int, lost: u8) {
  scenario = Scenario {
    ..calm(4, 3),
    field: Field { ..calm(4, 3).field, range: 1.0 },
    contests: [contest(List.filled_by(12, id => (SensorId(id), Size(id))))],
    dead: [lost % 12],
    reset_chance: 0.001,
    max_slots: 1500,
    seed,
  }

  coverage = Coverage.of(scenario)
  deciders = Record.of(scenario).changes[0].decisions.map(decision => decision.sensor).sorted()
  expect deciders == if coverage.has_majority() { coverage.groups[0] } else { [] }
}
