import ./radio { Field }
import ./record { Record }
import ./samples { calm, calm_site, contest }

fn findings(scenario: Scenario) -> List<Text> {
  Coverage.of(scenario).describe().lines()[1..].map(line => Text(line))
}

test "groups come largest first, with ties by lowest sensor, and a dead sensor links nobody" {
  sensors = "lone,0,90 b,0,50 a,0,0 c,1,0 gap,2,0 d,3,0 e,1,50 f,5,0 g,4,0"
  scenario = Scenario { ..calm_site(sensors, 1.0), dead: [4, 4] }
  expect findings(scenario) == [
    "Group of 3: d, f, g",
    "Group of 2: b, e",
    "Group of 2: a, c",
    "Group of 1: lone",
    "No group is a majority.",
  ]
}

test "a majority is of the full membership, and it's whole if it holds all the living" {
  half = Scenario { ..calm(6, 1), dead: [3, 4, 5] }
  expect findings(half) == ["Group of 3: 0, 1, 2", "No group is a majority."]
  expect not Coverage.of(half).is_whole()

  most = Scenario { ..calm(6, 1), dead: [4, 5] }
  expect findings(most)[0] == "Group of 4, a majority: 0, 1, 2, 3"
  expect Coverage.of(most).is_whole()
  expect not Coverage.of(Scenario { ..calm(9, 1), dead: [5, 6] }).is_whole()
}

test "with nobody living, there are no groups" {
  scenario = Scenario { ..calm(2, 1), dead: [0, 1] }
  expect findings(scenario) == ["No group is a majority."]
  expect not Coverage.of(scenario).is_whole()
}

test "fading has no part in the groups" {
  field = Field { ..calm(5, 5).field, range: 1.0 }
  expect findings(Scenario { ..calm(5, 5), field: Field { ..field, fading: 30.0 } })
    == findings(Scenario { ..calm(5, 5), field })
}

// At this range, the seed decides which of a grid's links there are.
test "with no fading, just the majority group decides, whatever the seed" (seed: Int, lost: u8) {
  scenario = Scenario {
    ..calm(4, 3),
    field: Field { ..calm(4, 3).field, range: 1.0 },
    contests: [contest(List.filled_by(12, id => (SensorId(id), Size(id))))],
    dead: [lost % 12],
    reset_chance: 0.001,
    max_slots: 1500,
    seed,
  }

  coverage = Coverage.of(scenario)
  deciders = Record.of(scenario).changes[0].decisions.map(decision => decision.sensor).sorted()
  expect deciders == if coverage.has_majority() { coverage.groups[0] } else { [] }
}

test "with a bare majority, any loss leaves none" {
  expect findings(calm(1, 1)) == ["Group of 1, a majority: 0", "Losing 0 leaves no majority."]
  expect findings(Scenario { ..calm(3, 1), dead: [0] })[1..]
    == ["Losing 1 leaves no majority.", "Losing 2 leaves no majority."]
}

test "counts have commas, and sensors' numbers don't" {
  sensors = List.filled_by(2500, id => "s{id},{id},0").join(" ")
  lines = findings(calm_site(sensors, 1.0))
  expect lines[0].starts_with("Group of 2,500, a majority: s0, s1, ")
  expect lines[1] == "Losing s1 cuts off 1 sensor."
  expect lines[1200] == "Losing s1200 cuts off 1,200 sensors."
  expect findings(calm(1001, 1))[0].ends_with(", 999, 1000")
}

// The names on the line of the majority group, if there's one.
fn majority_shown(scenario: Scenario) -> List<Text>? {
  (_, names) = findings(scenario)[0].cut_text(", a majority: ")
  (try names).split_text(", ").map(name => Text(name))
}

// Works out each loss from nothing but the groups that are shown when that sensor is dead too.
fn expect_losses_agree(scenario: Scenario) {
  said = findings(scenario).filter(line => not line.starts_with("Group of "))
  before = majority_shown(scenario) else {
    expect said == ["No group is a majority."]
    return
  }

  var expected = List<Text>()
  for id in 0..scenario.field.members() {
    name = scenario.field.layout.name(id)
    if not before.has(name) { continue }
    if majority_shown(Scenario { ..scenario, dead: scenario.dead + [id] }) is some(after) {
      cut_off = before.count(other => other != name and not after.has(other))
      if cut_off == 1 { expected.push("Losing {name} cuts off 1 sensor.") }
      if cut_off > 1 { expected.push("Losing {name} cuts off {cut_off} sensors.") }
    } else {
      expected.push("Losing {name} leaves no majority.")
    }
  }

  if expected.is_empty() { expected.push("No single loss cuts anyone off.") }
  expect said == expected
}

test "on a grid, each loss agrees with the groups shown when that sensor is dead too" {
  field = Field { ..calm(6, 4).field, range: each(1.0, 1.1, 1.3) }
  for seed in 0..20 {
    expect_losses_agree(Scenario { ..calm(6, 4), field, dead: [seed], seed })
  }
}

type Meters = Int where 0 <= it <= 3

test "at a site, each loss agrees with the groups shown when that sensor is dead too" (
  others: List<(Meters, Meters)>,
  dead: List<u8>,
) {
  sensors = List.filled_by(others.size, at => " s{at},{others[at].0},{others[at].1}").join("")
  scenario = calm_site("first,1,1{sensors}", 1.0)
  expect_losses_agree(Scenario {
    ..scenario,
    dead: dead.first_items(2).map(id => SensorId(Int(id) % scenario.field.members())),
  })
}
