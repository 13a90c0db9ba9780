import random
import ./numbers { Positive }
import ./record { Step }
import ./samples { ballot, calm, calm_site, contest, stormy, updates_of }
import ./trace

fn story(scenario: Scenario) -> Text { describe(scenario, Record.of(scenario), map_count: 0) }

test "a lone sensor is its own majority" {
  expect story(calm(1, 1)).lines()[..6] == [
    "1 sensor in a field of 1 by 1, with 0.0 neighbors on average. A majority is 1.",
    "",
    "Change 0: channel 15, decided by 1 of 1",
    "  slot    1  sensor 0 starts ballot 1.0 for channel 15",
    "  slot    1  sensor 0 has a majority of promises for 1.0, and offers channel 15",
    "  slot    2  sensor 0 decides channel 15 on 1 acceptance of 1.0",
  ]
}

test "dead sensors count toward the majority, but not as deciders" {
  text = story(Scenario { ..calm(6, 1), dead: [4, 5] })
  expect text.contains("A majority is 4.")
  expect text.contains("Change 0: channel 15, decided by 4 of 6")
  expect text.count("decides channel 15 on 4 acceptances") == 2
  expect text.contains("\nSettled in ")
}

test "a run that decides nothing says so" {
  text = story(Scenario { ..calm(6, 1), dead: [3, 4, 5] })
  expect text.contains("Change 0: undecided")
  expect text.contains("sensor 0 starts ballot 2.0 for channel 15")
  expect text.contains("\nNot settled after 5,000 slots")
}

fn milestone(slot: Size, sensor: Size, step: Step, round: Size) -> Milestone {
  Milestone { slot, sensor, step, ballot: ballot(round, 3), channel: 20 }
}

test "the report has each ballot, the first and last decisions in their turn, and the totals" {
  openings: List<Milestone> = [
    milestone(1, 3, :proposed, round: 1),
    milestone(30, 3, :opened_acceptance, round: 1),
    milestone(95, 3, :proposed, round: 2),
    milestone(120, 3, :opened_acceptance, round: 2),
  ]
  decisions: List<Milestone> = [
    milestone(54, 7, :decided(6), round: 1),
    milestone(60, 8, :decided(7), round: 1),
    milestone(1300, 2, :decided(9), round: 2),
  ]
  record = Record {
    changes: [Progress { openings, decisions }, Progress {}],
    mean_neighbors: 4.26,
    living: 10,
    slots: 2000,
    sent: 1500,
    heard: 3400,
    collisions: 210,
    resets: 1,
  }

  expect describe(calm(5, 2), record, map_count: 0) == """
    10 sensors in a field of 5 by 2, with 4.3 neighbors on average. A majority is 6.

    Change 0: channel 20, decided by 3 of 10
      slot    1  sensor 3 starts ballot 1.3 for channel 20
      slot   30  sensor 3 has a majority of promises for 1.3, and offers channel 20
      slot   54  sensor 7 decides channel 20 on 6 acceptances of 1.3
      slot   95  sensor 3 starts ballot 2.3 for channel 20
      slot  120  sensor 3 has a majority of promises for 2.3, and offers channel 20
      slot 1300  sensor 2 decides channel 20 on 9 acceptances of 2.3

    Change 1: undecided

    Not settled after 2,000 slots: 1,500 packets sent, 3,400 receptions, 210 collisions, 1 reset.
    """
}

test "the timeline gives no decision twice" {
  first = milestone(54, 7, :decided(6), round: 1)
  second = milestone(54, 8, :decided(7), round: 1)
  first_line = "  slot   54  sensor 7 decides channel 20 on 6 acceptances of 1.3\n"
  second_line = "  slot   54  sensor 8 decides channel 20 on 7 acceptances of 1.3\n"
  expect timeline(Progress { decisions: [first] }, :grid(5, 2)) == first_line
  expect timeline(Progress { decisions: [first, second] }, :grid(5, 2)) == first_line + second_line
}

test "the legend comes with any map, even if another change has none" {
  scenario = Scenario {
    ..calm(3, 1),
    contests: [contest([(0, 15)]), contest([(2, 20)])],
    dead: [2],
  }

  expect describe(scenario, Record.of(scenario), map_count: 1).count(maps.legend) == 1
}

test "ten waiting sensors are listed, and any more are counted" {
  (count, ending) = each((10, "."), (11, " and 1 more."), (1244, " and 1,234 more."))
  expect still_waiting(List.filled_by(count, id => SensorId(id)), :grid(count, 1))
    == "Still waiting: 0, 1, 2, 3, 4, 5, 6, 7, 8, 9{ending}\n"
}

test "a living sensor is waiting until it has decided every change, even while it resets" {
  split = Scenario { ..calm(9, 1), dead: [5, 6] }
  expect story(split).contains("\n\nStill waiting: 7, 8.\nNot settled")

  contests = [contest([(0, 15)]), contest([(2, 20)])]
  stuck = story(Scenario { ..calm(3, 1), contests, dead: [2] })
  expect stuck.contains("decided by 2 of 3") and stuck.contains("Still waiting: 0, 1.\n")

  expect story(Scenario { ..calm(2, 1), reset_chance: 1.0 }).contains("Still waiting: 0, 1.\n")
}

test "nobody is waiting in a field that has settled, or has nobody living" {
  expect not story(Scenario { ..calm(3, 1), dead: [2] }).contains("Still waiting")
  expect story(Scenario { ..calm(2, 1), dead: [0, 1] }).contains("undecided\n\nNot settled")
}

test "a site's report begins with the site, and names its sensors" {
  text = story(calm_site("ford,0,0 hide,3,4 oak,90,0", 5.0))
  expect text.starts_with(
    "3 sensors at the site, with 0.7 neighbors on average. A majority is 2.\n\n"
  )
  expect text.contains("sensor ford starts ballot 1.0 for channel 15\n")
  expect text.contains("sensor hide decides channel 15 on 2 acceptances of 1.0\n")
  expect text.contains("\nStill waiting: oak.\n")
}

test "half of the members are no majority, however the dead are listed" {
  (columns, remark) = each((4, " The other living sensors are no majority."), (5, ""))
  updates = updates_of([(0, 2)])
  text = story(Scenario { ..calm(columns, 1), dead: [3, 3], updates, max_slots: 2 })
  expect text.contains("\n\nAbstaining from change 0: 0.{remark}\nStill waiting: ")
}

// What the reader of a trace can work out about one sensor, from what it does.
type Watched { change: Int = 0, has_voted: Bool = false, abstains: Bool = false }

// Follows a run's trace, and checks the wording of each update on the way.
fn watch(scenario: Scenario) -> List<Watched> {
  var sensors = List.filled(scenario.field.members(), Watched {})
  _ = trace.run(scenario, line => {
    words = line.words().list()
    edit sensor = sensors[words[3].to_int() else panic("a grid's sensors are numbered")]
    if words[4] == "proposes" or line.ends_with("who has news") { sensor.has_voted = true }
    if words[4] == "decides" { sensor = Watched { change: sensor.change + 1 } }
    if words[4] == "is" {
      sensor.abstains = sensor.has_voted
      remark = if sensor.abstains { ", and abstains from change {sensor.change}" } else { "" }
      expect line.ends_with(" is updated{remark}")
    }
  })

  sensors
}

test "a trace and a report tell of just those who lost votes on an undecided change" (seed: Int) {
  var rng = random.new(seed)
  max_slots = rng.between(1, 200)
  updates = List.filled_by(
    rng.below(11),
    _ => (SensorId(rng.below(12)), Positive(rng.between(1, max_slots))),
  )
  dead = List.filled_by(rng.below(4), _ => SensorId(rng.below(12)))
  downtime = rng.between(1, 100)
  scenario = Scenario { ..stormy(seed), dead, updates: updates_of(updates), downtime, max_slots }

  sensors = watch(scenario)
  living = List.filled_by(12, id => id).filter(id => not dead.has(id))
  var expected = ""
  for change in 0..2 {
    ids = living.filter(id => sensors[id].abstains and sensors[id].change == change)
    if ids.is_empty() { continue }
    expected.add("Abstaining from change {change}: {ids.map(id => "{id}").join(", ")}.")
    if sensors.all(sensor => sensor.change <= change) and living.size - ids.size <= 6 {
      expected.add(" The other living sensors are no majority.")
    }

    expected.add("\n")
  }

  (_, some(ending)) = story(scenario).cut_text("\n\nChange 1: ") else panic("there are two changes")
  expect ending.contains("\n\n{expected}Still waiting: ")
    or (expected == "" and ending.contains("\n\nSettled in "))
}
