import ./packet { Channel, Packet }
import ./record { Milestone }
import ./samples { ballot, calm, calm_site, contest, packet_of }
import ./voters { SensorId, Voters }

test "a mark shows whose ballot a sensor holds, its phase and its share of the votes" {
  rivals = contest([(4, 15), (0, 20)])
  var sensor = Sensor(2, 5)
  expect mark(sensor, :on, 0, rivals) == " ."
  expect mark(sensor, :restarting(1), 0, rivals) == "--"
  _ = sensor.hear(packet_of(:prepare, ballot(1, 0), 20, [0]))
  expect mark(sensor, :on, 0, rivals) == "b4"
  _ = sensor.hear(packet_of(:prepare, ballot(1, 4), 15, [3, 4]))
  expect mark(sensor, :on, 0, rivals) == "a+"
  _ = sensor.hear(packet_of(:accept, ballot(1, 4), 15, [4]))
  expect mark(sensor, :on, 0, rivals) == "A4"
  expect mark(sensor, :on, 1, rivals) == " ."
}

test "no slot is drawn twice" {
  scenario = calm(1, 1)
  expect draw(scenario, Record.of(scenario), 6) == ["\n  slot 1    slot 2\n  A+        ##\n"]
  expect draw(scenario, Record.of(scenario), 0) == [""]
}

test "the last map shows the outcome, and a change that never began has none" {
  scenario = Scenario {
    ..calm(3, 2),
    contests: [contest([(0, 15)]), contest([(5, 20)])],
    dead: [5],
  }

  drawings = draw(scenario, Record.of(scenario), 1)
  expect drawings[0].lines()[2..4] == ["  ## ## ##", "  ## ## ><"]
  expect drawings[1] == ""
}

test "maps wrap to fit the page" {
  scenario = calm(each(1, 12, 13, 26), 2)
  page = draw(scenario, Record.of(scenario), 9)[0]
  expect page.count("slot") == 9
  expect page.lines().all(line => line.size <= 80)
}

test "a share is rounded down to tenths, and the letters start again after z" {
  rivals = contest(List.filled_by(28, id => (SensorId(id), Channel(15))))
  (proposer, letter) = each((25, "z"), (26, "a"), (27, "b"))
  (votes, share) = each((9, "0"), (10, "1"), (49, "4"), (50, "5"), (51, "+"))
  var voters = Voters(100), sensor = Sensor(0, 100)
  for id in 0..votes { voters.add(id) }
  _ = sensor.hear(Packet { ..packet_of(:prepare, ballot(1, proposer), 15, []), voters })
  expect mark(sensor, :on, 0, rivals) == "{letter}{share}"
}

fn milestones_at(slots: [Size]) -> List<Milestone> {
  slots.map(slot => Milestone {
    slot,
    sensor: 0,
    step: :proposed,
    ballot: ballot(1, 0),
    channel: 15,
  })
}

test "maps are spread from the first ballot to the last decision, or else to the end of the run" {
  record = Record { changes: [], mean_neighbors: 0.0, living: 0, slots: 100 }
  openings = milestones_at([11, 25])
  expect moments(Progress { openings, decisions: milestones_at([30, 40]) }, record, 3)
    == [20, 30, 40]
  expect moments(Progress { openings }, record, 3) == [40, 70, 100]
}

test "each map is of its own slot and change" {
  scenario = Scenario { ..calm(1, 1), contests: [contest([(0, 15)]), contest([(0, 20)])] }
  expect draw(scenario, Record.of(scenario), 6)
    == ["\n  slot 1    slot 2\n  A+        ##\n", "\n  slot 3    slot 4\n  A+        ##\n"]
}

fn last_map(scenario: Scenario) -> List<Text> {
  draw(scenario, Record.of(scenario), 1)[0].lines()[2..].map(line => line.trim_end())
}

test "a site's map shows each sensor in its place, and nothing between them" {
  sensors = "ford,0,0 hide,30,20 oak,60,0 pan,30,0 kopje,375,10"
  expect last_map(Scenario { ..calm_site(sensors, 50.0), dead: [3] })
    == ["        ##", "  {"   ".repeat(25)} .", "  ##    ><    ##"]
}

test "where sensors share a spot, a living undecided one shows first, and a dead one last" {
  // The strays are out of everyone's range, but in the same spot as the rest.
  (first, last, dead) = each(("stray,0,5", "lost,0,9", 4), ("lost,0,9", "stray,0,5", 0))
  sensors = "{first} a,0,0 b,0,0 c,0,0 {last} d,0,0 far,5000,0"
  scenario = Scenario { ..calm_site(sensors, 2.0), contests: [contest([(1, 15)])], dead: [dead] }
  expect last_map(scenario)[0].starts_with("   . ")
  expect last_map(Scenario { ..scenario, dead: [0, 4] })[0].starts_with("  ## ")
}

test "a site's maps are each within 80 columns and 25 rows" {
  scenario = calm_site(each("a,0,0 b,900,0", "a,0,0 b,0,900", "a,0,0 b,750,460", "a,0,0"), 1000.0)
  page = draw(scenario, Record.of(scenario), 6)[0]
  expect page.lines().all(line => line.size <= 80)
  expect page.trim().split_text("\n\n").all(shelf => shelf.lines().size <= 25)
}
