import ./samples { ballot, calm, contest, packet_of }

test "a mark shows whose ballot a sensor holds, its phase and its share of the votes" {
  rivals = contest([(4, 15), (0, 20)])
  var sensor = Sensor(2, 5)
  expect mark(sensor, :on, 0, rivals) == " ."
  expect mark(sensor, :restarting(1), 0, rivals) == "--"
  _ = sensor.hear(packet_of(:prepare, ballot(1, 0), 20, [0]))
  expect mark(sensor, :on, 0, rivals) == "b4"
  _ = sensor.hear(packet_of(:prepare, ballot(1, 4), 15, [3, 4]))
  expect mark(sensor, :on, 0, rivals) == "a+"
  _ = sensor.hear(packet_of(:accept, ballot(1, 4), 15, [4]))
  expect mark(sensor, :on, 0, rivals) == "A4"
  expect mark(sensor, :on, 1, rivals) == " ."
}

test "no slot is drawn twice" {
  scenario = calm(1, 1)
  expect draw(scenario, Record.of(scenario), 6) == ["\n  slot 1    slot 2\n  A+        ##\n"]
  expect draw(scenario, Record.of(scenario), 0) == [""]
}

test "the last map shows the outcome, and a change that never began has none" {
  scenario = Scenario {
    ..calm(3, 2),
    contests: [contest([(0, 15)]), contest([(5, 20)])],
    dead: [5],
  }

  drawings = draw(scenario, Record.of(scenario), 1)
  expect drawings[0].lines()[2..4] == ["  ## ## ##", "  ## ## ><"]
  expect drawings[1] == ""
}

test "maps wrap to fit the page" {
  scenario = calm(each(1, 12, 13, 26), 2)
  page = draw(scenario, Record.of(scenario), 9)[0]
  expect page.count("slot") == 9
  expect page.lines().all(line => line.size <= 80)
}
