import ./samples { calm, contest }

// Every sensor asks this in every slot. Searching the rivals would run past a test's limit.
test "each of 200,000 rivals finds its own wish quickly" {
  rivals = List.filled_by(200_000, id => (SensorId(id), Channel(id % 16)))
  scenario = Scenario { ..calm(500, 400), contests: [contest(rivals)] }
  for (sensor, channel) in rivals { expect scenario.wish(sensor, 0) == channel }
}
