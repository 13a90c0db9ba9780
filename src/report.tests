import ./samples { calm }

fn story(scenario: Scenario) -> Text { describe(scenario, Record.of(scenario), map_count: 0) }

test "a lone sensor is its own majority" {
  expect story(calm(1, 1)).lines()[..6] == [
    "1 sensor in a field of 1 by 1, with 0.0 neighbors on average. A majority is 1.",
    "",
    "Change 0: channel 15, decided by 1 of 1",
    "  slot    1  sensor 0 starts ballot 1.0 for channel 15",
    "  slot    1  sensor 0 has a majority of promises for 1.0, and offers channel 15",
    "  slot    2  sensor 0 decides channel 15 on 1 acceptance of 1.0",
  ]
}

test "dead sensors count toward the majority, but not as deciders" {
  text = story(Scenario { ..calm(6, 1), dead: [4, 5] })
  expect text.contains("A majority is 4.")
  expect text.contains("Change 0: channel 15, decided by 4 of 6")
  expect text.count("decides channel 15 on 4 acceptances") == 2
  expect text.contains("\nSettled in ")
}

test "a run that decides nothing says so" {
  text = story(Scenario { ..calm(6, 1), dead: [3, 4, 5] })
  expect text.contains("Change 0: undecided")
  expect text.contains("sensor 0 starts ballot 2.0 for channel 15")
  expect text.contains("\nNot settled after 5,000 slots")
}
