import ./samples { Traced, calm, stormy, traced }

test "each trial is the run that its seed gives alone" {
  survey = Survey.of(Scenario { ..calm(3, 3), seed: 7 }, 3)
  expect survey.is_settled()
  expect survey.trials.map(trial => trial.seed) == [7, 8, 9]
  expect survey.trials[2].sent == Record.of(Scenario { ..calm(3, 3), seed: 9 }).sent
}

test "the summary covers every run, and names one that didn't settle" {
  trial = Trial {
    seed: 1,
    is_settled: true,
    slots: 90,
    ballots: 1,
    sent: 40,
    collisions: 3,
    resets: 0,
  }

  stuck = Trial { ..trial, seed: 2, is_settled: false, slots: 5000, ballots: 12 }
  survey = Survey { trials: [trial, stuck, Trial { ..trial, seed: 3, slots: 70 }] }
  expect not survey.is_settled()
  expect survey.describe() == """
                least  median   most
    slots          70      90  5,000
    ballots         1       1     12
    packets        40      40     40
    collisions      3       3      3
    resets          0       0      0

    2 of 3 runs settled. The first that didn't has --seed 2.
    """
}

test "seeds stay within what --seed accepts" {
  survey = Survey.of(Scenario { ..calm(1, 1), seed: Int.max_value() }, 2)
  expect survey.trials[1].seed == Int.min_value()
}

test "a trial's figures are those of its run's trace, settled or not" {
  scenario = Scenario { ..stormy(each(1..6)), max_slots: each(20, 5000) }
  Traced { lines, is_settled } = traced(scenario)
  expect Trial.of(scenario) == Trial {
    seed: scenario.seed,
    is_settled,
    slots: Record.of(scenario).slots,
    ballots: lines.count(line => line.contains(" proposes ")),
    sent: lines.count(line => line.contains(" sends ")),
    collisions: lines.count(line => line.contains(" hears a collision")),
    resets: lines.count(line => line.contains(" resets")),
  }

  expect is_settled == (scenario.max_slots == 5000)
}

test "of two middle values, the median is the lower" {
  expect spread("slots", [40, 10, 30, 20]) == ["slots", "10", "20", "40"]
  expect spread("slots", [7]) == ["slots", "7", "7", "7"]
}

test "of several runs that didn't settle, the summary names the first" {
  survey = Survey.of(Scenario { ..calm(2, 1), max_slots: 1, seed: 7 }, 3)
  expect survey.describe().ends_with("\n0 of 3 runs settled. The first that didn't has --seed 7.")
}
