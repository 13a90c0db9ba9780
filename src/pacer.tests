import ./samples { ballot }

// The changes that a sensor on change 5 transmits about, over these slots.
fn Pacer.run(edit self, slots: Size) -> List<Change> {
  var rng = random.new(1), sent = List<Change>()
  for _ in 0..slots {
    if @next_slot(5, edit rng) is some(change) { sent.push(change) }
  }

  sent
}

fn Pacer.would_retry(self, round: Size) -> Bool {
  var rng = random.new(1)
  for _ in 0..200 {
    if @should_propose(ballot(round, 0), edit rng) { return true }
  }

  false
}

test "an idle sensor mostly listens, but is never silent for good" {
  var pacer = Pacer()
  expect 15 <= pacer.run(1000).size <= 45
}

test "the neighbor that is furthest behind gets its certificate three times" {
  var pacer = Pacer()
  pacer.note_decision(4)
  pacer.note_packet(:sender_behind, heard: 2, current: 5)
  pacer.note_packet(:sender_behind, heard: 3, current: 5)
  expect pacer.run(1000)[..4] == [2, 2, 2, 5]
}

test "a proposer waits twice as long in each round, and news restarts its wait" {
  var pacer = Pacer(), rng = random.new(1)
  expect pacer.should_propose(no_ballot, edit rng)
  _ = pacer.run(60)
  expect not pacer.would_retry(1)
  _ = pacer.run(1)
  expect pacer.would_retry(1) and not pacer.would_retry(2)
  _ = pacer.run(179)
  expect pacer.would_retry(2) and not pacer.would_retry(3)
  pacer.note_packet(:learned, heard: 5, current: 5)
  expect not pacer.would_retry(1)
}
