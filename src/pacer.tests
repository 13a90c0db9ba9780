// The changes that a sensor on change 5 transmits about, over these slots.
fn Pacer.run(edit self, slots: Size) -> List<Change> {
  var rng = random.new(1), sent = List<Change>()
  for _ in 0..slots {
    if @next_slot(5, edit rng) is some(change) { sent.push(change) }
  }

  sent
}

test "an idle sensor mostly listens, but is never silent for good" {
  var pacer = Pacer()
  expect 15 <= pacer.run(1000).size <= 45
}

test "the neighbor that is furthest behind gets its certificate three times" {
  var pacer = Pacer()
  pacer.note_decision(4)
  pacer.note_packet(:sender_behind, heard: 2, current: 5)
  pacer.note_packet(:sender_behind, heard: 3, current: 5)
  expect pacer.run(1000)[..4] == [2, 2, 2, 5]
}

// How many packets the pacer sends before it goes back to being idle.
fn Pacer.burst(edit self) -> Int {
  var rng = random.new(1), sent = 0
  for _ in 0..1000 {
    if @repeats_left == 0 and @debt is none { return sent }
    if @next_slot(5, edit rng) is not none { sent += 1 }
  }

  panic("the pacer never went idle")
}

test "news is sent three times, and a neighbor that's out of step gets one answer" {
  (reaction, heard, packets) = each(
    (Reaction.learned, 5, 3),
    (Reaction.nothing_new, 5, 0),
    (Reaction.sender_behind, 5, 1),
    (Reaction.sender_ahead, 6, 1),
  )
  var pacer = Pacer()
  pacer.note_packet(reaction, heard, current: 5)
  expect pacer.burst() == packets
}

test "a decision's certificate is sent three times, in place of the news that led to it" {
  var pacer = Pacer()
  pacer.note_news()
  pacer.note_decision(4)
  var twin = copy pacer
  expect pacer.run(1000)[..4] == [4, 4, 4, 5]
  expect twin.burst() == 3
}

test "a neighbor that asks again gets three more" {
  var pacer = Pacer { debt: Debt { change: 2, repeats_left: 1 } }
  pacer.note_packet(:sender_behind, heard: 2, current: 5)
  expect pacer.burst() == 3
}

test "an eager sensor sends in a quarter of the slots, shared evenly between news and a debt" {
  var rng = random.new(1), choices = List<Change?>()
  for _ in 0..4000 {
    var pacer = Pacer { repeats_left: 1, debt: Debt { change: 2 } }
    choices.push(pacer.next_slot(5, edit rng))
  }

  expect 420 <= choices.count(choice => choice == 2) <= 580
  expect 420 <= choices.count(choice => choice == 5) <= 580
}

fn Pacer.would_retry(self, outlook: Outlook) -> Bool {
  var rng = random.new(1)
  for _ in 0..200 {
    if @should_propose(outlook, edit rng) { return true }
  }

  false
}

test "a proposer that knows of no ballot starts at once" {
  var rng = random.new(1)
  expect each(Pacer(), Pacer.after_reset()).should_propose(:not_begun, edit rng)
}

// From now, the proposer waits just this many quiet slots, and then stays willing to retry.
fn Pacer.expect_wait(edit self, outlook: Outlook, slots: Size) {
  expect not @would_retry(outlook)
  _ = @run(slots)
  expect not @would_retry(outlook)
  _ = @run(1)
  expect @would_retry(outlook)
  _ = @run(slots)
  expect @would_retry(outlook)
}

test "a proposer's wait doubles each round, and any news restarts it, even if it's stranded" {
  (round, patience) = each((1, 60), (2, 120), (3, 240))
  outlook = each(Outlook.under_way(round), Outlook.stranded(round))
  var pacer = Pacer()
  pacer.expect_wait(outlook, patience)
  pacer.note_news()
  pacer.expect_wait(outlook, patience)
  pacer.note_packet(:learned, heard: 5, current: 5)
  pacer.expect_wait(outlook, patience)
}

test "a wait that's too long to count never ends" {
  expect not Pacer { quiet_slots: 1_000_000 }.would_retry(:under_way(each(58, 59, 63, 64, 1000)))
}

test "after a reset, a stranded proposer tries in one slot of 60, and any other still waits" {
  (outlook, least, most) = each(
    (Outlook.stranded(1), 160, 240),
    (Outlook.stranded(9), 160, 240),
    (Outlook.under_way(1), 0, 0),
  )
  var rng = random.new(1)
  tries = List.filled_by(12_000, _ => Pacer.after_reset().should_propose(outlook, edit rng))
  expect least <= tries.count(did_try => did_try) <= most
}
