import ./packet { Ballot }
import ./radio { Field }
import ./samples { Traced, ballot, calm, calm_site, packet_of, stormy_with_updates, traced }

test "a packet is shown with one bit for each member, from sensor 0" {
  packet = packet_of(:prepare, ballot(2, 3), 15, [0, 3])
  expect contents(packet) == "prepare change=0 ballot=2.3 channel=15 voters=10010"
  expect contents(Packet { ..packet, accepted_in: ballot(1, 0) }).ends_with(" accepted_in=1.0")
  expect contents(Packet { ..packet, accepted_in: Ballot { ..ballot(1, 0), wipes: 12 } })
    .ends_with(" accepted_in=1.0u12")
  expect contents(Packet.beacon(2, 5)) == "beacon change=2"
}

test "a trace follows a change from its proposal to its last decision" {
  Traced { lines, is_settled } = traced(calm(2, 1))
  expect is_settled
  expect lines[0] == "slot 1: sensor 0 proposes prepare change=0 ballot=1.0 channel=15 voters=10"
  expect lines.count(
    line => line.ends_with("decides accept change=0 ballot=1.0 channel=15 voters=11")
  ) == 2
}

test "each reaction has its own remark" {
  expect action(:heard(4, :learned), :grid(5, 1)) == "hears 4, who has news"
  expect action(:heard(4, :nothing_new), :grid(5, 1)) == "hears 4, who has nothing new"
  expect action(:heard(4, :sender_behind), :grid(5, 1)) == "hears 4, who is behind"
  expect action(:heard(4, :sender_ahead), :grid(5, 1)) == "hears 4, who is on a later change"
}

test "at a site, a trace names the sensors, and a ballot keeps its number" {
  Traced { lines, is_settled } = traced(calm_site("ford,0,0 hide,3,4", 5.0))
  expect is_settled
  expect lines[0] == "slot 1: sensor ford proposes prepare change=0 ballot=1.0 channel=15 voters=10"
  expect lines.any(line => line.ends_with(": sensor hide hears ford, who has news"))
}

// At the shorter range, a proposer often hears nothing of the ballot that it has forgotten.
test "no ballot of a change is started twice in a trace, whoever is updated" (seed: Int) {
  scenario = stormy_with_updates(seed)
  field = Field { ..scenario.field, range: each(0.5, 1.6) }
  var started = Set<(Text, Text)>()
  for line in traced(Scenario { ..scenario, field }).lines {
    if line.words().list() is [_, _, _, _, "proposes", _, change, name, ..] {
      expect started.add((change, name))
    }
  }
}
