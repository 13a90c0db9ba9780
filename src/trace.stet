// The trace: a line for each thing that each sensor does, with every packet's bitmap.
import ./layout { Layout }
import ./packet { Packet, no_ballot }
import ./scenario { Scenario }
import ./sensor { Reaction }
import ./simulation { Event, Simulation }

// Returns whether the field settled.
pub fn run(scenario: Scenario, print: fn(Str)) -> Bool {
  layout = scenario.field.layout
  var simulation = Simulation(scenario)
  while not simulation.is_over() {
    slot = simulation.slot + 1
    simulation.step((sensor, event) => {
      print("slot {slot}: sensor {layout.name(sensor)} {action(event, layout)}")
    })
  }

  simulation.is_settled()
}

fn action(event: Event, layout: Layout) -> Text {
  match event {
    :reset => "resets"
    :updated(none) => "is updated"
    :updated(some(change)) => "is updated, and abstains from change {change}"
    :collision => "hears a collision"
    :heard(sender, reaction) => "hears {layout.name(sender)}, {remark(reaction)}"
    :proposed(packet) => "proposes {contents(packet)}"
    :sent(packet) => "sends {contents(packet)}"
    :opened_acceptance(packet) => "offers {contents(packet)}"
    :decided(packet) => "decides {contents(packet)}"
  }
}

table remark(reaction: Reaction) -> Str {
  :learned       => "who has news"
  :nothing_new   => "who has nothing new"
  :sender_behind => "who is behind"
  :sender_ahead  => "who is on a later change"
}

fn contents(packet: Packet) -> Text {
  if packet.phase == :beacon { return "beacon change={packet.change}" }

  var text = "{packet.phase.name} change={packet.change} ballot={packet.ballot}"
  text.add(" channel={packet.channel} voters=")
  for id in 0..packet.voters.members {
    text.push(if packet.voters.has(id) { '1' } else { '0' })
  }

  if packet.accepted_in != no_ballot { text.add(" accepted_in={packet.accepted_in}") }
  text
}
