// Sensors as the command line gives them, before it's known which sensors there are.
import ./layout { Layout }
import ./numbers { Positive }
import ./packet { Channel }
import ./scenario { Contest, Update }
import ./site { is_name }
import ./voters { SensorId }

pub type Label = number(SensorId) | name(Text)

// The proposals of one CHANGE, in the order given.
pub type Proposals { channels: Map<Label, Channel> }

// One --update.
pub type PlannedUpdate { label: Label, slot: Positive }

pub type Mismatch =
  | no_such_number(SensorId, last: Int)
  | no_such_name(Text)
  | listed_twice(Text)
  | updated_but_dead(Text)

pub Mismatch is Shown {
  fn text(self) -> LogLine {
    match self {
      :no_such_number(id, last) => "there's no sensor {id}: they're numbered from 0 to {last}"
      :no_such_name(name) => "there's no sensor named {name}"
      :listed_twice(name) => "a change lists sensor {name} twice"
      :updated_but_dead(name) => "sensor {name} is dead, so it can't be updated"
    }
  }
}

pub fn Label.sensor(self, layout: Layout) -> SensorId {
  match self {
    :number(id) if id < layout.members() => id
    :number(id) => fail Mismatch.no_such_number(id, layout.members() - 1)
    :name(name) => layout.named(name) else fail Mismatch.no_such_name(name)
  }
}

pub fn Proposals.contest(self, layout: Layout) -> Contest {
  var rivals = Map<SensorId, Channel>()
  for label, channel in @channels {
    id = label.sensor(layout)
    if rivals.has(id) { fail Mismatch.listed_twice(layout.name(id)) }
    rivals[id] = channel
  }

  Contest { rivals }
}

pub fn PlannedUpdate.update(self, layout: Layout, dead: Set<SensorId>) -> Update {
  sensor = @label.sensor(layout)
  if dead.has(sensor) { fail Mismatch.updated_but_dead(layout.name(sensor)) }
  Update { sensor, slot: @slot }
}

pub Label is Shown {
  fn text(self) -> Text {
    match self {
      :number(id) => "{id}"
      :name(name) => name
    }
  }
}

pub Label is FromText {
  misfit = "must be a sensor's name, or its number from 0"

  // A label that stands alone, as after --dead, may have a sign. One in a CHANGE or an --update
  // may not, so `--dead +4` is taken and `+4:15` is refused.
  fn read(text: Str) -> Label? { parse_label(text, parse_signed) }
}

pub Proposals is Shown {
  fn text(self) -> Text {
    @channels.map((label, channel) => "{label}:{channel}").join(",")
  }
}

pub Proposals is FromText {
  misfit = "must be SENSOR:CHANNEL, or several of those from different sensors, as in 0:15,7:20"

  fn read(text: Str) -> Proposals? {
    var channels = Map<Label, Channel>()
    for part in text.split(',') {
      (before, after) = part.cut(':')
      label = try parse_label(before, parse_unsigned)
      if channels.has(label) { return none }
      channels[label] = try parse_unsigned(try after)
    }

    Proposals { channels }
  }
}

pub PlannedUpdate is Shown {
  fn text(self) -> Text { "{@label}@{@slot}" }
}

pub PlannedUpdate is FromText {
  misfit = "must be SENSOR@SLOT, with a slot of 1 or more, as in 7@40"

  fn read(text: Str) -> PlannedUpdate? {
    (before, after) = text.cut('@')
    PlannedUpdate {
      label: try parse_label(before, parse_unsigned),
      slot: try Positive.of(try (try after).to_u64()),
    }
  }
}

fn parse_label(text: Str, parse_number: fn(Str) -> Size?) -> Label? {
  if is_name(text) { :name(text) } else { :number(try parse_number(text)) }
}

fn parse_unsigned(text: Str) -> Size? { Size.of(try text.to_u64()) }

fn parse_signed(text: Str) -> Size? { Size.of(try text.to_int()) }
