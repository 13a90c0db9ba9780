// All that decides a run. The same scenario always gives the same run.
import ./packet { Change, Channel }
import ./radio { Field, Positive }
import ./voters { SensorId }

pub type Chance = F64 where 0.0 <= it <= 1.0, "must be from 0 to 1"

pub data Proposal { sensor: SensorId, channel: Channel }

// The proposals that compete for one change. Each starts once its sensor has decided the one
// before.
pub data Contest { rivals: List<Proposal> }

pub data Scenario {
  field: Field,
  contests: List<Contest>,
  dead: List<SensorId>,  // These never run, but still count as members.
  reset_chance: Chance,  // For each sensor, in each slot.
  downtime: Positive,    // How many slots a reset takes.
  max_slots: Positive,
  seed: Int,
}

// The channel is one of this change's proposals.
pub spec fn Scenario.lists(self, change: Change, channel: Channel) -> Bool {
  change < @contests.size and any rival in @contests[change].rivals { rival.channel == channel }
}

pub fn Scenario.wish(self, id: SensorId, change: Change) -> Channel? {
  claim if result is some(channel) { @lists(change, channel) }

  contest = try @contests.get(change)
  contest.rivals.first_where(rival => rival.sensor == id)?.channel
}

pub Contest is Shown {
  fn text(self) -> Text {
    @rivals.map(rival => "{rival.sensor}:{rival.channel}").join(",")
  }
}

pub Contest is FromText {
  misfit = "must be SENSOR:CHANNEL, or several of those from different sensors, as in 0:15,7:20"

  fn read(text: Str) -> Contest? {
    var rivals = List<Proposal>()
    for part in text.split(',') {
      (before, after) = part.cut(':')
      sensor = try parse_number(before)
      if rivals.any(rival => rival.sensor == sensor) { return none }
      rivals.push(Proposal { sensor, channel: try parse_number(try after) })
    }

    Contest { rivals }
  }
}

fn parse_number(digits: Str) -> Size? { Size.of(try digits.to_u64()) }
