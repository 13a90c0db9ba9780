// All that decides a run. The same scenario always gives the same run.
import ./packet { Change, Channel }
import ./radio { Field, Positive }
import ./voters { SensorId }

pub type Chance = F64 where 0.0 <= it <= 1.0, "must be from 0 to 1"

pub data Proposal { sensor: SensorId, channel: Channel }

// The proposals that compete for one change. Each starts once its sensor has decided the one
// before.
pub data Contest { rivals: List<Proposal> }

pub data Scenario {
  field: Field,
  contests: List<Contest>,
  dead: List<SensorId>,  // These never run, but still count as members.
  reset_chance: Chance,  // For each sensor, in each slot.
  downtime: Positive,    // How many slots a reset takes.
  max_slots: Positive,
  seed: i128,
}

pub fn Scenario.wish(self, id: SensorId, change: Change) -> Channel? {
  contest = try @contests.get(change)
  contest.rivals.first_where(rival => rival.sensor == id)?.channel
}
