// All that decides a run. The same scenario always gives the same run.
import random
import ./numbers { Positive }
import ./packet { Change, Channel }
import ./radio { Field, Radio }
import ./voters { SensorId }

pub type Chance = F64 where 0.0 <= it <= 1.0, "must be from 0 to 1"

// The sensors that compete for one change, in the order given, and the channel that each proposes.
// Each starts once it has decided the change before.
pub data Contest { rivals: Map<SensorId, Channel> }

// New firmware for a sensor, at the start of a slot.
pub data Update { sensor: SensorId, slot: Positive }

pub data Scenario {
  field: Field,
  contests: List<Contest>,
  dead: List<SensorId>,  // These never run, but still count as members.
  updates: Set<Update> = Set(),
  reset_chance: Chance,  // For each sensor, in each slot.
  downtime: Positive,    // How many slots a reset or an update takes.
  max_slots: Positive,
  seed: Int,
}

// The radio as a run begins. On a grid, the seed has placed the sensors.
pub fn Scenario.radio(self) -> Radio { Radio(@field, random.stream(@seed, 0)) }

// The channel is one of this change's proposals.
pub spec fn Scenario.lists(self, change: Change, channel: Channel) -> Bool {
  change < @contests.size and any id: SensorId { @contests[change].rivals.get(id) == channel }
}

pub fn Scenario.wish(self, id: SensorId, change: Change) -> Channel? {
  claim if result is some(channel) { @lists(change, channel) }

  contest = try @contests.get(change)
  contest.rivals.get(id)
}
