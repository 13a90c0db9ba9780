// When a sensor transmits, and when a proposer tries again. A pacer knows only what its own sensor
// has heard, and a reset loses it. It decides how fast the field agrees, but never whether it's
// safe.
import random { Rng }
import ./packet { Change }
import ./sensor { Outlook, Reaction }

// Neighbors tend to learn the same news in the same slot, so they mustn't all repeat it at once.
const eager_chance = 0.25
const repeats = 3

// Even a sensor with no news speaks now and then, which restarts a flood that has died out.
const idle_chance = 0.03

// How many slots without news a proposer puts up with. This doubles with each round, so that rivals
// end up leaving each other time to finish, however slow the field is.
const first_patience = 60
const retry_chance = 0.1

// Resets may restart that wait forever, and a stranded proposer can't count on any ballot to finish
// meanwhile. So once it has reset, it draws in each slot instead. That needs no memory, and takes
// as long as a first wait on average.
const stranded_chance = 1.0 / F64(first_patience)

pub type Pacer {
  repeats_left: Size = 0,
  debt: Debt? = none,
  quiet_slots: Size = 0,
  follows_reset: Bool = false,  // The sensor last started from a reset.
}

// A decided change whose certificate a neighbor may lack.
type Debt { change: Change, repeats_left: Size = repeats }

pub fn Pacer.new() -> Pacer { Pacer {} }

pub fn Pacer.after_reset() -> Pacer { Pacer { follows_reset: true } }

pub fn Pacer.note_news(edit self) {
  @repeats_left = repeats
  @quiet_slots = 0
}

pub fn Pacer.note_decision(edit self, change: Change) {
  @repeats_left = 0
  @owe(change)
}

// The sensor is on the change `current`, and has heard a packet for the change `heard`.
pub fn Pacer.note_packet(edit self, reaction: Reaction, heard: Change, current: Change) {
  match reaction {
    :learned => @note_news()
    :nothing_new => {}
    :sender_behind if heard < current => @owe(heard)
    // Whichever of the two is behind, an answer shows the other one what's missing.
    :sender_behind | :sender_ahead => @repeats_left = max(@repeats_left, 1)
  }
}

// The neighbor that is furthest behind comes first. The others will ask again.
fn Pacer.owe(edit self, change: Change) {
  if @debt is some(debt) and debt.change < change { return }
  @debt = Debt { change }
}

// Call this once a slot. Returns the change to transmit a packet about, or none to listen.
pub fn Pacer.next_slot(edit self, current: Change, edit rng: Rng) -> Change? {
  @quiet_slots += 1
  has_news = @repeats_left > 0
  is_eager = has_news or @debt is not none
  if not rng.chance(if is_eager { eager_chance } else { idle_chance }) { return none }

  // News and debts share the air, so that a straggler can't hold up the next change.
  if @debt is some(debt) and (not has_news or rng.chance(0.5)) {
    @debt = if debt.repeats_left > 1 {
      Debt { ..debt, repeats_left: debt.repeats_left - 1 }
    } else {
      none
    }

    return debt.change
  }

  if has_news { @repeats_left -= 1 }
  current
}

// For a sensor that has a channel to propose. It starts at once, draws, or waits.
pub fn Pacer.should_propose(self, outlook: Outlook, edit rng: Rng) -> Bool {
  match outlook {
    :not_begun => true
    :stranded(_) if @follows_reset => rng.chance(stranded_chance)
    :under_way(round) | :stranded(round) => @has_waited_out(round) and rng.chance(retry_chance)
  }
}

fn Pacer.has_waited_out(self, round: Size) -> Bool {
  // A stranded proposer's draws can take the round so high that the wait is too long to count.
  patience = 2.checked_pow(round - 1)?.checked_mul(first_patience) else return false
  @quiet_slots > patience
}
