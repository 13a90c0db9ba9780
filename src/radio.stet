// The radio channel: who is near enough to hear whom, how links fade, and what collisions destroy.
import random { Rng }
import ./layout { Layout }
import ./places { each_pair_within }
import ./voters { SensorId }

pub type Distance = F64 where 0.0 < it < F64.infinity(), "must be above 0"
pub type Decibels = F64 where 0.0 <= it < F64.infinity(), "must be 0 or more"

pub data Field {
  layout: Layout,
  range: Distance,    // Where a signal that hasn't faded is just audible.
  fading: Decibels,   // The standard deviation of a link's strength over time.
  capture: Decibels,  // How far a signal must stand above all the others together.
}

pub fn Field.members(self) -> Size { @layout.members() }

const loss_per_decade = 40.0  // In decibels, as is usual for antennas near the ground.
const horizon = 2             // Beyond this many ranges, a signal is neither heard nor interferes.
const fade_memory = 0.95      // From one slot to the next, so a fade lasts about 20 slots.

// Strengths are in decibels above the weakest audible signal, and are the same in both directions.
type Link { strength: F64, fade: F64 }
type Neighbor { id: SensorId, link: Size }
type Signal { sender: SensorId, strength: F64 }

pub type Reception = silence | collision | heard(sender: SensorId)

pub type Radio {
  pub readonly field: Field,
  links: List<Link>,
  neighbors: List<List<Neighbor>>,
  rng: Rng,
}

pub fn Radio.new(field: Field, take rng: Rng) -> Radio {
  claim identical(result.field, field)

  places = field.layout.places(edit rng)
  var links = List<Link>(), neighbors = List.filled(places.size, List<Neighbor>())
  if field.greatest_strength() is some(greatest) {
    each_pair_within(places, field.range, horizon, (a, b) => {
      neighbors[a].push(Neighbor { id: b, link: links.size })
      neighbors[b].push(Neighbor { id: a, link: links.size })
      log_distance = places[a].length_to(places[b]).log10()
      strength = field.usual_strength(log_distance, places[a].is_within(places[b], field.range))
      links.push(Link { strength: min(strength, greatest), fade: rng.normal() })
    })
  }

  Radio { field, links, neighbors, rng }
}

// Sensors never count as closer than the layout's least distance, so no link is stronger than one
// of that length. Returns none if even that is beyond the horizon, and so there are no links.
fn Field.greatest_strength(self) -> F64? {
  least = @layout.least_distance()
  if least > F64(horizon) * @range { return none }
  @usual_strength(least.log10(), least <= @range)
}

// A link is audible exactly when it's in range, however its distance and the logarithms round.
fn Field.usual_strength(self, log_distance: F64, is_in_range: Bool) -> F64 {
  strength = loss_per_decade * (@range.log10() - log_distance)
  if is_in_range { max(strength, 0.0) } else { min(strength, -F64.epsilon()) }
}

// How many others a sensor hears on average, while its links are at their usual strength.
pub fn Radio.mean_neighbors(self) -> F64 {
  2.0 * F64(@links.count(link => link.strength >= 0.0)) / F64(@field.members())
}

// The listener hears the sender while their link is at its usual strength.
pub spec fn Radio.is_linked(self, listener: SensorId, sender: SensorId) -> Bool {
  listener < @neighbors.size and any neighbor in @neighbors[listener] {
    neighbor.id == sender and neighbor.link < @links.size and @links[neighbor.link].strength >= 0.0
  }
}

// Those that a sensor hears while its links are at their usual strength.
pub fn Radio.in_range_of(self, id: SensorId) -> List<SensorId> {
  claim every other: SensorId { result.has(other) == @is_linked(id, other) }

  @neighbors[id]
    .filter(neighbor => @links[neighbor.link].strength >= 0.0)
    .map(neighbor => neighbor.id)
}

// Moves on by one slot. Each fade wanders, and keeps a standard deviation of 1.
pub fn Radio.advance(edit self) {
  claim identical(@field, old @field)
  claim every a: SensorId {
    every b: SensorId { @is_linked(a, b) == (old self).is_linked(a, b) }
  }

  novelty = (1.0 - fade_memory * fade_memory).sqrt()
  for edit link in @links {
    link.fade = fade_memory * link.fade + novelty * @rng.normal()
  }
}

pub fn Radio.listen(self, listener: SensorId, is_transmitting: fn(SensorId) -> Bool) -> Reception {
  claim if @field.fading == 0.0 and result is :heard(sender) { @is_linked(listener, sender) }

  // A radio can't listen while it transmits.
  if is_transmitting(listener) { return :silence }

  var signals = List<Signal>()
  for neighbor in @neighbors[listener] {
    invariant every signal in signals {
      if @field.fading == 0.0 and signal.strength >= 0.0 { @is_linked(listener, signal.sender) }
    }

    if not is_transmitting(neighbor.id) { continue }
    link = @links[neighbor.link]
    signals.push(Signal {
      sender: neighbor.id,
      strength: link.strength + link.fade * @field.fading,
    })
  }

  decode(signals, @field.capture)
}

// The strongest signal gets through if it's audible, and drowns out the rest by the capture margin.
fn decode(signals: [Signal], capture: Decibels) -> Reception {
  claim if result is :heard(sender) {
    any signal in signals { signal.sender == sender and signal.strength >= 0.0 }
  }

  strongest = signals.max_by(signal => signal.strength) else return :silence

  // Written this way round, it also rules out a strength that isn't a number.
  if not (strongest.strength >= 0.0) { return :silence }

  var interference = 0.0
  for signal in signals {
    if signal.sender == strongest.sender { continue }
    interference += 10.0.pow((signal.strength - strongest.strength + capture) / 10.0)
  }

  if interference < 1.0 { :heard(strongest.sender) } else { :collision }
}
