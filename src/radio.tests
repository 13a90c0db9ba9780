import random
import ./numbers { Positive }
import ./places { Place }
import ./samples { calm_site, mean_product }

fn decoded(strengths: [F64], capture: Decibels = 3.0) -> Reception {
  decode(
    List.filled_by(strengths.size, sender => Signal { sender, strength: strengths[sender] }),
    capture,
  )
}

fn line_of(columns: Positive, range: Distance, fading: Decibels) -> Radio {
  Radio(Field { layout: :grid(columns, 1), range, fading, capture: 3.0 }, random.new(1))
}

test "a lone signal only has to be audible" {
  expect decoded([]) == :silence
  expect decoded([-0.1]) == :silence
  expect decoded([0.0]) == :heard(0)
  expect decoded([0.0], capture: 1e300) == :heard(0)
}

test "signals collide unless one drowns out all the rest together" {
  expect decoded([10.0, 10.0], capture: 0.0) == :collision
  expect decoded([7.1, 10.0]) == :collision
  expect decoded([6.9, 10.0]) == :heard(1)
  expect decoded([5.0, 10.0, 5.0]) == :collision
  expect decoded([1.0, -1.0]) == :collision
}

test "only near neighbors hear a sender, and not while they transmit" {
  radio = line_of(6, 1.6, 0.0)
  expect radio.listen(1, id => id == 0) == :heard(0)
  expect radio.listen(0, id => id == 1) == :heard(1)
  expect radio.listen(3, id => id == 0) == :silence
  expect radio.listen(1, id => id <= 1) == :silence
}

test "with a long range, everyone is a neighbor" {
  field = Field { layout: :grid(3, 4), range: 10.0, fading: 0.0, capture: 3.0 }
  expect Radio(field, random.new(1)).mean_neighbors() == 11.0
}

// Measuring between every pair of these would run past a test's limit.
test "a line of 60,000 sensors is linked up quickly" {
  radio = line_of(60_000, 1.6, 0.0)
  expect radio.listen(59_999, id => id == 59_998) == :heard(59_998)
}

test "a fading link drops out in bursts" {
  var radio = line_of(2, 1.2, 6.0), lost = 0, outages = 0, was_lost = false
  for _ in 0..5000 {
    radio.advance()
    is_lost = radio.listen(1, id => id == 0) == :silence
    if is_lost { lost += 1 }
    if is_lost and not was_lost { outages += 1 }
    was_lost = is_lost
  }

  expect outages > 50 and lost > 4 * outages
}

// Each bound is several standard errors wide, for the 12,000 links or so of this field.
test "fades are independent, keep a deviation of 1, and last about 20 slots" {
  field = Field { layout: :grid(30, 30), range: 1.6, fading: 4.0, capture: 3.0 }
  var radio = Radio(field, random.new(1))
  first = radio.links.map(link => link.fade)
  for _ in 0..20 { radio.advance() }
  last = radio.links.map(link => link.fade)
  for fades in [first, last] {
    expect (fades.sum() / F64(fades.size)).abs() < 0.04
    expect 0.95 < mean_product(fades, fades) < 1.05
    expect mean_product(fades[1..], fades).abs() < 0.04
  }

  // After 20 slots, about 1/e of a fade is left.
  expect 0.32 < mean_product(first, last) < 0.40
}

// The radio as NOTES.md describes it, with no lists of neighbors, and with plain powers in place of
// decibels. It takes only the places and the fades from the real one.
type PlainRadio { field: Field, places: List<Place> }

fn PlainRadio.distance(self, a: SensorId, b: SensorId) -> F64 {
  ((@places[a].x - @places[b].x).powi(2) + (@places[a].y - @places[b].y).powi(2)).sqrt()
}

fn PlainRadio.pairs_within(self, limit: F64) -> Int {
  var pairs = 0
  for a in 0..@places.size {
    for b in 0..a {
      if @distance(a, b) <= limit { pairs += 1 }
    }
  }

  pairs
}

// A power of 1 is just audible.
fn PlainRadio.power(self, real: Radio, sender: SensorId, listener: SensorId) -> F64 {
  distance = @distance(sender, listener)
  if distance > 2.0 * @field.range { return 0.0 }
  neighbor = real.neighbors[min(sender, listener)].first_where(n => n.id == max(sender, listener))
    else panic("sensors within twice the range have a link")
  (@field.range / distance).powi(4)
    * 10.0.pow(real.links[neighbor.link].fade * @field.fading / 10.0)
}

fn PlainRadio.listen(self, real: Radio, listener: SensorId, senders: [SensorId]) -> Reception {
  if senders.has(listener) { return :silence }
  powers = senders.map(sender => @power(real, sender, listener))
  for at, power in powers {
    others = powers[..at].sum() + powers[at + 1..].sum()
    if power >= 1.0 and power > others * 10.0.pow(@field.capture / 10.0) {
      return :heard(senders[at])
    }
  }

  if powers.any(power => power >= 1.0) { :collision } else { :silence }
}

fn both_radios(field: Field, seed: Int) -> (Radio, PlainRadio) {
  var rng = random.new(seed)
  (Radio(field, random.new(seed)), PlainRadio { field, places: field.layout.places(edit rng) })
}

test "links join the sensors within twice the range, and neighbors are those within it" {
  (columns, rows) = each((1, 1), (1, 40), (40, 1), (9, 12))
  range = each(0.1, 0.4, 0.8, 0.9, 1.3, 1.4, 1.6, 2.9, 1e308)
  (real, plain) =
    both_radios(Field { layout: :grid(columns, rows), range, fading: 4.0, capture: 3.0 }, seed: 1)
  expect real.links.size == plain.pairs_within(2.0 * range)
  expect real.mean_neighbors() == F64(2 * plain.pairs_within(range)) / F64(columns * rows)
}

test "every listener gets what a plain model of the radio says" {
  field = Field {
    layout: :grid(5, 7),
    range: each(0.9, 1.6, 2.5),
    fading: each(0.0, 4.0, 12.0),
    capture: each(0.0, 3.0, 10.0),
  }

  radios = both_radios(field, seed: 2)
  var real = radios.0, rng = random.new(3), outcomes = List<Reception>()
  for slot in 0..40 {
    real.advance()
    senders = rng.sample(List.filled_by(35, id => SensorId(id)), slot % 20)
    for listener in 0..35 {
      outcome = real.listen(listener, id => senders.has(id))
      expect outcome == radios.1.listen(real, listener, senders)
      outcomes.push(outcome)
    }
  }

  expect outcomes.has(:collision) and outcomes.any(outcome => outcome is :heard(_))
}

fn site_radio(sensors: Str, range: Distance, seed: Int = 1) -> Radio {
  Radio(calm_site(sensors, range).field, random.new(seed))
}

test "a site's sensors stand exactly at their places, for every seed" (seed: Int) {
  radio = site_radio("a,0,0 b,300,400 c,300,450", 500.0, seed)
  expect radio.listen(0, id => id == 1) == :heard(1)
  expect radio.listen(0, id => id == 2) == :silence
  expect radio.links[0].strength == 0.0 and (radio.links[2].strength - 40.0).abs() < 1e-9
}

test "at a site, sensors less than a meter apart count as a meter apart" {
  sensors = "a,0,0 b,0,0 c,0.5,0 d,0,1"
  expect site_radio(sensors, 10.0).links[..3].all(link => link.strength == 40.0)
  expect site_radio(sensors, 10.0).listen(0, id => id is 1 | 3) == :collision
  expect site_radio(sensors, 1.0).mean_neighbors() == 2.5
  expect site_radio(sensors, 0.99).mean_neighbors() == 0.0
  expect site_radio(sensors, 0.49).links.is_empty()
}

test "sensors just the range apart hear each other, and any further apart don't" {
  (sensors, range, is_heard) = each(
    ("a,200.1,0 b,300.1,0", 100.0, true),
    ("a,524287.9,7250000.1 b,524288.8,7250001.3", 1.5, true),
    ("a,0,0 b,500.00000000000006,0", 500.0, false),
    ("a,0,0 b,500,0.000001", 500.0, false),
  )
  radio = site_radio(sensors, range)
  expect (radio.listen(0, id => id == 1) == :heard(1)) == is_heard
  expect radio.mean_neighbors() == if is_heard { 1.0 } else { 0.0 }
}

// A site whose numbers are all whole counts of one decimal unit, so that integers can measure it.
// Its sensors are on a lattice of fifths of the range, or one unit off it. So many pairs, straight
// and slanted, are at just the range, at twice it or equally far apart, and others only nearly.
type Lattice { points: List<(Int, Int)>, range: Int, exponent: Int }

// No number has more than 15 digits, and the step is at least a meter.
fn Lattice.draw(seed: Int) -> Lattice {
  var rng = random.new(seed)
  decimals = rng.below(11)
  step = rng.between(1, 400) * 10.pow(decimals) + rng.below(10.pow(decimals))
  far = 5 * 10.pow(rng.below(15))
  (east, north) = (rng.between(-far, far), rng.between(-far, far))
  points = List.filled_by(
    40,
    _ => (
      east + step * rng.below(12) + if rng.chance(0.1) { 1 } else { 0 },
      north + step * rng.below(12),
    ),
  )
  Lattice { points, range: 5 * step, exponent: -decimals }
}

fn Lattice.squared_distance(self, a: SensorId, b: SensorId) -> i128 {
  across = i128(@points[a].0 - @points[b].0)
  up = i128(@points[a].1 - @points[b].1)
  across * across + up * up
}

fn Lattice.is_within(self, a: SensorId, b: SensorId, ranges: Int) -> Bool {
  reach = i128(ranges * @range)
  a != b and @squared_distance(a, b) <= reach * reach
}

fn Lattice.radio(self) -> Radio {
  lines = List.filled_by(
    @points.size,
    id => "s{id},{@points[id].0}e{@exponent},{@points[id].1}e{@exponent}",
  )
  field = calm_site(lines.join(" "), F64.from_decimal(@range, @exponent)).field
  Radio(Field { ..field, capture: 0.0 }, random.new(1))
}

test "a site's links and neighbors are those that exact arithmetic gives" (seed: Int) {
  lattice = Lattice.draw(seed)
  radio = lattice.radio()
  ids = List.filled_by(lattice.points.size, id => SensorId(id))
  for a in ids {
    expect radio.neighbors[a].map(other => other.id) == ids.filter(b => lattice.is_within(a, b, 2))
    expect radio.in_range_of(a) == ids.filter(b => lattice.is_within(a, b, 1))
  }
}

test "of two senders at a site, a listener only ever hears the nearer" (seed: Int) {
  lattice = Lattice.draw(seed)
  radio = lattice.radio()
  for a in 1..lattice.points.size {
    for b in 1..a {
      (to_a, to_b) = (lattice.squared_distance(0, a), lattice.squared_distance(0, b))
      if radio.listen(0, id => id == a or id == b) is :heard(sender) {
        expect if sender == a { to_a < to_b } else { to_b < to_a }
      }
    }
  }
}

test "a link's strength goes by its exact length, wherever a site is and however it's turned" (
  seed: Int,
) {
  lattice = Lattice.draw(seed)
  radio = lattice.radio()
  meter = 10.0.powi(-lattice.exponent)
  for other in radio.neighbors[0] {
    length = max(F64(lattice.squared_distance(0, other.id)).sqrt(), meter)
    expect (radio.links[other.link].strength - 40.0 * (F64(lattice.range) / length).log10()).abs()
      < 1e-12
  }

  // This moves sensor 0 to the origin, and turns the site by the angle of a 3-4-5 triangle.
  (east, north) = lattice.points[0]
  points = lattice.points.map(
    ((x, y)) => (6 * (x - east) - 8 * (y - north), 8 * (x - east) + 6 * (y - north))
  )
  turned = Lattice { points, range: 10 * lattice.range, exponent: lattice.exponent - 1 }
  expect turned.radio().links == radio.links
}
