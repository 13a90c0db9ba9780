// Places on flat ground, and which of them are near each other.
import ./lengths { Digits, Length }

// The floats rule out most pairs cheaply, and the digits, as they were written, have the last word.
pub type Place { pub readonly x: F64, pub readonly y: F64, x_digits: Digits, y_digits: Digits }

pub fn Place.new(x: F64, y: F64) -> Place {
  Place { x, y, x_digits: Digits.of(x), y_digits: Digits.of(y) }
}

pub fn Place.length_to(self, other: Place) -> Length {
  Length { from_x: @x_digits, from_y: @y_digits, to_x: other.x_digits, to_y: other.y_digits }
}

// A float is within half an epsilon of the number that was written, as a share of its size. These
// two margins allow for that. A margin that's too wide can cost time, but can't change an answer.
//
// The first covers a division and two squares. It can afford to be generous, since it only sends a
// few more close calls to exact arithmetic.
const close_call_margin = 1e-13

// The second covers one subtraction. It's kept tight because it widens the bands of a site that's
// very far from the origin, and each place is compared with all those in the bands around it.
const axis_margin = 4.0 * F64.epsilon()

// They're at most `times` the limit apart. This goes by the decimals that were written, so 200.1
// and 300.1 are within 100, although their floats are a little further apart.
pub fn Place.is_within(self, other: Place, limit: F64, times: Int = 1) -> Bool {
  // Measured in limits, a close call can't overflow, and needs no square root.
  share = 1.0 / F64(times)
  (across, up) = (share * other.x - share * @x, share * other.y - share * @y)
  squared = (across / limit).powi(2) + (up / limit).powi(2)
  doubt = close_call_margin * (1.0 + (@x.abs() + @y.abs()) / limit)
  if (squared - 1.0).abs() > doubt { return squared < 1.0 }
  @length_to(other).is_at_most(Digits.of(limit), times)
}

// Visits each pair of places that are within `times` the limit. The lower position comes first, and
// the pairs are in order, since a seed deals out its fades in that order.
pub fn each_pair_within(places: [Place], limit: F64, times: Int, visit: fn(Size, Size)) {
  reach = F64(times) * limit
  columns = bands(places.map(place => place.x), reach)
  rows = bands(places.map(place => place.y), reach)
  var cells = Map<(Int, Int), List<Size>>()
  for at in 0..places.size { cells.get_or_insert((columns[at], rows[at]), []).push(at) }

  var nearby = List<Size>()
  for a, here in places {
    nearby.clear()
    for column in columns[a] - 1..=columns[a] + 1 {
      for row in rows[a] - 1..=rows[a] + 1 {
        cell = cells.get((column, row)) else continue
        for b in cell[cell.partition_point(b => b <= a)..] {
          if may_be_within(here.x, places[b].x, reach)
              and may_be_within(here.y, places[b].y, reach) {
            nearby.push(b)
          }
        }
      }
    }

    nearby.sort()
    for b in nearby {
      if here.is_within(places[b], limit, times) { visit(a, b) }
    }
  }
}

// Along one axis, this is false only if the numbers as written are more than `reach` apart.
fn may_be_within(a: F64, b: F64, reach: F64) -> Bool {
  (b - a).abs() <= reach + axis_margin * reach + axis_margin * a.abs()
}

// Gives each value the number of a band, so that values at most `width` apart are in the same band
// or in adjacent ones. Dividing by the width would lump together values that are very far out.
fn bands(values: [F64], width: F64) -> List<Int> {
  var numbers = List.filled(values.size, 0), band = 0, start = values.min() else return []
  for at in List.filled_by(values.size, at => at).sorted_by(at => values[at]) {
    if not may_be_within(start, values[at], width) {
      band += 1
      start = values[at]
    }

    numbers[at] = band
  }

  numbers
}
