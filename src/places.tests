fn pairs_within(places: [Place], reach: F64) -> List<(Int, Int)> {
  var pairs = List<(Int, Int)>()
  each_pair_within(places, reach, 1, (a, b) => pairs.push((a, b)))
  pairs
}

// Few values, so that places often coincide or are exactly the reach apart.
type Coordinate = Int where -12 <= it <= 12
type Reach = Int where 0 <= it <= 13

test "pairs are as found by measuring them all" (
  points: List<(Coordinate, Coordinate)>,
  reach: Reach,
) {
  var expected = List<(Int, Int)>()
  for a, (x, y) in points {
    for b in a + 1..points.size {
      if (points[b].0 - x).pow(2) + (points[b].1 - y).pow(2) <= reach * reach {
        expected.push((a, b))
      }
    }
  }

  places = points.map(((x, y)) => Place(F64(x), F64(y)))
  expect pairs_within(places, F64(reach)) == expected
}

test "places may be further apart than a float can say" {
  places = [1.7e308, -1.7e308, 0.0, 1.7e308, 3.0].map(x => Place(x, -x))
  expect pairs_within(places, 5.0) == [(0, 3), (2, 4)]
}

// Measuring between every pair of these would run past a test's limit.
test "60,000 places in any direction are paired quickly, even with one far away" {
  (east, north) = each((1.0, 0.0), (0.0, 1.0), (-1.0, 1.0))
  var places = List.filled_by(60_000, at => Place(east * F64(at), north * F64(at)))
  places.push(Place(-1e300, -1e300))
  expect pairs_within(places, 1.5).size == 59_999
}

// The sides of a 3-4-5 triangle, and its corner, are whole numbers of tenths, or of any finer unit.
test "a decimal distance is within just that limit" (x: i32, y: i32, scale: u16, decimals: u8) {
  exponent = -Int(decimals)
  side = Int(scale) + 1
  here = Place(F64.from_decimal(x, exponent), F64.from_decimal(y, exponent))
  there = Place(F64.from_decimal(x + 3 * side, exponent), F64.from_decimal(y - 4 * side, exponent))

  limit = F64.from_decimal(5 * side, exponent)
  expect here.is_within(there, limit) and there.is_within(here, limit)
  expect not here.is_within(there, limit.nextafter(0.0))
}

test "the furthest places aren't within the longest limit" {
  far = F64.max_value()
  expect Place(far, 0.0).is_within(Place(0.0, 0.0), far)
  expect not Place(far, 1e-300).is_within(Place(0.0, 0.0), far)
  expect not Place(far, 0.0).is_within(Place(-far, 0.0), far)
}

test "twice a limit may be more than a float can say" {
  (west, east) = (Place(-1e308, 0.0), Place(1e308, 0.0))
  expect west.is_within(east, 1e308, times: 2)
  expect not west.is_within(Place(east.x, 1.0), 1e308, times: 2)
}
