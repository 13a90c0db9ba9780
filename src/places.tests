fn pairs_within(places: [Place], reach: F64) -> List<(Int, Int)> {
  var pairs = List<(Int, Int)>()
  each_pair_within(places, reach, (a, b, _) => pairs.push((a, b)))
  pairs
}

// Few values, so that places often coincide or are exactly the reach apart.
type Coordinate = Int where -12 <= it <= 12
type Reach = Int where 0 <= it <= 13

test "pairs are as found by measuring them all" (
  points: List<(Coordinate, Coordinate)>,
  reach: Reach,
) {
  var expected = List<(Int, Int)>()
  for a, (x, y) in points {
    for b in a + 1..points.size {
      if (points[b].0 - x).pow(2) + (points[b].1 - y).pow(2) <= reach * reach {
        expected.push((a, b))
      }
    }
  }

  places = points.map(((x, y)) => Place { x: F64(x), y: F64(y) })
  expect pairs_within(places, F64(reach)) == expected
}

test "places may be further apart than a float can say" {
  places = [1.7e308, -1.7e308, 0.0, 1.7e308, 3.0].map(x => Place { x, y: -x })
  expect pairs_within(places, 5.0) == [(0, 3), (2, 4)]
}

// Measuring between every pair of these would run past a test's limit.
test "60,000 places in any direction are paired quickly, even with one far away" {
  (east, north) = each((1.0, 0.0), (0.0, 1.0), (-1.0, 1.0))
  var places = List.filled_by(60_000, at => Place { x: east * F64(at), y: north * F64(at) })
  places.push(Place { x: -1e300, y: -1e300 })
  expect pairs_within(places, 1.5).size == 59_999
}
