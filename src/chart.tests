fn chart_of(points: [(F64, F64)]) -> Chart { to_scale(points.map(((x, y)) => Place(x, y))) }

test "north is up and east is right, at one scale" {
  // 23 rows of 10 meters, and columns of 15.
  chart = chart_of([(-100.0, 7230.0), (200.0, 7230.0), (-100.0, 7000.0), (50.0, 7180.0)])
  expect chart == Chart { columns: 21, rows: 24, spots: [0, 20, 23 * 21, 5 * 21 + 10] }
}

test "a line stays a line, and one place is one spot" {
  expect chart_of([(0.0, 5.0), (9.0, 5.0)]) == Chart { columns: 26, rows: 1, spots: [0, 25] }
  expect chart_of([(5.0, 0.0), (5.0, 9.0)]) == Chart { columns: 1, rows: 24, spots: [23, 0] }
  expect chart_of([(5.0, 5.0), (5.0, 5.0)]) == Chart { columns: 1, rows: 1, spots: [0, 0] }
}

test "the widest site is still to scale" {
  far = F64.max_value()
  expect chart_of([(-far, far), (far, -far)])
    == Chart { columns: 16, rows: 24, spots: [0, 16 * 24 - 1] }
}

// A site's file can hold no other numbers.
type Finite = F64 where it.is_finite()

test "any site fits its map" (first: (Finite, Finite), rest: List<(Finite, Finite)>) {
  var points: List<(F64, F64)> = [first]
  for point in rest { points.push(point) }
  chart = chart_of(points)
  expect chart.columns <= 26 and chart.rows <= 24
  expect chart.spots.all(spot => 0 <= spot < chart.columns * chart.rows)
}
