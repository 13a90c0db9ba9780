import ./samples { mean_product }

test "sensors stand up to a quarter of a step from their grid points, row by row" {
  var rng = random.new(1)
  places = Layout.grid(30, 20).places(edit rng)
  across = List.filled_by(600, id => places[id].x - F64(id % 30))
  down = List.filled_by(600, id => places[id].y - F64(id / 30))
  for offsets in [across, down] {
    expect offsets.all(offset => offset.abs() <= 0.25)
    expect offsets.any(offset => offset < -0.24) and offsets.any(offset => offset > 0.24)
  }

  expect mean_product(across, down).abs() < 0.003
}
