fn decoded(strengths: [F64], capture: Decibels = 3.0) -> Reception {
  decode(
    List.filled_by(strengths.size, sender => Signal { sender, strength: strengths[sender] }),
    capture,
  )
}

fn line_of(columns: Positive, range: Distance, fading: Decibels) -> Radio {
  Radio(Field { columns, rows: 1, range, fading, capture: 3.0 }, random.new(1))
}

test "a lone signal only has to be audible" {
  expect decoded([]) == :silence
  expect decoded([-0.1]) == :silence
  expect decoded([0.0]) == :heard(0)
  expect decoded([0.0], capture: 1e300) == :heard(0)
}

test "signals collide unless one drowns out all the rest together" {
  expect decoded([10.0, 10.0], capture: 0.0) == :collision
  expect decoded([7.1, 10.0]) == :collision
  expect decoded([6.9, 10.0]) == :heard(1)
  expect decoded([5.0, 10.0, 5.0]) == :collision
  expect decoded([1.0, -1.0]) == :collision
}

test "only near neighbors hear a sender, and not while they transmit" {
  radio = line_of(6, 1.6, 0.0)
  expect radio.listen(1, id => id == 0) == :heard(0)
  expect radio.listen(0, id => id == 1) == :heard(1)
  expect radio.listen(3, id => id == 0) == :silence
  expect radio.listen(1, id => id <= 1) == :silence
}

test "with a long range, everyone is a neighbor" {
  field = Field { columns: 3, rows: 4, range: 10.0, fading: 0.0, capture: 3.0 }
  expect Radio(field, random.new(1)).mean_neighbors() == 11.0
}

test "a fading link drops out in bursts" {
  var radio = line_of(2, 1.2, 6.0), lost = 0, outages = 0, was_lost = false
  for _ in 0..5000 {
    radio.advance()
    is_lost = radio.listen(1, id => id == 0) == :silence
    if is_lost { lost += 1 }
    if is_lost and not was_lost { outages += 1 }
    was_lost = is_lost
  }

  expect outages > 50 and lost > 4 * outages
}
