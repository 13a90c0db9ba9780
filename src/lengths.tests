import random

test "the quick square has just the slow one's digits" (seed: Int) {
  var rng = random.new(seed)
  numbers = List.filled_by(4, _ => {
    most = 10.pow(rng.below(18))
    F64.from_decimal(rng.between(-most, most), rng.between(-12, 2))
  })

  (here, there) = (Point(numbers[0], numbers[1]), Point(numbers[2], numbers[3]))
  if here.quick_leading_digits(there) is some(square) {
    expect square == here.slow_leading_digits(there)
  }
}

test "a length is the same in any place and direction, however large or fine its numbers are" {
  exponent = each(-100, -1, 0, 30, 153, 307)
  (three, four, five) =
    (F64.from_decimal(3, exponent), F64.from_decimal(4, exponent), F64.from_decimal(5, exponent))
  length = Point(0.0, 0.0).log_distance(Point(five, 0.0))
  expect (length - five.log10()).abs() < 1e-12
  expect Point(three, 0.0).log_distance(Point(0.0, -four)) == length
  expect Point(1e-300, five).log_distance(Point(1e-300, 0.0)) == length
}

test "a distance may be more than a float can say" {
  expect (Point(-1e308, 0.0).log_distance(Point(1e308, 0.0)) - 308.30103).abs() < 1e-6
}
