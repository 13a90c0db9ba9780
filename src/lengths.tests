import random
import ./places { Place }

test "the quick square has just the slow one's digits" (seed: Int) {
  var rng = random.new(seed)
  numbers = List.filled_by(4, _ => {
    most = 10.pow(rng.below(18))
    F64.from_decimal(rng.between(-most, most), rng.between(-12, 2))
  })

  length = Place(numbers[0], numbers[1]).length_to(Place(numbers[2], numbers[3]))
  if length.quick_leading_digits() is some(square) { expect square == length.slow_leading_digits() }
}

test "a length is the same in any place and direction, however large or fine its numbers are" {
  exponent = each(-100, -1, 0, 30, 153, 307)
  (three, four, five) =
    (F64.from_decimal(3, exponent), F64.from_decimal(4, exponent), F64.from_decimal(5, exponent))
  length = Place(0.0, 0.0).length_to(Place(five, 0.0)).log10()
  expect (length - five.log10()).abs() < 1e-12
  expect Place(three, 0.0).length_to(Place(0.0, -four)).log10() == length
  expect Place(1e-300, five).length_to(Place(1e-300, 0.0)).log10() == length
}

test "a distance may be more than a float can say" {
  expect (Place(-1e308, 0.0).length_to(Place(1e308, 0.0)).log10() - 308.30103).abs() < 1e-6
}
