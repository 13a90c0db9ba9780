// Distances that go by the decimals that were written. Subtracting floats would make two equal
// lengths differ in their last places, according to where they are and which way they point.
import big { Integer }

// A number is its digits times ten to the exponent.
type Digits { digits: Int, exponent: Int }

fn Digits.of(number: F64) -> Digits {
  (digits, exponent) = number.decimal_digits() else panic("lengths are finite")
  Digits { digits, exponent }
}

// A place with its numbers as they print.
pub type Point { x: Digits, y: Digits }

pub fn Point.new(x: F64, y: F64) -> Point { Point { x: Digits.of(x), y: Digits.of(y) } }

// They're at most `times` the limit apart.
pub fn Point.is_within(self, other: Point, limit: F64, times: Int) -> Bool {
  most = Digits.of(limit)
  unit = min(@finest_unit(other), most.exponent)
  if @small_square(other, unit) is some(square) and most.small_square(times, unit) is some(bound) {
    return square <= bound
  }

  @big_square(other, unit).compare(most.big_count(unit).mul_int(times).pow(2)) <= 0
}

// The logarithm of the distance, which unlike the distance can't overflow. Nothing is rounded until
// the square is known, so equal distances give just the same float.
pub fn Point.log_distance(self, other: Point) -> F64 {
  Digits { digits, exponent } = (@quick_leading_digits(other) else @slow_leading_digits(other))
  square = F64.from_decimal(digits, exponent)
  if square.is_finite() { return square.sqrt().log10() }
  F64.from_decimal(digits, exponent - 400).sqrt().log10() + 200.0
}

// As many as always fit in an Int, which is more than a float keeps.
const kept_digits = 18

// The leading digits of the squared distance.
fn Point.slow_leading_digits(self, other: Point) -> Digits {
  unit = @finest_unit(other)
  square = @big_square(other, unit).decimal()
  kept = square.first_bytes(kept_digits)
  digits = kept.to_int() else panic("the kept digits fit")
  Digits { digits, exponent: 2 * unit + square.size - kept.size }
}

// The same, unless the numbers are too far apart in size for an i128.
fn Point.quick_leading_digits(self, other: Point) -> Digits? {
  unit = @finest_unit(other)
  square = try @small_square(other, unit)
  dropped = powers_of_ten[kept_digits..].partition_point(power => power <= square)
  Digits { digits: Int(square / powers_of_ten[dropped]), exponent: 2 * unit + dropped }
}

// All four numbers are whole multiples of ten to this power.
fn Point.finest_unit(self, other: Point) -> Int {
  min(min(@x.exponent, @y.exponent), min(other.x.exponent, other.y.exponent))
}

// The exact squared distance, where a length of 1 is ten to the power `unit`.
fn Point.big_square(self, other: Point, unit: Int) -> Integer {
  across = other.x.big_count(unit).sub(@x.big_count(unit))
  up = other.y.big_count(unit).sub(@y.big_count(unit))
  across.pow(2).add(up.pow(2))
}

// The same, if it's small enough for an i128, which is far quicker.
fn Point.small_square(self, other: Point, unit: Int) -> i128? {
  across = try Int.of((try other.x.small_count(unit)) - (try @x.small_count(unit)))
  up = try Int.of((try other.y.small_count(unit)) - (try @y.small_count(unit)))
  (i128(across) * across).checked_add(i128(up) * up)
}

// The square of `times` this length, likewise.
fn Digits.small_square(self, times: Int, unit: Int) -> i128? {
  length = try (try @small_count(unit)).checked_mul(times)
  length.checked_mul(length)
}

// How many of ten to the power `unit` make this number.
fn Digits.big_count(self, unit: Int) -> Integer {
  Integer.from_int(10).pow(@exponent - unit).mul_int(@digits)
}

// The same, if it's surely small enough to subtract. A float prints with at most 17 digits.
fn Digits.small_count(self, unit: Int) -> i128? {
  if @exponent - unit > 20 { none } else { @digits * powers_of_ten[@exponent - unit] }
}

// All that fit in an i128.
const powers_of_ten: List<i128> = List.filled_by(39, n => power_of_ten(n))

fn power_of_ten(n: Int) -> i128 {
  if n == 0 { 1 } else { 10 * power_of_ten(n - 1) }
}
