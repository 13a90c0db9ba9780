// Lengths that go by the decimals that were written. Subtracting floats would make two equal
// lengths differ in their last places, according to where they are and which way they point.
//
// The arithmetic is exact, and there are two paths to the same answer. The quick one uses an i128,
// and returns none if the numbers don't fit. The slow one uses big integers, and always works.
import big { Integer }

// A number is its digits times ten to the exponent.
pub type Digits { digits: Int, exponent: Int }

// The number as it prints.
pub fn Digits.of(number: F64) -> Digits {
  (digits, exponent) = number.decimal_digits() else panic("lengths are finite")
  Digits { digits, exponent }
}

// The length of a straight line. It's kept as the numbers at its ends, so that nothing is rounded.
pub data Length { from_x: Digits, from_y: Digits, to_x: Digits, to_y: Digits }

// It's no longer than `times` the limit.
pub fn Length.is_at_most(self, limit: Digits, times: Int) -> Bool {
  unit = min(@finest_unit(), limit.exponent)
  if @quick_square(unit) is some(square)
      and limit.quick_count(unit)?.checked_mul(times) is some(most)
      and most.checked_mul(most) is some(bound) {
    return square <= bound
  }

  @slow_square(unit).compare(limit.slow_count(unit).mul_int(times).pow(2)) <= 0
}

// The logarithm, which unlike the length can't overflow. Nothing is rounded until the square is
// known, so equal lengths give just the same float.
pub fn Length.log10(self) -> F64 {
  Digits { digits, exponent } = (@quick_leading_digits() else @slow_leading_digits())
  square = F64.from_decimal(digits, exponent)
  if square.is_finite() { return square.sqrt().log10() }

  shrunk_square = F64.from_decimal(digits, exponent - 2 * shrink_decades)
  shrunk_square.sqrt().log10() + F64(shrink_decades)
}

// A square that's too large for a float is between 1e308 and 1e618. Shrinking the length by this
// many powers of ten, and so its square by twice as many, brings all of those well within range.
const shrink_decades = 200

// As many as always fit in an Int, which is more than a float keeps.
const kept_digits = 18

// The leading digits of the square.
fn Length.slow_leading_digits(self) -> Digits {
  unit = @finest_unit()
  square = @slow_square(unit).decimal()
  kept = square.first_bytes(kept_digits)
  digits = kept.to_int() else panic("the kept digits fit")
  Digits { digits, exponent: 2 * unit + square.size - kept.size }
}

fn Length.quick_leading_digits(self) -> Digits? {
  unit = @finest_unit()
  square = try @quick_square(unit)
  dropped = powers_of_ten[kept_digits..].partition_point(power => power <= square)
  Digits { digits: Int(square / powers_of_ten[dropped]), exponent: 2 * unit + dropped }
}

// All four numbers are whole multiples of ten to this power.
fn Length.finest_unit(self) -> Int {
  min(min(@from_x.exponent, @from_y.exponent), min(@to_x.exponent, @to_y.exponent))
}

// The square, where a length of 1 is ten to the power `unit`.
fn Length.slow_square(self, unit: Int) -> Integer {
  across = @to_x.slow_count(unit).sub(@from_x.slow_count(unit))
  up = @to_y.slow_count(unit).sub(@from_y.slow_count(unit))
  across.pow(2).add(up.pow(2))
}

fn Length.quick_square(self, unit: Int) -> i128? {
  across = try Int.of((try @to_x.quick_count(unit)) - (try @from_x.quick_count(unit)))
  up = try Int.of((try @to_y.quick_count(unit)) - (try @from_y.quick_count(unit)))
  (i128(across) * across).checked_add(i128(up) * up)
}

// How many of ten to the power `unit` make this number.
fn Digits.slow_count(self, unit: Int) -> Integer {
  Integer.from_int(10).pow(@exponent - unit).mul_int(@digits)
}

// A float prints with at most 17 digits, so 20 more still leave room to subtract two counts.
fn Digits.quick_count(self, unit: Int) -> i128? {
  if @exponent - unit > 20 { none } else { @digits * powers_of_ten[@exponent - unit] }
}

// All that fit in an i128.
const powers_of_ten: List<i128> = List.filled_by(39, n => power_of_ten(n))

fn power_of_ten(n: Int) -> i128 {
  if n == 0 { 1 } else { 10 * power_of_ten(n - 1) }
}
