test "every power of two and its neighbors come back unchanged" {
  for exponent in -1021..=1023 {
    power = (1.0).ldexp(exponent)
    for number in [power.nextafter(0.0), power, power * 1.5] {
      expect Weight.of(number).to_float() == number
    }
  }

  expect Weight.of(0.0) == :zero and Weight.of(-0.0) == :zero
  expect Weight.zero.to_float() == 0.0
}

// Products and quotients of these stay within an F64's range.
type Exponent = Int where -480 <= it <= 480

test "arithmetic rounds exactly as an F64's does" (
  a: u16,
  b: u16,
  a_exponent: Exponent,
  b_exponent: Exponent,
) {
  x = (F64(a) / 7.0).ldexp(a_exponent)
  y = (F64(b) / 3.0).ldexp(b_exponent)
  expect Weight.of(x).plus(Weight.of(y)).to_float() == x + y
  expect Weight.of(x).times(Weight.of(y)).to_float() == x * y
  if y > 0.0 {
    expect Weight.of(x).divided_by(Weight.of(y)).to_float() == x / y
  }
}

test "numbers on either side of a change of scale add up" {
  x = 1.3.ldexp(each(-66..=-62))
  y = 1.7.ldexp(each(-200, -193, -192, -100, -65, -64, -63, 63, 64))
  expect Weight.of(x).plus(Weight.of(y)).to_float() == x + y
}

test "weights are in the order of their numbers" {
  var numbers: List<F64> = [0.0, F64.max_value()]
  for exponent in [-1074, -1022, -193, -192, -65, -64, -63, 0, 63, 64, 65, 192, 1023] {
    power = (1.0).ldexp(exponent)
    numbers.extend([power.nextafter(0.0), power, power * 1.5])
  }

  for x in numbers {
    for y in numbers { expect Weight.of(x).is_below(Weight.of(y)) == (x < y) }
  }
}

test "a product far below the smallest F64 is still positive, and can be undone" {
  least = Weight.of((0.0).nextafter(1.0))
  var product = Weight.of(0.3)
  for _ in 0..1000 { product = product.times(least) }
  expect product.to_float() == F64.smallest_normal()

  for _ in 0..1000 { product = product.divided_by(least) }
  expect product.to_float() == 0.3
}

test is_weight {
  0.0             => true
  F64.max_value() => true
  -1e-300         => false
  F64.infinity()  => false
  F64.nan()       => false
}
