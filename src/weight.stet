// Numbers from zero up, with an F64's precision and a far wider range.
//
// A few hundred observations, or one long silence, can take a probability below the smallest F64.
// If it became zero, its state would be ruled out for good, and a later observation that pointed to
// it would be reported as impossible. So zero is a case of its own, which rounding never produces.

const least_fraction = (1.0).ldexp(-64)
const fraction_limit = (1.0).ldexp(64)
const radix_bits = 128
const radix = (1.0).ldexp(radix_bits)

// The powers of two that keep a number from 0.5 up to 1 within a fraction's range. They're listed
// because the prover can follow a product, but not `ldexp`.
type Power = F64 where 2.0 * least_fraction <= it <= fraction_limit

const least_exponent = -63

const powers: List<Power> =
  List.filled_by(radix_bits, at => Power((1.0).ldexp(least_exponent + at)))

// Stands for fraction * radix^scale. The radix is large so that ordinary probabilities all have a
// scale of 0, and are added without being aligned. A tick or an observation moves a scale by less
// than 20, so 2^63 ticks could overflow an Int, but not an i128.
pub type Magnitude { fraction: F64, scale: i128 }
  claim least_fraction <= @fraction < fraction_limit

pub type Weight = zero | positive(Magnitude)

pub const one = Weight.of(1.0)

// Returns true if a Weight can stand for the number.
pub fn is_weight(number: F64) -> Bool {
  claim result == (number.is_finite() and not (number < 0.0))

  0.0 <= number <= F64.max_value()
}

pub fn Weight.of(number: F64) -> Weight {
  require is_weight(number)
  claim result.is_positive() == (number > 0.0)

  if number == 0.0 { return :zero }
  (fraction, exponent) = number.frexp()
  scale = (exponent - least_exponent).floor_div(radix_bits)
  power = powers[(exponent - least_exponent).floor_mod(radix_bits)]
  prove 0.5 <= fraction < 1.0
  prove 2.0 * least_fraction <= power <= fraction_limit
  :positive(Magnitude { fraction: fraction * power, scale })
}

pub fn Weight.is_positive(self) -> Bool { self is :positive(_) }

// The fractions' range is one radix wide, so a lower scale always means a smaller number.
pub fn Weight.is_below(self, other: Weight) -> Bool {
  :positive(b) = other else return false
  :positive(a) = self else return true
  if a.scale == b.scale { a.fraction < b.fraction } else { a.scale < b.scale }
}

// A positive weight that's too small for an F64 is rounded up, so that 0 always means impossible.
pub fn Weight.to_float(self) -> F64 {
  claim (result != 0.0) == @is_positive()

  :positive(size) = self else return 0.0

  // Any scale beyond these is as far outside an F64's range as they are.
  scale = Int(min(max(size.scale, -10), 10))
  max(size.fraction.ldexp(scale * radix_bits), F64.smallest_normal())
}

pub inline fn Weight.plus(self, other: Weight) -> Weight {
  claim result.is_positive() == (@is_positive() or other.is_positive())

  :positive(a) = self else return other
  :positive(b) = other else return self
  :positive(if a.scale >= b.scale { add_smaller(a, b) } else { add_smaller(b, a) })
}

pub inline fn Weight.times(self, other: Weight) -> Weight {
  claim result.is_positive() == (@is_positive() and other.is_positive())

  :positive(a) = self else return :zero
  :positive(b) = other else return :zero
  :positive(rescaled(a.fraction * b.fraction, a.scale.checked_add(b.scale) else scale_overflowed()))
}

pub fn Weight.divided_by(self, other: Weight) -> Weight {
  require other.is_positive()
  claim result.is_positive() == @is_positive()

  :positive(a) = self else return :zero
  :positive(b) = other else never
  :positive(rescaled(a.fraction / b.fraction, a.scale.checked_sub(b.scale) else scale_overflowed()))
}

inline fn add_smaller(large: Magnitude, small: Magnitude) -> Magnitude {
  require small.scale <= large.scale

  if small.scale == large.scale {
    return rescaled(large.fraction + small.fraction, large.scale)
  }

  // Two scales down, a number is too small to change the sum's last bit.
  if small.scale + 1 < large.scale { return large }
  rescaled(large.fraction + small.fraction / radix, large.scale)
}

inline fn rescaled(fraction: F64, scale: i128) -> Magnitude {
  proved require least_fraction / radix <= fraction < fraction_limit * radix

  if fraction < least_fraction {
    Magnitude { fraction: fraction * radix, scale: scale.checked_sub(1) else scale_overflowed() }
  } else if fraction >= fraction_limit {
    Magnitude { fraction: fraction / radix, scale: scale.checked_add(1) else scale_overflowed() }
  } else {
    Magnitude { fraction, scale }
  }
}

// No proof can rule this out, since there's no limit on the observations at one tick. It would take
// more than 2^120 of them.
pub fn scale_overflowed() -> never { panic("a weight's scale doesn't fit in an i128") }
