// What the proofs assume of floats: that each operation gives IEEE 754's answer.
//
// The prover knows a float's bits and its order, but not how a sum is rounded. So a claim that
// depends on that starts with `if floats_are_standard()`. standard.tests tries each part of it.

import big { Integer }
import ./rounding { is_multiple, is_power, rounded, two_to }
import ./widths { Width }

pub spec fn floats_are_standard() -> Bool {
  opaque

  (every width: Width, a: F64 { stores_right(width, a) })
    and (every width: Width, a: F64, b: F64 { adds_right(width, a, b) })
    and (every a: F64, b: F64, c: F64 { calculates_right(a, b, c) })
    and (every a: F64, b: F64 { divides_right(a, b) })
    and (every count: Int { converts_right(count) })
    and (every a: F64, b: F64, low: Size, high: Size { estimates_right(a, b, low, high) })
}

// A drift that doesn't fit in F64s also relies on two of the library's conversions to round once.
pub spec fn conversions_are_standard() -> Bool {
  opaque

  (every digits: i128, exponent: Int { scales_right(digits, exponent) })
    and (every a: Integer, b: Integer { divides_long_right(a, b) })
}

// A panic that each caller proves is out of reach if floats are standard.
pub fn violated(expected: Str) -> never {
  proved require not floats_are_standard()

  panic("floats aren't behaving as IEEE 754 says, which would mean that {expected}")
}

// The number that a float stands for, times 2^1126. That makes even the smallest one a whole
// number of 53 bits. An infinity is given one that's beyond any product of two floats.
pub spec fn exact(float: F64) -> Int {
  opaque

  field = Int(float.bits() >> 52) % 2048
  fraction = Int(float.bits()) % (1 << 52)
  magnitude = if field == 2047 {
    two_to(4000)
  } else if field == 0 {
    fraction * two_to(52)
  } else {
    ((1 << 52) + fraction) * two_to(field + 51)
  }

  if float.bits() >= 1 << 63 { -magnitude } else { magnitude }
}

pub spec fn one() -> Int { two_to(1126) }

// How many floats there are from one power of two up to the next.
pub spec fn size_of(width: Width) -> Int { 1 << widths.fraction_bits(width) }

// The first power of two that overflows.
pub spec fn range_of(width: Width) -> Int { two_to(1127 + widths.max_exponent(width)) }

// The smallest subnormal.
pub spec fn least_of(width: Width) -> Int {
  two_to(1127 - widths.max_exponent(width) - widths.fraction_bits(width))
}

// Whether an F64 is one of a width's finite floats.
pub spec fn is_float(float: F64, width: Width) -> Bool {
  float.is_finite()
    and exact(float).abs() < range_of(width)
    and rounded(exact(float), size_of(width)) == exact(float)
    and is_multiple(exact(float), least_of(width))
}

// Whether a float is the rounding of a number, which has to be a whole number of subnormals.
pub spec fn is_rounding(float: F64, number: Int, width: Width) -> Bool {
  nearest = rounded(number, size_of(width))
  if nearest.abs() < range_of(width) { return float.is_finite() and exact(float) == nearest }

  float == if nearest < 0 { -F64.infinity() } else { F64.infinity() }
}

// This doesn't say which float is stored for a number with bits finer than the smallest subnormal.
// No proof needs that, and widths.tests tries it.
pub spec fn stores_right(width: Width, number: F64) -> Bool {
  opaque

  stored = width.round(number)
  if stored.is_finite() and not is_float(stored, width) { return false }
  if number.is_nan() or not is_multiple(exact(number), least_of(width)) { return true }

  is_rounding(stored, exact(number), width)
}

pub spec fn adds_right(width: Width, a: F64, b: F64) -> Bool {
  opaque

  sum = widths.add(width, a, b)
  if not is_float(b, width) { return true }
  if a.abs() == F64.infinity() { return sum == a }
  if not is_float(a, width) { return true }

  // A zero is negative only if both numbers are.
  total = exact(a) + exact(b)
  is_rounding(sum, total, width) and (total != 0 or sum.bits() == a.bits() & b.bits() & (1 << 63))
}

pub spec fn calculates_right(a: F64, b: F64, c: F64) -> Bool {
  opaque

  if not (a.is_finite() and b.is_finite() and c.is_finite()) { return true }
  if not is_rounding(a + b, exact(a) + exact(b), :f64) { return false }
  if not is_rounding(a - b, exact(a) - exact(b), :f64) { return false }

  product = exact(a) * exact(b) / one()
  if product * one() != exact(a) * exact(b) or not is_multiple(product, least_of(:f64)) {
    return true
  }

  is_rounding(a * b, product, :f64) and is_rounding(a.mul_add(b, c), product + exact(c), :f64)
}

// Dividing by a power of two is exact, unless the quotient is small or overflows.
pub spec fn divides_right(a: F64, b: F64) -> Bool {
  opaque

  quotient = a / b
  if a.is_nan() or not b.is_finite() or not is_power(exact(b).abs()) { return true }
  if exact(a).abs() < exact(b).abs() { return quotient.abs() <= 1.0 }
  if quotient.is_finite() { return exact(quotient) * exact(b) == exact(a) * one() }

  exact(a).abs() * one() >= range_of(:f64) * exact(b).abs()
    and quotient == if (a < 0.0) == (b < 0.0) { F64.infinity() } else { -F64.infinity() }
}

pub spec fn converts_right(count: Int) -> Bool {
  opaque

  count.abs() >= 1 << 63 or is_rounding(F64(count), count * one(), :f64)
}

// The whole part of a quotient that's at least 1 is right within a factor of two.
pub spec fn estimates_right(a: F64, b: F64, low: Size, high: Size) -> Bool {
  opaque

  if not (a.is_finite() and b.is_finite() and low <= high) { return true }
  if not (0 < exact(b) <= exact(a) or exact(a) <= exact(b) < 0) { return true }

  count = (a / b).to_int_clamped(low, high)
  (count == low or count * exact(b).abs() <= 2 * exact(a).abs())
    and (count == high or exact(a).abs() <= 2 * count * exact(b).abs())
}

pub spec fn scales_right(digits: i128, exponent: Int) -> Bool {
  opaque

  if exponent.abs() >= 1 << 63 { return true }
  if digits == 0 { return F64(digits).ldexp(exponent) == 0.0 }
  if not -1074 <= exponent < 1024 { return true }

  is_rounding(F64(digits).ldexp(exponent), digits * two_to(exponent + 1126), :f64)
}

// This is only about dividing by 2^1074, which turns a count of subnormals into a float.
pub spec fn divides_long_right(a: Integer, b: Integer) -> Bool {
  opaque

  if b.value() == two_to(1074) and a.divide_to_float(b) returns quotient {
    overflow = if a.negative { -F64.infinity() } else { F64.infinity() }
    is_rounding(quotient else overflow, a.value() * two_to(52), :f64)
  }
}
