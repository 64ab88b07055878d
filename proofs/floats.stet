// How a float's exact value follows from its bits, and each assumption of standard.stet in turn.

import ../rounding { is_multiple, is_power, rounded, two_to }
import ../standard { exact, floats_are_standard, is_float, least_of, one, range_of, size_of }
import ../widths { Width }

pub proof fn storing(width: Width, number: F64) {
  require floats_are_standard()
  claim standard.stores_right(width, number)
}

pub proof fn adding(width: Width, a: F64, b: F64) {
  require floats_are_standard()
  claim standard.adds_right(width, a, b)
}

pub proof fn calculating(a: F64, b: F64, c: F64) {
  require floats_are_standard()
  claim standard.calculates_right(a, b, c)
}

pub proof fn dividing(a: F64, b: F64) {
  require floats_are_standard()
  claim standard.divides_right(a, b)

  unfold floats_are_standard()
}

pub proof fn estimating(a: F64, b: F64, low: Size, high: Size) {
  require floats_are_standard()
  claim standard.estimates_right(a, b, low, high)
}

// The exact value of a float's bits, without its sign.
pub spec fn magnitude(bits: Int) -> Int {
  opaque

  field = bits / (1 << 52)
  fraction = bits % (1 << 52)
  if field >= 2047 { return two_to(4000) }
  if field == 0 { fraction * two_to(52) } else { ((1 << 52) + fraction) * two_to(field + 51) }
}

pub spec fn unsigned(float: F64) -> Int { Int(float.bits()) % (1 << 63) }

// The magnitudes with one exponent field lie between two powers of two.
pub proof fn magnitude_fits(bits: Int) {
  require 0 <= bits < 2047 << 52

  spec field = bits / (1 << 52)

  claim magnitude(bits) < two_to(field + 104) and (magnitude(bits) == 0) == (bits == 0)
  claim magnitude(bits) >= if field == 0 { 0 } else { two_to(field + 103) }

  rounding.two_to_is_power(52)
}

pub proof fn magnitudes_rise(low: Int, high: Int) {
  require 0 <= low < high <= 2047 << 52
  claim magnitude(low) < magnitude(high)

  field = low / (1 << 52)
  magnitude_fits(low)
  if high == 2047 << 52 {
    rounding.two_to_grows(field + 104, 4000)
  } else if field < high / (1 << 52) {
    magnitude_fits(high)
  }
}

pub proof fn exact_by_bits(float: F64) {
  require not float.is_nan()

  spec bits = unsigned(float)

  claim exact(float) == if float.bits() >= 1 << 63 { -magnitude(bits) } else { magnitude(bits) }
  claim bits <= 2047 << 52 and float.is_finite() == (bits < 2047 << 52)
  claim magnitude(bits) >= 0 and (magnitude(bits) == 0) == (bits == 0)
  claim if float.is_finite() {
    magnitude(bits) < two_to(2150)
  } else {
    magnitude(bits) == two_to(4000)
  }

  if bits < 2047 << 52 {
    magnitude_fits(bits)
    rounding.two_to_grows(bits / (1 << 52) + 104, 2150)
  }
}

pub proof fn exact_has_sign(float: F64) {
  require not float.is_nan()
  claim (exact(float) < 0) == (float < 0.0) and (exact(float) == 0) == (float == 0.0)
  claim exact(-float) == -exact(float) and exact(float.abs()) == exact(float).abs()
  claim float.is_finite() == (exact(float).abs() < two_to(2150))
  claim float.is_finite() or exact(float).abs() == two_to(4000)

  exact_by_bits(float)
}

pub proof fn exact_keeps_order(a: F64, b: F64) {
  require not a.is_nan(), not b.is_nan()
  claim (a < b) == (exact(a) < exact(b)) and (a == b) == (exact(a) == exact(b))
  claim if exact(a) == exact(b) and exact(a) != 0 { identical(a, b) }

  exact_by_bits(a)
  exact_by_bits(b)
  if unsigned(a) < unsigned(b) { magnitudes_rise(unsigned(a), unsigned(b)) }
  if unsigned(b) < unsigned(a) { magnitudes_rise(unsigned(b), unsigned(a)) }
}

pub proof fn width_has_limits(width: Width) {
  claim rounding.is_size(size_of(width)) and is_power(least_of(width)) and is_power(range_of(width))
  claim is_multiple(least_of(width), least_of(:f64)) and range_of(width) <= range_of(:f64)
  claim range_of(:f64) == two_to(2150) and least_of(:f64) == 1 << 52 and size_of(:f64) == 1 << 52

  least = 1127 - widths.max_exponent(width) - widths.fraction_bits(width)
  rounding.two_to_is_power(least)
  rounding.two_to_grows(1127 + widths.max_exponent(width), 2150)
  rounding.powers_divide(least_of(:f64), least_of(width))
}

// Rounding a whole number of subnormals gives a float of the width, or an overflow.
pub proof fn rounding_gives_float(float: F64, number: Int, width: Width) {
  require standard.is_rounding(float, number, width), is_multiple(number, least_of(width))
  claim not float.is_nan() and (is_float(float, width) or float.abs() == F64.infinity())

  width_has_limits(width)
  rounding.rounded_is_float(number, size_of(width))
  rounding.rounded_is_multiple(number, least_of(width), size_of(width))
}

// A count of up to 53 bits, times a power of two, needs no rounding.
pub proof fn few_bits_are_exact(count: Int, exponent: Int) {
  require count.abs() <= 1 << 53, 52 <= exponent <= 2000

  spec number = count * two_to(exponent)

  claim rounded(number, size_of(:f64)) == number and number.abs() < range_of(:f64)
  claim is_multiple(number, least_of(:f64))

  width_has_limits(:f64)
  rounding.two_to_is_power(exponent)
  rounding.stays_exact(number, two_to(exponent), 1 << 52)
  rounding.exponents_add(53, exponent)
  rounding.two_to_grows(53 + exponent, 2150)
  rounding.powers_divide(least_of(:f64), two_to(exponent))
}

pub proof fn power_is_exact(power: Int, size: Int) {
  require is_power(power), rounding.is_size(size)
  claim rounded(power, size) == power and rounded(-power, size) == -power

  rounding.stays_exact(power, power, size)
}

pub proof fn converting(count: Int) {
  require floats_are_standard(), count.abs() < 1 << 63
  claim standard.is_rounding(F64(count), count * one(), :f64)
}

pub proof fn multiplying(a: F64, b: F64, c: F64, product: Int) {
  require floats_are_standard(), a.is_finite(), b.is_finite(), c.is_finite()
  require exact(a) * exact(b) == product * one(), is_multiple(product, least_of(:f64))
  claim standard.is_rounding(a * b, product, :f64)
  claim standard.is_rounding(a.mul_add(b, c), product + exact(c), :f64)

  calculating(a, b, c)
}

// A width's float is an F64's too.
pub proof fn is_wide_float(float: F64) {
  require float.is_finite()
  claim is_float(float, :f64)

  bits = unsigned(float)
  field = bits / (1 << 52)
  count = bits % (1 << 52) + if field == 0 { 0 } else { 1 << 52 }
  signed = if float.bits() >= 1 << 63 { -count } else { count }
  place = two_to(max(field, 1) + 51)
  exact_by_bits(float)
  unfold magnitude(bits)
  prove exact(float) == signed * place
  width_has_limits(:f64)
  rounding.two_to_is_power(max(field, 1) + 51)
  rounding.stays_exact(exact(float), place, 1 << 52)
  rounding.powers_divide(least_of(:f64), place)
}

pub proof fn power_by_bits(float: F64, exponent: Int) {
  require -1022 <= exponent <= 1023, float.bits() == (1023 + exponent) << 52
  claim float.is_finite() and exact(float) == two_to(1126 + exponent)

  rounding.exponents_add(52, 1074 + exponent)
}
