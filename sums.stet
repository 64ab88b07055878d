// Adds up multiples of floats with a single rounding. Drift is a small difference between large
// numbers, so F64 arithmetic could make an error as large as the one that it's measuring.

part proofs/splitting, proofs/terms

import big { Integer }
import ./f64_layout { f64_fraction_bits, f64_min_exponent }
import ./proofs/floats
import ./rounding { is_multiple, is_power, rounded, two_to }
import ./standard {
  conversions_are_standard, exact, floats_are_standard, is_rounding, least_of, one, range_of,
  size_of,
}

// Three numbers of this many bits add up to one that fits an i128.
const narrow_bits = 125

const bias_ratio = F64(1 << 50)

// Whether a float is `value - start - count * increment`, rounded once. An infinite value stays as
// it is.
pub spec fn is_excess(float: F64, value: F64, start: F64, count: Int, increment: F64) -> Bool {
  if not value.is_finite() { return identical(float, value) }

  is_rounding(float, exact(value) - exact(start) - count * exact(increment), :f64)
}

// Whether a value is a whole number of the finer input's last places, as `split_excess` needs.
pub spec fn is_suitable(value: F64, start: F64, increment: F64) -> Bool {
  not value.is_finite() or is_multiple(exact(value), finest_place(start, increment))
}

// Returns `value - start - count * increment`, rounded once. An infinite value stays as it is.
pub inline fn excess(value: F64, start: F64, count: Int, increment: F64) -> F64 {
  proved require start.is_finite() and count >= 0 and increment.is_finite()
  claim if floats_are_standard()
      and conversions_are_standard()
      and is_suitable(value, start, increment) {
    is_excess(result, value, start, count, increment)
  }

  split_excess(value, start, count, increment) else integer_excess(value, start, count, increment)
}

// Works the excess out in F64s, or returns none if the terms are too far apart in size for that.
// The value has to be a whole number of the finer of the other two's last places, as a timer's is.
//
// Adding a term to a much larger bias rounds its low part off, and a subtraction recovers that part
// exactly. The bias is small enough for the three low parts to add up within 53 bits of that finest
// place, so only the last addition rounds.
inline fn split_excess(value: F64, start: F64, count: Int, increment: F64) -> F64? {
  spec applies = floats_are_standard() and is_suitable(value, start, increment)

  proved require start.is_finite() and count >= 0 and increment.is_finite()
  claim if applies and result is some(drift) { is_excess(drift, value, start, count, increment) }

  finer = if start == 0.0 or increment.abs() < start.abs() { increment.abs() } else { start.abs() }
  bias = finer * bias_ratio
  fits = value.abs() + start.abs() + F64(count) * increment.abs() < bias / 4.0
  if not (fits and bias < F64.max_value() / 2.0) { return none }

  proof if applies {
    inputs_are_whole(start, increment)
    terms_fit(value, start, count, increment)
    split_rounds_once(value, start, count, increment, bias, finest_place(start, increment))
  }

  first = bias + value
  second = first - start
  third = F64(count).mul_add(-increment, second)
  lost_from_value = value - (first - bias)
  lost_from_start = (first - second) - start
  lost_from_product = F64(count).mul_add(-increment, second - third)
  (third - bias) + (lost_from_value + lost_from_start + lost_from_product)
}

// Works the excess out in integers, which suits any terms. This is `simd` only because that keeps
// it from being inlined, which would slow the common case.
simd fn integer_excess(value: F64, start: F64, count: Int, increment: F64) -> F64 {
  proved require start.is_finite() and count >= 0 and increment.is_finite()
  claim if conversions_are_standard() { is_excess(result, value, start, count, increment) }

  if not value.is_finite() { return value }

  proof floats.exact_has_sign(start)
  proof floats.exact_has_sign(increment)
  sum([times(1, value), times(1, -start), times(count, -increment)])
}

// The number `digits * 2^exponent`, whose digits take up at most `bits` bits.
pub type Term { digits: i128, bits: Int, exponent: Int }
  claim 0 <= @bits <= 116 and @digits.abs() < 1 << @bits and f64_min_exponent <= @exponent < 1024

// Returns `count * value`, with no rounding.
pub fn times(count: Int, value: F64) -> Term {
  require count >= 0 and value.is_finite()
  claim result.worth() == count * exact(value)

  // A subnormal has the same scale as the smallest normal floats, but no leading 1.
  magnitude = Int(value.abs().bits())
  scale = max((magnitude >> f64_fraction_bits) - 1, 0)
  significand = magnitude - (scale << f64_fraction_bits)
  proof product_fits(count, significand)
  proof float_is_term(value, count, significand, scale)
  Term {
    digits: i128(count) * if value < 0.0 { -significand } else { significand },
    bits: count.bit_width() + significand.bit_width(),
    exponent: f64_min_exponent + scale,
  }
}

// Returns the F64 that's nearest to the sum, or an infinity if the sum is too large for one.
pub fn sum(terms: [Term; 3]) -> F64 {
  claim if conversions_are_standard() { is_rounding(result, worth_of(terms, 3), :f64) }

  narrow_sum(terms) else wide_sum(terms)
}

// Adds without allocating, or returns none if the terms don't line up within an i128.
fn narrow_sum(terms: [Term; 3]) -> F64? {
  claim if conversions_are_standard() and result is some(float) {
    is_rounding(float, worth_of(terms, 3), :f64)
  }

  var lowest = Int.max_value()
  for term in terms {
    if term.digits != 0 { lowest = min(lowest, term.exponent) }
  }

  var total = i128(0)
  for at, term in terms {
    invariant total * two_to(lowest + 1126) == worth_of(terms, at)

    if term.digits == 0 { continue }
    shift = term.exponent - lowest
    if term.bits + shift > narrow_bits { return none }
    proof shift_fits(term.digits, term.bits, shift)
    proof term_shifts(term, lowest)
    total += term.digits << shift
  }

  // Scaling can't round again, since the sum is a whole number of the smallest subnormals.
  proof if conversions_are_standard() { scaling(total, lowest) }
  F64(total).ldexp(lowest)
}

// The same, in big integers, for any number of terms.
pub fn wide_sum(terms: [Term]) -> F64 {
  claim if conversions_are_standard() { is_rounding(result, worth_of(terms, terms.size), :f64) }

  var total = Integer.from_int(0)
  for at, term in terms {
    invariant total.value() * two_to(52) == worth_of(terms, at)

    proof term_shifts(term, f64_min_exponent)
    total = total.add(Integer.from_i128(term.digits).shl(term.exponent - f64_min_exponent))
  }

  overflow = if total.negative { -F64.infinity() } else { F64.infinity() }
  divisor = Integer.from_int(1).shl(-f64_min_exponent)
  quotient = total.divide_to_float(divisor)
  proof if conversions_are_standard() {
    big_power_is_shift(1074)
    unfold standard.divides_long_right(total, divisor)
  }

  quotient else overflow
}
