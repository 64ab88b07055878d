// Why the terms of the slower sums are exact, and fit.

part of sums

// A term's exact value.
pub spec fn Term.worth(self) -> Int {
  if @digits == 0 { 0 } else { @digits * two_to(@exponent + 1126) }
}

// The exact sum of the first `count` terms.
pub spec fn worth_of(terms: [Term], count: Int) -> Int {
  if 1 <= count <= terms.size { worth_of(terms, count - 1) + terms[count - 1].worth() } else { 0 }
}

proof fn float_is_term(value: F64, count: Int, significand: Int, scale: Int) {
  spec bits = Int(value.abs().bits())

  require value.is_finite(), scale == max((bits >> 52) - 1, 0), significand == bits - (scale << 52)

  claim count * exact(value)
    == count * (if value < 0.0 { -significand } else { significand }) * two_to(scale + 52)
}

// A term is worth the same when its digits are shifted down to a lower exponent.
proof fn term_shifts(term: Term, lowest: Int) {
  spec shift = term.exponent - lowest

  require f64_min_exponent <= lowest <= term.exponent

  claim term.worth() == (term.digits << shift) * two_to(lowest + 1126)

  rounding.exponents_add(shift, lowest + 1126)
}

proof fn product_fits(count: Int, significand: Int) {
  require 0 <= count <= Int.max_value() and 0 <= significand < 1 << 53

  claim 0 <= count * significand < 1 << (count.bit_width() + significand.bit_width())

  shift_of_sum(count.bit_width(), significand.bit_width())
}

proof fn shift_fits(digits: Int, bits: Int, shift: Int) {
  require 0 <= bits, 0 <= shift, bits + shift <= narrow_bits, digits.abs() < 1 << bits

  claim (digits << shift).abs() <= 1 << narrow_bits

  mul_monotonic(digits.abs(), 1 << bits, 1 << shift)
  shift_of_sum(bits + shift, narrow_bits - bits - shift)
  mul_monotonic(1, 1 << (narrow_bits - bits - shift), 1 << (bits + shift))
}

proof fn scaling(digits: i128, exponent: Int) {
  require conversions_are_standard(), f64_min_exponent <= exponent <= Int.max_value()
  require digits == 0 or exponent < 1024
  claim is_rounding(F64(digits).ldexp(exponent), digits * two_to(exponent + 1126), :f64)

  prove standard.scales_right(digits, exponent)

  if digits == 0 { floats.few_bits_are_exact(0, 52) }
}

proof fn big_power_is_shift(exponent: Int) {
  require exponent >= 0
  decreases exponent
  claim big.power(2, exponent) == 1 << exponent == two_to(exponent)

  if exponent > 0 { big_power_is_shift(exponent - 1) }
}
