// How an F64's bits are laid out: a sign, then a biased exponent, then a fraction.
//
// This is for the code that takes floats apart. What checks that code spells the layout out for
// itself, so that a slip here can't change both. That includes the tables in widths.stet, which
// standard.stet reads.

pub const f64_fraction_bits = 52
pub const f64_fraction_mask = (1 << f64_fraction_bits) - 1
pub const f64_exponent_bias = 1023

// The smallest subnormal is two to this power.
pub const f64_min_exponent = 1 - f64_exponent_bias - f64_fraction_bits
