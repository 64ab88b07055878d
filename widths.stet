// The float formats that a timer can have. An F64 holds any value of any of them exactly, so the
// package passes them all as F64s.

import half { F16 }

// IEEE 754's binary16, binary32 and binary64, which games call half, float and double.
pub type Width = f16 | f32 | f64

// Returns the nearest float of this width, with ties going to the even one. A number that's too
// large gives an infinity.
pub fn Width.round(self, number: F64) -> F64 {
  claim if result.is_finite() { number.is_finite() }

  match self {
    :f16 => round_to_f16(number)
    :f32 => F64(F32(number))
    :f64 => number
  }
}

// In the normal range this rounds off the F64's last 42 bits, which takes no branch on their value.
inline fn round_to_f16(number: F64) -> F64 {
  if not 1.0 / 16_384.0 <= number.abs() <= 65_504.0 { return F64(F16.from_f64(number).to_f32()) }

  dropped = u64(1 << 42) - 1
  bits = number.bits()
  F64.from_bits((bits + dropped / 2 + ((bits >> 42) & 1)) & ~dropped)
}

// Adds two floats of the given width, as one frame does.
//
// A narrow sum is rounded twice here, first to an F64. That's the same as rounding it once, since
// an F64 has at least 2p + 2 significant bits where the narrow width has p (Figueroa, "When is
// double rounding innocuous?", 1995).
pub fn add(width: Width, value: F64, increment: F64) -> F64 { width.round(value + increment) }

// How many bits a float of this width has after its leading 1.
pub type FractionBits = u8 where 10 <= it <= 52

pub table fraction_bits(width: Width) -> FractionBits {
  :f16 => 10
  :f32 => 23
  :f64 => 52
}

// The exponent of the width's highest binade.
pub table max_exponent(width: Width) -> Int {
  :f16 => 15
  :f32 => 127
  :f64 => 1023
}
