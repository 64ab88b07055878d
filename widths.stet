// The float formats that a timer can have. An F64 holds any value of any of them exactly, so the
// package passes them all as F64s.

import half { F16 }

// IEEE 754's binary16, binary32 and binary64, which games call half, float and double.
pub type Width = f16 | f32 | f64

// Returns the nearest float of this width, with ties going to the even one. A number that's too
// large gives an infinity.
pub fn Width.round(self, number: F64) -> F64 {
  match self {
    :f16 => F64(F16.from_f64(number).to_f32())
    :f32 => F64(F32(number))
    :f64 => number
  }
}

// Adds two floats of the given width, as one frame does.
//
// A narrow sum is rounded twice here, first to an F64. That's the same as rounding it once, since
// an F64 has at least 2p + 2 significant bits where the narrow width has p (Figueroa, "When is
// double rounding innocuous?", 1995).
pub fn add(width: Width, value: F64, increment: F64) -> F64 { width.round(value + increment) }
