test "a tie goes to the even neighbor, or overflows at the top of the range" {
  expect add(:f16, 2048.0, 1.0) == 2048.0
  expect add(:f16, 2050.0, 1.0) == 2052.0
  expect add(:f16, 65504.0, 15.0) == 65504.0
  expect add(:f16, 65504.0, 16.0) == F64.infinity()
  expect add(:f32, 16_777_216.0, 1.0) == 16_777_216.0
  expect add(:f32, 16_777_218.0, 1.0) == 16_777_220.0
  expect add(:f64, 9_007_199_254_740_992.0, 1.0) == 9_007_199_254_740_992.0
  expect add(:f64, 9_007_199_254_740_994.0, 1.0) == 9_007_199_254_740_996.0
}

test "a number just past a tie isn't rounded to the tie first" {
  expect Width.f16.round(2049.000000001) == 2050.0
  expect Width.f16.round(2050.999999999) == 2050.0
}

test "a number that's too small for the width keeps its sign" {
  expect each(Width.f16, Width.f32).round(-1e-60).bits() == F64(-0.0).bits()
}

test "rounding to 16 bits agrees with the standard library's, at every float and every tie" {
  for bits in 0..0x7c00 {
    low = F64(F16.from_bits(u16(bits)).to_f32())
    high = if bits == 0x7bff { 65_536.0 } else { F64(F16.from_bits(u16(bits + 1)).to_f32()) }
    tie = (low + high) / 2.0
    for number in [low, tie.nextafter(low), tie, -tie, tie.nextafter(high)] {
      expect Width.f16.round(number).bits() == F64(F16.from_f64(number).to_f32()).bits()
    }
  }
}

fn f16_float(bits: Int) -> F64 { F64(F32.from_half_bits(u16(bits))) }
fn f32_float(bits: Int) -> F64 { F64(F32.from_bits(u32(bits))) }

// Tries numbers of both signs between the float with these bits and the next, which may be the
// infinity. Most have bits that are finer than the width's smallest float, and standard.stet says
// nothing about how those are rounded.
fn expect_nearest(width: Width, bits: Int, float: fn(Int) -> F64) {
  low = float(bits)
  high = float(bits + 1)
  gap = float(bits | 1) - float(bits & ~1)
  tie = low + gap / 2.0
  cases = [
    (low, low),
    (low + gap / 3.0, low),
    (tie.nextafter(low), low),
    (tie, if bits % 2 == 0 { low } else { high }),
    (tie.nextafter(high), high),
    (tie + gap / 3.0, high),
  ]

  for (number, nearest) in cases {
    expect width.round(number).bits() == nearest.bits()
    expect width.round(-number).bits() == (-nearest).bits()
  }
}

test "a number between any two 16-bit floats goes to the nearer, or to the even one" {
  for bits in 0..0x7c00 { expect_nearest(:f16, bits, f16_float) }
}

test "a number between two 32-bit floats of any size goes to the nearer, or to the even one" (
  drawn: u32,
) {
  size = 1 << 23
  for exponent in 0..255 {
    for fraction in [0, Int(drawn) % size, size - 1] {
      expect_nearest(:f32, exponent * size + fraction, f32_float)
    }
  }
}
