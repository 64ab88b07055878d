test "a tie goes to the even neighbor, or overflows at the top of the range" {
  expect add(:f16, 2048.0, 1.0) == 2048.0
  expect add(:f16, 2050.0, 1.0) == 2052.0
  expect add(:f16, 65504.0, 15.0) == 65504.0
  expect add(:f16, 65504.0, 16.0) == F64.infinity()
  expect add(:f32, 16_777_216.0, 1.0) == 16_777_216.0
  expect add(:f32, 16_777_218.0, 1.0) == 16_777_220.0
  expect add(:f64, 9_007_199_254_740_992.0, 1.0) == 9_007_199_254_740_992.0
  expect add(:f64, 9_007_199_254_740_994.0, 1.0) == 9_007_199_254_740_996.0
}

test "a number just past a tie isn't rounded to the tie first" {
  expect Width.f16.round(2049.000000001) == 2050.0
  expect Width.f16.round(2050.999999999) == 2050.0
}

test "a number that's too small for the width keeps its sign" {
  expect each(Width.f16, Width.f32).round(-1e-60).bits() == F64(-0.0).bits()
}
