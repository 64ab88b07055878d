fn span(first: F64, increment: F64, width: Width) -> (Int, F64) {
  stretch = Stretch.new(first, increment, width)
  (stretch.steps, stretch.last())
}

test "a stretch stops short of the power of two that it's heading for" {
  expect span(1024.0, 1.0, :f16) == (1023, 2047.0)
  expect span(2047.0, -1.0, :f16) == (1022, 1025.0)
  expect span(-1024.0, -1.0, :f16) == (1023, -2047.0)
  expect span(-2047.0, 1.0, :f16) == (1022, -1025.0)
  expect span(1.0, F64.epsilon(), :f64) == ((1 << 52) - 1, 2.0 - F64.epsilon())
}

test "a step that would land on the lower power of two can round past it" {
  expect span(1030.0, -1.375, :f16) == (5, 1025.0)
  expect widths.add(:f16, 1025.0, -1.375) == 1023.5
}

test "a tie is steady only from an even float" {
  expect span(1025.0, 1.5, :f16) == (0, 1025.0)
  expect span(1026.0, 1.5, :f16) == (510, 2046.0)
  expect span(1025.0, 2.5, :f16) == (0, 1025.0)
  expect span(1028.0, 2.5, :f16) == (509, 2046.0)
}

test "a value that's frozen, or about to leave its binade, has no steps" {
  expect span(2048.0, 1.0, :f16) == (0, 2048.0)
  expect span(F64.infinity(), 1.0, :f16) == (0, F64.infinity())
  expect span(1.0, 1.0, :f16) == (0, 1.0)
  expect span(-1.0, 2.25, :f16) == (0, -1.0)
}
