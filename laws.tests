// The laws on real floats, with nothing assumed. Half of the frames are drawn from before the
// freeze.

fn frame_of(timer: Timer, drawn: Frames, is_early: Bool) -> Frames {
  if is_early { drawn % (timer.freeze.frame + 2) } else { drawn }
}

test "any frame is one addition after the one before, and changes the timer until the freeze" (
  start: F64,
  increment: F64,
  width: Width,
  drawn: Frames,
  is_early: Bool,
) {
  timer = Timer.new(start, increment, width) catch _ { return }
  frame = max(frame_of(timer, drawn, is_early), 1)
  previous = timer.value_after(frame - 1)
  value = timer.value_after(frame)
  expect timer.value_after(0).bits() == width.round(start).bits()
  expect value.bits() == widths.add(width, previous, width.round(increment)).bits()
  expect (value.bits() == previous.bits()) == (frame > timer.freeze.frame)
}

test "any threshold is met on its crossing, and on no frame before it" (
  start: F64,
  increment: F64,
  width: Width,
  threshold: Threshold,
  drawn: Frames,
  is_early: Bool,
) {
  timer = Timer.new(start, increment, width) catch _ { return }
  if threshold.limit().is_nan() { return }

  frame = frame_of(timer, drawn, is_early)
  crossing = timer.crossing(threshold)
  if crossing is :at(first) { expect threshold.is_met_by(timer.value_after(first)) }
  if threshold.is_met_by(timer.value_after(frame)) {
    expect crossing is :at(first) and first <= frame
  }
}

test "any tolerance is exceeded on its crossing, and on no frame before it" (
  start: F64,
  increment: F64,
  width: Width,
  tolerance: F64,
  drawn: Frames,
  is_early: Bool,
) {
  timer = Timer.new(start, increment, width) catch _ { return }
  if tolerance < 0.0 or not tolerance.is_finite() {
    expect timer.drift_crossing(tolerance) fails _
    return
  }

  frame = frame_of(timer, drawn, is_early)
  crossing = timer.drift_crossing(tolerance)
  if crossing is :at(first) { expect timer.drift_after(first).abs() > tolerance }
  if timer.drift_after(frame).abs() > tolerance { expect crossing is :at(first) and first <= frame }
}
