// The rules that span several calls, stated for any input that `Timer.new` accepts. They rest on
// how floats round, and are tested and not yet proved. The package's users can't import this file.

import ./floattimer { Frames, Threshold, Timer, Width }
import ./widths

pub fn follows_the_loop(start: F64, increment: F64, width: Width, frame: Frames) -> Timer {
  tested claim if succeeds { identical(result.value_after(0), width.round(start)) }

  tested claim if succeeds and frame > 0 {
    identical(
      result.value_after(frame),
      widths.add(width, result.value_after(frame - 1), width.round(increment)),
    )
  }

  Timer.new(start, increment, width)
}

pub fn crosses_on_time(
  start: F64,
  increment: F64,
  width: Width,
  threshold: Threshold,
  frame: Frames,
) -> Timer {
  require not threshold.limit().is_nan()

  tested claim if succeeds and result.crossing(threshold) is :at(crossing) {
    threshold.is_met_by(result.value_after(crossing))
  }

  // No frame meets a threshold before its crossing, or meets one that's called unreachable.
  tested claim if succeeds and threshold.is_met_by(result.value_after(frame)) {
    result.crossing(threshold) is :at(crossing) and crossing <= frame
  }

  Timer.new(start, increment, width)
}
