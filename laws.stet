// The rules that span several calls, stated for any input that `Timer.new` accepts. They're proved
// on the assumption in standard.stet, and laws.tests tries them without it. The package's users
// can't import this file.

import ./floattimer { Crossing, Frames, Freeze, Threshold, Timer, Width }
import ./games
import ./proofs/crossings
import ./standard { floats_are_standard }
import ./widths

// What a timer answers about a frame, and about the one before it if there is one.
pub data Answers { before: F64, value: F64, freeze: Freeze }

pub fn follows_the_loop(start: F64, increment: F64, width: Width, frame: Frames) -> Answers {
  spec applies = succeeds and floats_are_standard()

  // A timer begins at its start, and each frame is one addition.
  claim if applies and frame == 0 { identical(result.value, width.round(start)) }
  claim if applies and frame > 0 {
    identical(result.value, widths.add(width, result.before, width.round(increment)))
  }

  // It changes on every frame up to the reported freeze, and on none after it.
  claim if applies and frame > 0 {
    identical(result.value, result.before) == (frame > result.freeze.frame)
  }

  claim if applies and frame >= result.freeze.frame { identical(result.value, result.freeze.value) }

  timer = Timer.new(start, increment, width)
  previous = max(frame - 1, 0)
  proof if floats_are_standard() {
    games.changes_until_frozen(timer.game(), timer.freeze.frame, timer.freeze.value, previous + 1)
  }

  Answers {
    before: timer.value_after(previous),
    value: timer.value_after(frame),
    freeze: timer.freeze,
  }
}

// A threshold's crossing, beside the values on some frame and the one before it.
pub data Sighting { crossing: Crossing, before: F64, value: F64 }

pub fn crosses_on_time(
  start: F64,
  increment: F64,
  width: Width,
  threshold: Threshold,
  frame: Frames,
) -> Sighting {
  spec applies = succeeds and floats_are_standard()
  spec limit = threshold.limit()

  // The crossing's frame meets the threshold.
  claim if applies and result.crossing == :at(frame) { threshold.is_met_by(result.value) }

  // No frame meets a threshold before its crossing, or meets one that's called unreachable.
  claim if applies and threshold.is_met_by(result.value) {
    result.crossing is :at(first) and first <= frame
  }

  // A timer that moves away never takes a step toward the limit.
  claim if applies and result.crossing is :moves_away {
    result.value <= result.before <= limit or result.value >= result.before >= limit
  }

  // One that freezes short never takes a step away from it.
  claim if applies and result.crossing is :freezes_short {
    result.before <= result.value <= limit or result.before >= result.value >= limit
  }

  timer = Timer.new(start, increment, width)
  previous = max(frame - 1, 0)
  proof if floats_are_standard() {
    last = max(frame, timer.freeze.frame)
    games.stays_frozen(timer.game(), timer.freeze.frame, last)
    crossings.frames_are_in_order(timer.game(), 0, previous)
    crossings.frames_are_in_order(timer.game(), previous, frame)
    crossings.frames_are_in_order(timer.game(), frame, last)
  }

  Sighting {
    crossing: timer.crossing(threshold),
    before: timer.value_after(previous),
    value: timer.value_after(frame),
  }
}
