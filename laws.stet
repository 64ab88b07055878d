// The rules that span several calls, stated for any timer that can be made. They're proved on the
// assumption in standard.stet, and laws.tests and repeating.tests try them without it. The
// package's users can't import this file.

import ./floattimer { Crossing, DriftCrossing, Frames, Freeze, Threshold, Timer, Width }
import ./games
import ./proofs/crossings
import ./proofs/tolerances
import ./repeating { Firing, Ordinal, RepeatingTimer }
import ./repeating_games
import ./standard { conversions_are_standard, floats_are_standard }
import ./widths

// What a timer answers about a frame, and about the one before it if there is one.
pub data Answers { before: F64, value: F64, freeze: Freeze }

pub fn follows_the_loop(start: F64, increment: F64, width: Width, frame: Frames) -> Answers {
  spec applies = succeeds and floats_are_standard()

  // A timer begins at its start, and each frame is one addition.
  claim if applies and frame == 0 { identical(result.value, width.round(start)) }
  claim if applies and frame > 0 {
    identical(result.value, widths.add(width, result.before, width.round(increment)))
  }

  // It changes on every frame up to the reported freeze, and on none after it.
  claim if applies and frame > 0 {
    identical(result.value, result.before) == (frame > result.freeze.frame)
  }

  claim if applies and frame >= result.freeze.frame { identical(result.value, result.freeze.value) }

  timer = Timer.new(start, increment, width)
  previous = max(frame - 1, 0)
  proof if floats_are_standard() {
    games.changes_until_frozen(timer.game(), timer.freeze.frame, timer.freeze.value, previous + 1)
  }

  Answers {
    before: timer.value_after(previous),
    value: timer.value_after(frame),
    freeze: timer.freeze,
  }
}

// A threshold's crossing, beside the values on some frame and the one before it.
pub data Sighting { crossing: Crossing, before: F64, value: F64 }

pub fn crosses_on_time(
  start: F64,
  increment: F64,
  width: Width,
  threshold: Threshold,
  frame: Frames,
) -> Sighting {
  spec applies = succeeds and floats_are_standard()
  spec limit = threshold.limit()

  // The crossing's frame meets the threshold.
  claim if applies and result.crossing == :at(frame) { threshold.is_met_by(result.value) }

  // No frame meets a threshold before its crossing, or meets one that's called unreachable.
  claim if applies and threshold.is_met_by(result.value) {
    result.crossing is :at(first) and first <= frame
  }

  // A timer that moves away never takes a step toward the limit.
  claim if applies and result.crossing is :moves_away {
    result.value <= result.before <= limit or result.value >= result.before >= limit
  }

  // One that freezes short never takes a step away from it.
  claim if applies and result.crossing is :freezes_short {
    result.before <= result.value <= limit or result.before >= result.value >= limit
  }

  timer = Timer.new(start, increment, width)
  previous = max(frame - 1, 0)
  proof if floats_are_standard() {
    last = max(frame, timer.freeze.frame)
    games.stays_frozen(timer.game(), timer.freeze.frame, last)
    crossings.frames_are_in_order(timer.game(), 0, previous)
    crossings.frames_are_in_order(timer.game(), previous, frame)
    crossings.frames_are_in_order(timer.game(), frame, last)
  }

  Sighting {
    crossing: timer.crossing(threshold),
    before: timer.value_after(previous),
    value: timer.value_after(frame),
  }
}

// A tolerance's crossing, beside the drift on some frame.
pub data DriftSighting { crossing: DriftCrossing, drift: F64 }

pub fn drifts_on_time(timer: Timer, tolerance: F64, frame: Frames) -> DriftSighting {
  spec applies = succeeds and floats_are_standard() and conversions_are_standard()

  // The drift that's given for the crossing's frame is beyond the tolerance.
  claim if applies and result.crossing == :at(frame) { result.drift.abs() > tolerance }

  // It's within it on each frame before that, and on every frame if the timer is said to stay so.
  claim if applies and not (result.crossing is :at(first) and first <= frame) {
    -tolerance <= result.drift <= tolerance
  }

  crossing = timer.drift_crossing(tolerance)
  drift = timer.drift_after(frame)
  proof if floats_are_standard() and conversions_are_standard() {
    tolerances.drift_shows_excess(timer.watch(tolerance), frame, drift)
  }

  DriftSighting { crossing, drift }
}

// What a repeating timer answers about a frame.
pub data Reading { value: F64, firings: Int }

// Its readings on a frame and the one before, beside its freeze and one of its firings.
pub data Readings { before: Reading, now: Reading, freeze: Freeze?, firing: Firing }

pub fn repeats_on_time(timer: RepeatingTimer, frame: Frames, k: Ordinal) -> Readings {
  spec applies = floats_are_standard()

  require frame >= 1

  // It changes or fires on every frame up to the reported freeze, and on none after it. With no
  // freeze, that's every frame.
  claim if applies {
    identical(result.now, result.before) == (result.freeze is some(freeze) and frame > freeze.frame)
  }

  claim if applies and result.freeze is some(freeze) and frame >= freeze.frame {
    identical(result.now.value, freeze.value)
  }

  // No firing is lost or counted twice.
  claim if applies { 0 <= result.now.firings - result.before.firings <= 1 }

  // A frame has counted k firings exactly if the kth is reported on it or before it.
  claim if applies {
    (result.now.firings >= k) == (result.firing is :at(first) and first <= frame)
  }

  firing = timer.firing(k)
  proof if applies {
    game = timer.game()
    repeating.freeze_is_right(timer, frame)
    repeating_games.firings_rise(game, frame, Int.max_value())
    if firing is :at(first) { repeating_games.firing_is_first(game, k, first, frame) }
  }

  Readings {
    before: Reading {
      value: timer.value_after(frame - 1),
      firings: timer.firings_after(frame - 1),
    },
    now: Reading { value: timer.value_after(frame), firings: timer.firings_after(frame) },
    freeze: timer.freeze,
    firing,
  }
}
