// Along a stretch the exact error changes at a steady rate, and rounding it keeps its order.
// So the frames of a stretch that are within a tolerance are all together.

import ../sums
import ../games { Game }
import ../rounding { rounded }
import ../standard { exact, size_of }
import ./crossings
import ./floats

// A tolerance on a game's drift. The start and the increment are as they were given.
pub spec data Watch { game: Game, start: F64, increment: F64, tolerance: F64 }

spec fn Watch.error(self, frame: Int) -> Int {
  exact(@game.at(frame)) - exact(@start) - frame * exact(@increment)
}

// Whether the loop has overflowed, or its error is larger than the tolerance once it's rounded.
pub spec fn Watch.is_exceeded(self, frame: Int) -> Bool {
  opaque

  not @game.at(frame).is_finite() or rounded(@error(frame), size_of(:f64)).abs() > exact(@tolerance)
}

pub proof fn drift_shows_excess(watch: Watch, frame: Int, drift: F64) {
  require watch.game.is_sound(), watch.tolerance.is_finite(), frame >= 0
  require sums.is_excess(drift, watch.game.at(frame), watch.start, frame, watch.increment)
  claim (drift.abs() > watch.tolerance) == watch.is_exceeded(frame) and not drift.is_nan()

  crossings.frames_are_in_order(watch.game, 0, frame)
  floats.width_has_limits(:f64)
  floats.exact_has_sign(drift)
  floats.exact_has_sign(watch.tolerance)
  floats.exact_keeps_order(watch.tolerance, drift.abs())
}

proof fn frame_is_within(watch: Watch, first: Int, frame: Int, last: Int, step: Int) {
  require first <= frame <= last, not watch.is_exceeded(first), not watch.is_exceeded(last)
  require watch.game.is_steps_from(first, frame, step), watch.game.is_steps_from(first, last, step)
  claim not watch.is_exceeded(frame)

  slope = step - exact(watch.increment)
  prove watch.error(last) == watch.error(frame) + (last - frame) * slope
  (low, high) = if slope < 0 { (last, first) } else { (first, last) }

  // The frame's error is between the two ends' errors, and so it's rounded to between them too.
  prove watch.error(low) <= watch.error(frame) <= watch.error(high)
  rounding.rounding_keeps_order(watch.error(low), watch.error(frame), size_of(:f64))
  rounding.rounding_keeps_order(watch.error(frame), watch.error(high), size_of(:f64))
}

// A stretch that's within the tolerance on its first frame and on a later one is so between them.
pub proof fn stretch_is_within(watch: Watch, first: Int, inside: Int, last: Int) {
  require first <= inside <= last, watch.game.is_stretch(first, last)
  require not watch.is_exceeded(first), not watch.is_exceeded(inside)
  claim every frame in first..=inside { not watch.is_exceeded(frame) } by {
    frame_is_within(watch, first, frame, inside, watch.game.step_after(first))
  }
}
