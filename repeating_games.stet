// The frame-by-frame loop of a repeating timer, which is what its claims compare it with. It takes
// a Rule's fields, and calls none of its code.

part proofs/repeating_games

import ./games { Game }
import ./laps { Rule }
import ./proofs/floats
import ./rounding
import ./standard { exact, floats_are_standard, is_float, is_rounding, least_of, size_of }
import ./widths { Width }

pub spec data RepeatingGame { start: F64, rule: Rule }

// Whether a frame's sum passes the test.
pub spec fn RepeatingGame.fires_at(self, sum: F64) -> Bool {
  if @rule.increment > 0.0 {
    sum > @rule.period or (sum == @rule.period and not @rule.is_strict)
  } else {
    sum < 0.0 or (sum == 0.0 and not @rule.is_strict)
  }
}

// What's held at the end of a frame that has this sum.
pub spec fn RepeatingGame.settled(self, sum: F64) -> F64 {
  if not @fires_at(sum) { return sum }

  match (@rule.restart, @rule.increment > 0.0) {
    (:reset, true) => 0.0
    (:reset, false) => @rule.period
    (:carry, true) => widths.add(@rule.width, sum, -@rule.period)
    (:carry, false) => widths.add(@rule.width, sum, @rule.period)
  }
}

// What the timer holds after this many frames.
pub spec fn RepeatingGame.at(self, frame: Int) -> F64 {
  opaque

  if frame <= 0 { return @start }
  @settled(widths.add(@rule.width, @at(frame - 1), @rule.increment))
}

pub spec fn RepeatingGame.fires_on(self, frame: Int) -> Bool {
  frame >= 1 and @fires_at(widths.add(@rule.width, @at(frame - 1), @rule.increment))
}

// How many times the timer has fired, up to and including this frame.
pub spec fn RepeatingGame.firings_by(self, frame: Int) -> Int {
  opaque

  claim 0 <= result <= max(frame, 0)

  if frame <= 0 { 0 } else { @firings_by(frame - 1) + Int(@fires_on(frame)) }
}

// Whether the timer fires or changes on this frame.
pub spec fn RepeatingGame.acts_on(self, frame: Int) -> Bool {
  @fires_on(frame) or not identical(@at(frame), @at(frame - 1))
}

// Whether a float is the drift on this frame, rounded once. The three numbers are as they were
// given, before they were stored at the width.
pub spec fn RepeatingGame.has_drift(
  self,
  frame: Int,
  drift: F64,
  start: F64,
  increment: F64,
  period: F64,
) -> Bool {
  value = @at(frame)
  if value.abs() == F64.infinity() { return drift == value }

  periods = @firings_by(frame) * exact(period)
  counted = if @rule.increment > 0.0 { exact(value) + periods } else { exact(value) - periods }
  is_rounding(drift, counted - (exact(start) + frame * exact(increment)), :f64)
}
