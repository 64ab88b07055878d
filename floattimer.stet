// Gives the exact result of running `timer += increment` for any number of frames.
//
//     timer = Timer.new(0.0, 1.0 / 60.0, :f32)
//     timer.value_after(155_520_000)  // After 30 days, it holds 524288 and not 2592000.

pub module

import ./exact
import ./stretches { Stretch }
import ./thresholds
import ./widths

pub type Width = widths.Width
pub type Threshold = thresholds.Threshold

// A number of frames, or the frame that ends them. Frame 0 is the start, before any addition.
pub type Frames = Int where it >= 0

// Names the input that was refused.
pub type InputError = start_not_finite | increment_not_finite | threshold_is_nan

InputError is Shown {
  fn text(self) -> Text {
    match self {
      :start_not_finite => "the start isn't a finite number at the timer's width"
      :increment_not_finite => "the increment isn't a finite number at the timer's width"
      :threshold_is_nan => "the threshold isn't a number"
    }
  }
}

// The first frame on which a timer holds its final value. After an overflow, that's an infinity.
pub data Freeze { frame: Frames, value: F64 }

// The first frame that meets a threshold, or the reason that none does.
pub type Crossing = at(Frames) | freezes_short | moves_away

// A stretch, and the frame on which the timer holds its first value.
type Leg { frame: Frames, stretch: Stretch }

// A timer's whole future. The legs cover every frame before the freeze, in order.
pub type Timer {
  given_start: F64,
  given_increment: F64,
  legs: List<Leg>,
  pub readonly freeze: Freeze,
}

// Follows a timer until it freezes, which takes a few leaps for each power of two that it passes.
// The start and the increment are first rounded to the width, as storing them in the game would.
pub fn Timer.new(start: F64, increment: F64, width: Width) -> Timer fails InputError {
  claim fails == not (width.round(start).is_finite() and width.round(increment).is_finite())

  stored_start = width.round(start)
  stored_increment = width.round(increment)
  if not stored_start.is_finite() { fail :start_not_finite }
  if not stored_increment.is_finite() { fail :increment_not_finite }

  var legs = List<Leg>(), frame: Frames = 0, value = stored_start
  loop {
    stretch = Stretch.new(value, stored_increment, width)
    next = widths.add(width, stretch.last(), stored_increment)
    if next.bits() == value.bits() { break }

    legs.push(Leg { frame, stretch })
    frame += stretch.steps + 1
    value = next
  }

  Timer { given_start: start, given_increment: increment, legs, freeze: Freeze { frame, value } }
}

// Returns what the timer holds after this many additions. Converting it to the timer's own width,
// as in `F32(value)`, loses nothing.
pub fn Timer.value_after(self, frames: Frames) -> F64 {
  claim never allocates

  if frames >= @freeze.frame { return @freeze.value }

  leg = @legs[@legs.partition_point(candidate => candidate.frame <= frames) - 1]
  leg.stretch.value_after(frames - leg.frame)
}

// Returns the timer's value minus the exact `start + frames * increment`, rounded once to an F64.
//
// That's the start and the increment as they were given, so the drift includes what was lost in
// storing them. To count only the additions, give `Timer.new` numbers from `width.round`.
pub fn Timer.drift_after(self, frames: Frames) -> F64 {
  exact.excess(@value_after(frames), @given_start, frames, @given_increment)
}

// Finds the first frame whose value meets the threshold. That's frame 0 if the start does.
pub fn Timer.crossing(self, threshold: Threshold) -> Crossing fails InputError {
  claim fails == threshold.limit().is_nan()

  // A threshold is called unreachable exactly when neither end of the timer's life meets it.
  claim if succeeds {
    (result is :at(_))
      == (threshold.is_met_by(@value_after(0)) or threshold.is_met_by(@freeze.value))
  }

  // It's said to move away only if it ends farther from the limit than it began.
  claim if succeeds and result is :moves_away {
    @freeze.value < @value_after(0) <= threshold.limit()
      or @freeze.value > @value_after(0) >= threshold.limit()
  }

  // It's said to freeze short only if it ends between its start and the limit.
  claim if succeeds
      and result is :freezes_short
      and not @value_after(0).is_nan()
      and not @freeze.value.is_nan() {
    @value_after(0) <= @freeze.value <= threshold.limit()
      or @value_after(0) >= @freeze.value >= threshold.limit()
  }

  claim never allocates

  if threshold.limit().is_nan() { fail :threshold_is_nan }

  start = @value_after(0)
  if threshold.is_met_by(start) { return :at(0) }
  if not threshold.is_met_by(@freeze.value) {
    return if thresholds.moves_away(threshold, start, @freeze.value) {
      :moves_away
    } else {
      :freezes_short
    }
  }

  // A timer never turns back, so the legs that start short of the threshold all come first.
  started_short = @legs.partition_point(leg => not threshold.is_met_by(leg.stretch.first))
  Leg { frame, stretch } = @legs[started_short - 1]
  :at(frame + steps_to_meet(stretch, threshold))
}

// Counts the steps to a threshold that's met either in a stretch or on the frame after its last.
fn steps_to_meet(stretch: Stretch, threshold: Threshold) -> Int {
  require not threshold.is_met_by(stretch.first)

  if not threshold.is_met_by(stretch.last()) { return stretch.steps + 1 }

  steps = stretch.steps_up_to(threshold.limit())
  if threshold.is_met_by(stretch.value_after(steps)) { steps } else { steps + 1 }
}
