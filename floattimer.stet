// Gives the exact result of running `timer += increment` for any number of frames.
//
//     timer = Timer.new(0.0, 1.0 / 60.0, :f32)
//     timer.value_after(155_520_000)  // After 30 days, it holds 524288 and not 2592000.

pub module

import ./stretches { Stretch }
import ./widths

pub type Width = widths.Width

// A number of frames, or the frame that ends them. Frame 0 is the start, before any addition.
pub type Frames = Int where it >= 0

// Names the input that was refused.
pub type InputError = start_not_finite | increment_not_finite

InputError is Shown {
  fn text(self) -> Text {
    match self {
      :start_not_finite => "the start isn't a finite number at the timer's width"
      :increment_not_finite => "the increment isn't a finite number at the timer's width"
    }
  }
}

// The first frame on which a timer holds its final value. After an overflow, that's an infinity.
pub data Freeze { frame: Frames, value: F64 }

// A stretch, and the frame on which the timer holds its first value.
type Leg { frame: Frames, stretch: Stretch }

// A timer's whole future. The legs cover every frame before the freeze, in order.
pub type Timer { legs: List<Leg>, pub readonly freeze: Freeze }

// Follows a timer until it freezes, which takes a few leaps for each power of two that it passes.
// The start and the increment are first rounded to the width, as storing them in the game would.
pub fn Timer.new(start: F64, increment: F64, width: Width) -> Timer fails InputError {
  claim fails == not (width.round(start).is_finite() and width.round(increment).is_finite())

  stored_start = width.round(start)
  stored_increment = width.round(increment)
  if not stored_start.is_finite() { fail :start_not_finite }
  if not stored_increment.is_finite() { fail :increment_not_finite }

  var legs = List<Leg>(), frame: Frames = 0, value = stored_start
  loop {
    stretch = Stretch.new(value, stored_increment, width)
    next = widths.add(width, stretch.last(), stored_increment)
    if next.bits() == value.bits() { break }

    legs.push(Leg { frame, stretch })
    frame += stretch.steps + 1
    value = next
  }

  Timer { legs, freeze: Freeze { frame, value } }
}

// Returns what the timer holds after this many additions. Converting it to the timer's own width,
// as in `F32(value)`, loses nothing.
pub fn Timer.value_after(self, frames: Frames) -> F64 {
  if frames >= @freeze.frame { return @freeze.value }

  leg = @legs[@legs.partition_point(candidate => candidate.frame <= frames) - 1]
  leg.stretch.value_after(frames - leg.frame)
}
