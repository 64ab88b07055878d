// A slow, simple timer, which the package's fast one is compared with on frames that no loop could
// reach. It goes from one stretch to the next by real additions, keeps them all, and answers by
// binary search.

import ../floattimer { Crossing, DriftCrossing, Frames, Freeze, Threshold, Width }
import ../sums
import ../widths
import ./loops { awkward_loops }
import ./stretches { Stretch }

// Each stretch is paired with its first frame. They cover every frame before the freeze, in order.
pub data ReferenceTimer {
  given_start: F64,
  given_increment: F64,
  stretches: List<(Frames, Stretch)>,
  freeze: Freeze,
}

// Both numbers have to be finite at the width.
pub fn ReferenceTimer.new(start: F64, increment: F64, width: Width) -> ReferenceTimer {
  stored_increment = width.round(increment)
  var stretches = List<(Frames, Stretch)>(), frame: Frames = 0, value = width.round(start)
  loop {
    stretch = Stretch.new(value, stored_increment, width)
    next = widths.add(width, stretch.last(), stored_increment)
    if next.bits() == value.bits() { break }

    stretches.push((frame, stretch))
    frame += stretch.steps + 1
    value = next
  }

  ReferenceTimer {
    given_start: start,
    given_increment: increment,
    stretches,
    freeze: Freeze { frame, value },
  }
}

pub fn ReferenceTimer.value_after(self, frames: Frames) -> F64 {
  if frames >= @freeze.frame { return @freeze.value }

  (began, stretch) = @stretches[@stretches.partition_point(((frame, _)) => frame <= frames) - 1]
  stretch.value_after(frames - began)
}

pub fn ReferenceTimer.drift_after(self, frames: Frames) -> F64 {
  value = @value_after(frames)
  if not value.is_finite() { return value }

  sums.sum([
    sums.times(1, value),
    sums.times(1, -@given_start),
    sums.times(frames, -@given_increment),
  ])
}

pub fn ReferenceTimer.crossing(self, threshold: Threshold) -> Crossing {
  start = @value_after(0)
  if threshold.is_met_by(start) { return :at(0) }
  if not threshold.is_met_by(@freeze.value) {
    return if moves_away(threshold, start, @freeze.value) { :moves_away } else { :freezes_short }
  }

  // A timer never turns back, so the stretches that start short of the threshold all come first.
  started_short = @stretches.partition_point(((_, each)) => not threshold.is_met_by(each.first))
  (frame, stretch) = @stretches[started_short - 1]
  :at(frame + steps_to_meet(stretch, threshold))
}

// Counts the steps to a threshold that's met either in a stretch or on the frame after its last.
fn steps_to_meet(stretch: Stretch, threshold: Threshold) -> Int {
  if not threshold.is_met_by(stretch.last()) { return stretch.steps + 1 }

  steps = stretch.steps_up_to(threshold.limit())
  if threshold.is_met_by(stretch.value_after(steps)) { steps } else { steps + 1 }
}

// Whether a timer that goes from `start` to `end` heads away from the values that meet a threshold.
fn moves_away(threshold: Threshold, start: F64, end: F64) -> Bool {
  match threshold {
    :at_least(_) | :above(_) => end < start
    :at_most(_) | :below(_) => end > start
  }
}

// The drift goes one way along each stretch, and after the freeze.
pub fn ReferenceTimer.drift_crossing(self, tolerance: F64) -> DriftCrossing {
  var spans: List<(Frames, Frames)> = []
  for (began, stretch) in @stretches { spans.push((began, began + stretch.steps)) }
  spans.push((@freeze.frame, Int.max_value()))
  for (first, last) in spans {
    if not @is_within(tolerance, first) { return :at(first) }
    if @is_within(tolerance, last) { continue }

    // This builds up the last frame that's within the tolerance, a bit at a time.
    var frame = first
    for bit in reverse 0..63 {
      if 1 << bit <= last - frame and @is_within(tolerance, frame + (1 << bit)) {
        frame += 1 << bit
      }
    }

    return :at(frame + 1)
  }

  :stays_within
}

fn ReferenceTimer.is_within(self, tolerance: F64, frame: Frames) -> Bool {
  -tolerance <= @drift_after(frame) <= tolerance
}

test "the reference timer's values and freeze match the loop" (seed: u64) {
  for game in awkward_loops(seed) {
    reference = ReferenceTimer.new(game.start, game.increment, game.width)
    for frame, value in game.values(300) {
      expect reference.value_after(frame).bits() == value.bits()
      expect (frame >= reference.freeze.frame) == (game.next(value).bits() == value.bits())
    }
  }
}
