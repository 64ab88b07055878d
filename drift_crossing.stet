// Finds when a plain timer's drift is first beyond a tolerance.
//
// Unlike the value, the drift can turn back, since some levels round the increment up and others
// round it down. But it goes one way along a stretch of equal steps, so a stretch that's within the
// tolerance at both ends is within it throughout.

part of plain_timer

// Says why a drift's tolerance was refused.
pub type ToleranceError = tolerance_not_finite | tolerance_is_negative

ToleranceError is Shown {
  fn text(self) -> Text {
    match self {
      :tolerance_not_finite => "the tolerance isn't a finite number"
      :tolerance_is_negative => "the tolerance is negative"
    }
  }
}

// The first frame whose drift is beyond a tolerance, unless there's none up to the largest frame.
pub type DriftCrossing = at(Frames) | stays_within

internal spec fn Timer.watch(self, tolerance: F64) -> Watch {
  Watch { game: @game(), start: @given_start, increment: @given_increment, tolerance }
}

spec fn Timer.stretches_from(self, frame: Int) -> Int {
  @course.stretches_from(frame, @freeze.frame)
}

// Finds the first frame whose drift, as `drift_after` gives it, is greater in size than the
// tolerance. That may be frame 0. The tolerance isn't rounded to the timer's width.
pub fn Timer.drift_crossing(self, tolerance: F64) -> DriftCrossing fails ToleranceError {
  spec applies = floats_are_standard() and conversions_are_standard()
  spec watch = @watch(tolerance)

  claim fails == not (0.0 <= tolerance < F64.infinity())

  // A crossing is the first frame on which the loop's drift exceeds the tolerance. If there's none,
  // it never does.
  claim if succeeds and applies {
    if result is :at(crossed) {
      watch.is_exceeded(crossed) and every frame in 0..crossed { not watch.is_exceeded(frame) }
    } else {
      every frame in 0..=Int.max_value() { not watch.is_exceeded(frame) }
    }
  }

  claim terminates
  claim if floats_are_standard() { Timer.drift_after.calls.size <= 10_000 }

  if not tolerance.is_finite() { fail :tolerance_not_finite }
  if tolerance < 0.0 { fail :tolerance_is_negative }

  proof if floats_are_standard() { course.stretches_are_few(@course, @game(), @freeze.frame) }
  var first: Frames = 0
  loop {
    invariant if floats_are_standard() {
      Timer.drift_after.calls.size + 2 * @stretches_from(first) <= 2 * @stretches_from(0)
    }

    // No crossing has been skipped.
    invariant if applies {
      every frame in 0..first { not watch.is_exceeded(frame) }
    }

    decreases Int.max_value() - first

    if @is_beyond(tolerance, first) { return :at(first) }

    last = @end_of_stretch(first)
    if last > first and @is_beyond(tolerance, last) {
      return :at(@drift_crossing_in_stretch(tolerance, first, last))
    }

    proof if applies { tolerances.stretch_is_within(watch, first, last, last) }
    if last == Int.max_value() { return :stays_within }
    first = last + 1
  }
}

fn Timer.is_beyond(self, tolerance: F64, frame: Frames) -> Bool {
  spec applies = floats_are_standard() and conversions_are_standard()

  proved require tolerance.is_finite()
  claim if applies { result == @watch(tolerance).is_exceeded(frame) }
  claim Timer.drift_after.calls.size <= 1

  drift = @drift_after(frame)
  proof if applies {
    tolerances.drift_shows_excess(@watch(tolerance), frame, drift)
  }

  drift.abs() > tolerance
}

// Returns the last frame of a stretch, which is the rest of a line, the time after the freeze, or
// else a single frame.
fn Timer.end_of_stretch(self, first: Frames) -> Frames {
  claim result >= first
  claim result == Int.max_value() or @stretches_from(result + 1) < @stretches_from(first)
  claim if floats_are_standard() { @game().is_stretch(first, result) }

  if first >= @freeze.frame {
    proof if floats_are_standard() {
      games.frozen_is_stretch(@game(), @freeze.frame, first, Int.max_value())
    }

    return Int.max_value()
  }

  proof games.one_frame_is_stretch(@game(), 0)
  if first == 0 { return 0 }

  proof if floats_are_standard() {
    course.lines_give_stretch(@course, @game(), @freeze.frame, first)
  }

  first + @course.steps_along_line(first)
}

// Searches by halves, in a stretch that starts within the tolerance and ends beyond it.
fn Timer.drift_crossing_in_stretch(self, tolerance: F64, first: Frames, last: Frames) -> Frames {
  spec applies = floats_are_standard() and conversions_are_standard()
  spec watch = @watch(tolerance)

  proved require tolerance.is_finite() and first < last
  proved require if applies {
    @game().is_stretch(first, last) and not watch.is_exceeded(first) and watch.is_exceeded(last)
  }

  claim if applies {
    watch.is_exceeded(result) and every frame in first..result { not watch.is_exceeded(frame) }
  }

  claim Timer.drift_after.calls.size <= 63

  var inside = first, beyond = last
  while beyond - inside > 1 {
    // The crossing is after `inside`, and no later than `beyond`.
    invariant if applies { not watch.is_exceeded(inside) and watch.is_exceeded(beyond) }
    invariant beyond - inside <= 1 << (63 - Timer.drift_after.calls.size)
    decreases beyond - inside

    middle = inside + (beyond - inside) / 2
    if @is_beyond(tolerance, middle) { beyond = middle } else { inside = middle }
  }

  proof if applies { tolerances.stretch_is_within(watch, first, inside, last) }
  beyond
}
