// A plain timer, which adds its increment on every frame and never starts again.
//
// Making one charts its course, and a question reads the answer from the course's lines. The few
// frames that aren't on a line are reached here, by real additions.

part drift_crossing

import ./course { Chart, Course }
import ./games { Game }
import ./proofs/crossings { meets }
import ./proofs/drifts
import ./proofs/tolerances { Watch }
import ./standard { conversions_are_standard, floats_are_standard }
import ./sums
import ./thresholds { Bar, Threshold }
import ./widths { Width }

// A number of frames, or the frame that ends them. Frame 0 is the start, before any addition.
pub type Frames = Int where it >= 0

// No question needs more real additions than this. The loops stop here, so that a wrong line would
// be a panic and not a hang.
const most_additions = 64

// Names the input that was refused.
pub type InputError = start_not_finite | increment_not_finite | threshold_is_nan

InputError is Shown {
  fn text(self) -> Text {
    match self {
      :start_not_finite => "the start isn't a finite number at the timer's width"
      :increment_not_finite => "the increment isn't a finite number at the timer's width"
      :threshold_is_nan => "the threshold isn't a number"
    }
  }
}

// The first frame on which a timer holds its final value. After an overflow, that's an infinity.
pub data Freeze { frame: Frames, value: F64 }

// The first frame that meets a threshold, or the reason that none does.
pub type Crossing = at(Frames) | freezes_short | moves_away

// A timer's whole future. `start` is the given one, rounded to the timer's width.
pub type Timer {
  pub readonly freeze: Freeze,
  given_start: F64,
  given_increment: F64,
  start: F64,
  course: Course,
}
  claim @freeze.frame <= 1 << 58 and @given_start.is_finite() and @given_increment.is_finite()
  claim identical(@start, @course.width.round(@given_start))

  // The freeze and the lines are the loop's own.
  claim if floats_are_standard() { @is_charted() }

// The frame-by-frame loop that a timer stands for.
internal spec fn Timer.game(self) -> Game {
  Game { start: @start, increment: @course.width.round(@given_increment), width: @course.width }
}

// The start and the increment, before they were stored at the width.
internal spec fn Timer.given(self) -> (F64, F64) { (@given_start, @given_increment) }

spec fn Timer.is_charted(self) -> Bool {
  @game().is_sound()
    and @game().freezes(@freeze.frame, @freeze.value)
    and @course.describes(@game(), @freeze.frame)
}

// Follows a timer until it freezes, which takes one leap for each power of two that it passes.
// The start and the increment are first rounded to the width, as storing them in the game would.
pub fn Timer.new(start: F64, increment: F64, width: Width) -> Timer fails InputError {
  spec game = Game { start: width.round(start), increment: width.round(increment), width }

  claim fails == not (width.round(start).is_finite() and width.round(increment).is_finite())
  claim if succeeds {
    identical(result.game(), game) and identical(result.given(), (start, increment))
  }

  claim terminates
  claim course.chart.calls.size <= 1
  claim widths.add.calls.size <= 5

  stored_start = width.round(start)
  stored_increment = width.round(increment)
  if not stored_start.is_finite() { fail :start_not_finite }
  if not stored_increment.is_finite() { fail :increment_not_finite }

  proof if floats_are_standard() { games.stored_game_is_sound(start, increment, width) }
  proof games.frame_adds(game, 0)
  second = widths.add(width, stored_start, stored_increment)
  chart = if second.bits() == stored_start.bits() {
    Chart { course: Course.empty(width), frame: 0, value: second }
  } else {
    course.chart(second, stored_increment, width, proof_only(game))
  }

  Timer {
    freeze: Freeze { frame: chart.frame, value: chart.value },
    given_start: start,
    given_increment: increment,
    start: stored_start,
    course: take chart.course,
  }
}

// Returns what the timer holds after this many additions. Converting it to the timer's own width,
// as in `F32(value)`, loses nothing.
pub inline fn Timer.value_after(self, frames: Frames) -> F64 {
  // It's the loop's value, bit for bit.
  claim if floats_are_standard() { identical(result, @game().at(frames)) }

  claim terminates
  claim widths.add.calls.size <= 64
  claim never allocates

  proof games.frame_adds(@game(), 0)
  if frames == 0 { return @start }
  if frames >= @freeze.frame {
    proof if floats_are_standard() { games.stays_frozen(@game(), @freeze.frame, frames) }
    return @freeze.value
  }

  proof if floats_are_standard() {
    course.lines_give_value(@course, @game(), @freeze.frame, frames)
  }

  @course.value_on_likely_line(frames) else @value_by_adding(frames)
}

// Goes back to the nearest frame that's on a line, and runs the real loop from there.
fn Timer.value_by_adding(self, frames: Frames) -> F64 {
  proved require frames < @freeze.frame
  claim if floats_are_standard() { identical(result, @game().at(frames)) }

  (known, known_value) = @last_known_value(frames)
  var value = known_value
  for frame in known..frames {
    invariant if floats_are_standard() { identical(value, @game().at(frame)) }

    proof games.frame_adds(@game(), frame)
    value = @next(value)
  }

  value
}

fn Timer.last_known_value(self, frames: Frames) -> (Frames, F64) {
  proved require frames < @freeze.frame
  claim frames - most_additions <= result.0 <= frames
  claim if floats_are_standard() { identical(result.1, @game().at(result.0)) }

  proof games.frame_adds(@game(), 0)
  for back in 0..most_additions {
    invariant every tried in frames - back + 1..=frames { not @course.knows(tried) }

    frame = frames - back
    if frame <= 0 { return (0, @start) }

    proof if floats_are_standard() {
      course.lines_give_value(@course, @game(), @freeze.frame, frame)
    }

    if @course.value_on_any_line(frame) is some(value) { return (frame, value) }
  }

  proof if floats_are_standard() {
    course.knows_recent_frame(@course, @game(), @freeze.frame, frames)
  }

  standard.violated("every frame is soon after one that's on a line")
}

fn Timer.next(self, value: F64) -> F64 {
  widths.add(@course.width, value, @course.width.round(@given_increment))
}

// Returns the timer's value minus the exact `start + frames * increment`, rounded once to an F64.
//
// That's the start and the increment as they were given, so the drift includes what was lost in
// storing them. To count only the additions, give `Timer.new` numbers from `width.round`.
pub fn Timer.drift_after(self, frames: Frames) -> F64 {
  // It's the true error of the loop's value, with one rounding.
  claim if floats_are_standard() and conversions_are_standard() {
    sums.is_excess(result, @game().at(frames), @given().0, frames, @given().1)
  }

  claim terminates
  claim widths.add.calls.size <= 64

  proof if floats_are_standard() {
    place = sums.finest_place(@given_start, @given_increment)
    sums.inputs_are_whole(@given_start, @given_increment)
    drifts.value_is_whole(@game(), @given_start, @given_increment, place, frames)
  }

  sums.excess(@value_after(frames), @given_start, frames, @given_increment)
}

// Finds the first frame whose value meets the threshold. That's frame 0 if the start does.
pub fn Timer.crossing(self, threshold: Threshold) -> Crossing fails InputError {
  claim fails == threshold.limit().is_nan()

  // A crossing is the first frame on which the loop meets the threshold. If there's none, it never
  // does.
  claim if succeeds and floats_are_standard() {
    if result is :at(first) {
      meets(@game(), threshold, first)
        and every frame in 0..first { not meets(@game(), threshold, frame) }
    } else {
      every frame in 0..=Int.max_value() { not meets(@game(), threshold, frame) }
    }
  }

  // A threshold is called unreachable exactly when neither end of the timer's life meets it.
  claim if succeeds {
    (result is :at(_))
      == (threshold.is_met_by(@value_after(0)) or threshold.is_met_by(@freeze.value))
  }

  // It's said to move away only if it ends farther from the limit than it began.
  claim if succeeds and result is :moves_away {
    @freeze.value < @value_after(0) <= threshold.limit()
      or @freeze.value > @value_after(0) >= threshold.limit()
  }

  // It's said to freeze short only if it ends between its start and the limit.
  claim if succeeds
      and result is :freezes_short
      and not @value_after(0).is_nan()
      and not @freeze.value.is_nan() {
    @value_after(0) <= @freeze.value <= threshold.limit()
      or @value_after(0) >= @freeze.value >= threshold.limit()
  }

  claim terminates
  claim widths.add.calls.size <= 128
  claim never allocates

  if threshold.limit().is_nan() { fail :threshold_is_nan }

  bar = Bar.new(threshold)
  proof thresholds.bar_agrees(threshold, @start, @freeze.value)
  proof games.frame_adds(@game(), 0)
  if bar.is_met_by(@start) { return :at(0) }
  if not bar.is_met_by(@freeze.value) {
    proof if floats_are_standard() { crossings.none_ever_meets(@game(), threshold, @freeze.frame) }
    return if bar.is_left_behind(@start, @freeze.value) { :moves_away } else { :freezes_short }
  }

  proof if floats_are_standard() {
    crossings.passing_meets(@course, @game(), @freeze.frame, threshold)
  }

  match @course.passing(bar.limit, bar.is_inclusive) {
    :on(frame) => :at(frame)
    :soon_after(frame) => :at(@crossing_by_adding(threshold, frame))
    :on_overflow => :at(@freeze.frame)
  }
}

// Runs the real loop, from a frame that's no later than the crossing. It's `simd` only because that
// keeps it from being inlined, which would make `crossing` too large to inline in its callers.
simd fn Timer.crossing_by_adding(self, threshold: Threshold, from: Frames) -> Frames {
  proved require from <= 1 << 60
  proved require if floats_are_standard() { meets(@game(), threshold, from + 8) }
  claim if floats_are_standard() {
    meets(@game(), threshold, result)
      and every frame in from..result { not meets(@game(), threshold, frame) }
  }

  var value = @value_after(from)
  for frame in from..from + most_additions {
    invariant if floats_are_standard() {
      identical(value, @game().at(frame))
        and every done in from..frame { not meets(@game(), threshold, done) }
    }

    if threshold.is_met_by(value) { return frame }
    proof games.frame_adds(@game(), frame)
    value = @next(value)
  }

  standard.violated("a crossing is soon after the frame that its line gives")
}
