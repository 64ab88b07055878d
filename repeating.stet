// A timer that fires when it has counted a period, and starts again.
//
// A lap depends only on the value that it starts from. So once a firing leaves a value that an
// earlier one did, the laps between them come round for ever. Making a timer follows its laps until
// then, and marks some of them. A question skips whole cycles, and goes on from the nearest mark.

import ./exact
import ./floattimer { Frames, Freeze }
import ./laps { Restart, Rule }
import ./standard
import ./widths { Width }

// No question follows more laps than this.
const laps_per_mark = 512

// A reset comes round on its second firing. A carry leaves a whole number of half the period's last
// places, and no more than the period, so at 32 bits it has at most 2^25 values and an infinity.
// The search for a cycle takes up to three laps for each. Its loop stops here, so that a slip in
// this reasoning would be a panic and not a hang.
const most_laps = 1 << 27

// Says why a repeating timer was refused. The first of these that applies is the one that's given.
pub type RepeatingError =
  | start_not_finite
  | increment_not_finite
  | period_not_finite
  | period_not_above_zero
  | increment_is_zero
  | increment_too_large
  | start_past_firing
  | carry_at_64_bits

RepeatingError is Shown {
  fn text(self) -> Text {
    match self {
      :start_not_finite => "the start isn't a finite number at the timer's width"
      :increment_not_finite => "the increment isn't a finite number at the timer's width"
      :period_not_finite => "the period isn't a finite number at the timer's width"
      :period_not_above_zero => "the period isn't above zero at the timer's width"
      :increment_is_zero => "the increment is zero at the timer's width"
      :increment_too_large => "the increment isn't smaller than the period at the timer's width"
      :start_past_firing => "the start is past the value at which the timer fires"
      :carry_at_64_bits => "a carry isn't followed at 64 bits, where it can take too long to repeat"
    }
  }
}

// Which of a timer's firings, where the first is 1.
pub type Ordinal = Int where it >= 1

// The frame of a firing, or the reason that there's none to give.
pub type Firing = at(Frames) | freezes_first | after_largest_frame

// What a timer holds on some frame, and how many times it has fired by then.
data Mark { frame: Frames, firings: Int, value: F64 }

// The laps from a mark until the timer next holds that mark's value.
data Cycle { from: Mark, frames: Int, firings: Int }

// The three numbers, before they were stored at the width.
data Given { start: F64, increment: F64, period: F64 }

// A repeating timer's whole future. It has either a freeze or a cycle.
pub type RepeatingTimer {
  pub readonly freeze: Freeze?,
  cycle: Cycle?,
  rule: Rule,
  given: Given,

  // The number of firings up to the freeze or the end of the cycle.
  followed: Int,

  // The start, and then every `laps_per_mark`th of those firings.
  marks: List<Mark>,
}

// Follows a timer until it freezes or repeats. That takes microseconds if it resets, and up to a
// second if it carries. The three numbers are first rounded to the width.
//
// With a positive increment, it fires on reaching the period, and with a negative one, on reaching
// zero. If `is_strict`, it has to go past.
pub fn RepeatingTimer.new(
  start: F64,
  increment: F64,
  period: F64,
  width: Width,
  restart: Restart,
  is_strict: Bool = false,
) -> RepeatingTimer fails RepeatingError {
  stored_start = width.round(start)
  rule = Rule {
    increment: width.round(increment),
    period: width.round(period),
    width,
    restart,
    is_strict,
  }

  if refusal(stored_start, rule) is some(reason) { fail reason }

  given = Given { start, increment, period }
  var mark = Mark { frame: 0, firings: 0, value: stored_start }
  var marks: List<Mark> = [mark], anchor = mark
  for firings in 1..most_laps {
    match rule.lap(mark.value) {
      :fires(frames, value) => mark = Mark { frame: mark.frame + frames, firings, value }
      :freezes(Freeze { frame, value }) => {
        freeze = Freeze { frame: mark.frame + frame, value }
        return RepeatingTimer { freeze, cycle: none, rule, given, followed: mark.firings, marks }
      }
    }

    if firings % laps_per_mark == 0 { marks.push(mark) }

    // This is Brent's search, in which the anchor moves up each time that the firings double.
    if firings > 1 and mark.value.bits() == anchor.value.bits() {
      frames = mark.frame - anchor.frame
      cycle = Cycle { from: anchor, frames, firings: firings - anchor.firings }
      return RepeatingTimer { freeze: none, cycle, rule, given, followed: firings, marks }
    }

    if firings >= 2 * anchor.firings { anchor = mark }
  }

  panic("a timer's laps should have come round by now")
}

fn refusal(start: F64, rule: Rule) -> RepeatingError? {
  if not start.is_finite() { return :start_not_finite }
  if not rule.increment.is_finite() { return :increment_not_finite }
  if not rule.period.is_finite() { return :period_not_finite }
  if rule.period <= 0.0 { return :period_not_above_zero }
  if rule.increment == 0.0 { return :increment_is_zero }
  if rule.increment.abs() >= rule.period { return :increment_too_large }
  if rule.increment > 0.0 and start > rule.period { return :start_past_firing }
  if rule.increment < 0.0 and start < 0.0 { return :start_past_firing }
  if rule.restart is :carry and rule.width is :f64 { return :carry_at_64_bits }
  none
}

// Returns what the timer holds at the end of this many frames, after any reset or carry.
pub fn RepeatingTimer.value_after(self, frames: Frames) -> F64 { @mark_on(frames).value }

// Counts the firings up to this frame, including one that's on it.
pub fn RepeatingTimer.firings_after(self, frames: Frames) -> Int { @mark_on(frames).firings }

// Returns the time that the timer has counted, minus the exact `start + frames * increment`,
// rounded once to an F64. It has counted its value and a period for each firing, which is negative
// if it counts down.
//
// Those are the three numbers as they were given. The drift includes what a reset throws away.
pub fn RepeatingTimer.drift_after(self, frames: Frames) -> F64 {
  Mark { value, firings, .. } = @mark_on(frames)
  if not value.is_finite() { return value }

  exact.wide_sum([
    exact.times(1, value),
    exact.times(firings, if @rule.increment > 0.0 { @given.period } else { -@given.period }),
    exact.times(1, -@given.start),
    exact.times(frames, -@given.increment),
  ])
}

fn RepeatingTimer.mark_on(self, frame: Frames) -> Mark {
  cycle = @cycle else return @early_mark_on(frame)
  rounds = max(frame - cycle.from.frame, 0) / cycle.frames
  early = @early_mark_on(frame - rounds * cycle.frames)
  Mark { frame, firings: early.firings + rounds * cycle.firings, value: early.value }
}

// The frame has to be before the end of the cycle, if there is one.
fn RepeatingTimer.early_mark_on(self, frame: Frames) -> Mark {
  var mark = @marks[@marks.partition_point(each => each.frame <= frame) - 1]
  for _ in 0..laps_per_mark {
    left = frame - mark.frame
    if @rule.lap(mark.value) is :fires(frames, value) and frames <= left {
      mark = Mark { frame: mark.frame + frames, firings: mark.firings + 1, value }
    } else {
      return Mark { frame, firings: mark.firings, value: @rule.value_in_lap(mark.value, left) }
    }
  }

  standard.violated("every frame is soon after a mark")
}

// Finds the frame on which the timer fires for the kth time.
pub fn RepeatingTimer.firing(self, k: Ordinal) -> Firing {
  cycle = @cycle else return if k > @followed { :freezes_first } else { @firing_after(k, 0) }
  rounds = max(k - cycle.from.firings, 0) / cycle.firings
  @firing_after(k - rounds * cycle.firings, i128(rounds) * cycle.frames)
}

// Finds one of the firings that were followed, and moves it later by the frames that were skipped.
fn RepeatingTimer.firing_after(self, k: Int, skipped: i128) -> Firing {
  mark = @marks[k / laps_per_mark]
  var frame = skipped + mark.frame, value = mark.value
  for _ in 0..k % laps_per_mark {
    :fires(frames, next) = @rule.lap(value) else standard.violated("a lap always ends the same way")
    frame += frames
    value = next
  }

  if frame > Int.max_value() { :after_largest_frame } else { :at(Int(frame)) }
}
