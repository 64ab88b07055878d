// A timer that fires when it has counted a period, and starts again.
//
// A lap depends only on the value that it starts from. So once a firing leaves a value that an
// earlier one did, the laps between them come round for ever. Making a timer follows its laps until
// then, and marks some of them. A question skips whole cycles, and goes on from the nearest mark.

part proofs/marks

import ./laps { Lap, Restart, Rule }
import ./plain_timer { Frames, Freeze }
import ./proofs/floats
import ./repeating_games { RepeatingGame }
import ./standard { conversions_are_standard, floats_are_standard }
import ./sums
import ./widths { Width }

// No question follows more laps than this.
const laps_per_mark = 512

// A reset comes round on its second firing. A carry leaves a whole number of half the period's last
// places, and no more than the period, so at 32 bits it has at most 2^25 values and an infinity.
// The search for a cycle takes up to three laps for each. Its loop stops here, so that a slip in
// this reasoning would be a panic and not a hang.
const most_laps = 1 << 27

// Says why a repeating timer was refused. The first of these that applies is the one that's given.
pub type RepeatingError =
  | start_not_finite
  | increment_not_finite
  | period_not_finite
  | period_not_above_zero
  | increment_is_zero
  | increment_too_large
  | start_past_firing
  | carry_at_64_bits

RepeatingError is Shown {
  fn text(self) -> Text {
    match self {
      :start_not_finite => "the start isn't a finite number at the timer's width"
      :increment_not_finite => "the increment isn't a finite number at the timer's width"
      :period_not_finite => "the period isn't a finite number at the timer's width"
      :period_not_above_zero => "the period isn't above zero at the timer's width"
      :increment_is_zero => "the increment is zero at the timer's width"
      :increment_too_large => "the increment isn't smaller than the period at the timer's width"
      :start_past_firing => "the start is past the value at which the timer fires"
      :carry_at_64_bits => "a carry isn't followed at 64 bits, where it can take too long to repeat"
    }
  }
}

// Which of a timer's firings, where the first is 1.
pub type Ordinal = Int where it >= 1

// The frame of a firing, or the reason that there's none to give.
pub type Firing = at(Frames) | freezes_first | after_largest_frame

// What a timer holds on some frame, and how many times it has fired by then.
type Mark { frame: Frames, firings: Int, value: F64 }
  claim 0 <= @firings <= @frame

// The laps from a mark until the timer next holds that mark's value.
type Cycle { from: Mark, frames: Int, firings: Int }
  claim 1 <= @firings <= @frames

// The three numbers, before they were stored at the width.
internal data Given { start: F64, increment: F64, period: F64 }

// A repeating timer's whole future. It has either a freeze or a cycle.
pub type RepeatingTimer {
  pub readonly freeze: Freeze?,
  cycle: Cycle?,
  rule: Rule,
  given: Given,

  // The number of firings up to the freeze or the end of the cycle.
  followed: Int,

  // The start, and then every `laps_per_mark`th of those firings.
  marks: List<Mark>,
}
  claim @given.start.is_finite() and @given.increment.is_finite() and @given.period.is_finite()
  claim (@freeze is none) == (@cycle is not none)
  claim if @cycle is some(cycle) { cycle.from.firings + cycle.firings == @followed }
  claim @followed >= 0 and @marks.size == @followed / laps_per_mark + 1 and @marks[0].frame == 0
  claim every index, mark in @marks { mark.firings == index * laps_per_mark }

  // The marks, and the freeze or the cycle, are the loop's own.
  claim if floats_are_standard() { @is_followed() }

// The frame-by-frame loop that a timer stands for.
internal spec fn RepeatingTimer.game(self) -> RepeatingGame {
  RepeatingGame { start: @marks[0].value, rule: @rule }
}

internal spec fn RepeatingTimer.inputs(self) -> Given { @given }

// Follows a timer until it freezes or repeats. The three numbers are first rounded to the width.
//
// A timer that resets takes microseconds to make. In optimized native and Wasm builds, a carry
// takes up to a second, and each question then takes under a millisecond, apart from any compiling
// on first use. A script for Node has neither limit, and README.md gives its times.
//
// With a positive increment, it fires on reaching the period, and with a negative one, on reaching
// zero. If `is_strict`, it has to go past.
pub fn RepeatingTimer.new(
  start: F64,
  increment: F64,
  period: F64,
  width: Width,
  restart: Restart,
  is_strict: Bool = false,
) -> RepeatingTimer fails RepeatingError {
  spec first = width.round(start)
  spec step = width.round(increment)
  spec length = width.round(period)
  spec game = RepeatingGame {
    start: first,
    rule: Rule { increment: step, period: length, width, restart, is_strict },
  }

  claim succeeds
    == (first.is_finite()
      and length.is_finite()
      and 0.0 < step.abs() < length
      and (if step > 0.0 { first <= length } else { first >= 0.0 })
      and (restart is :reset or width is not :f64))
  claim if succeeds {
    identical(result.game(), game)
      and identical(result.inputs(), Given { start, increment, period })
  }

  claim terminates

  stored_start = width.round(start)
  rule = Rule {
    increment: width.round(increment),
    period: width.round(period),
    width,
    restart,
    is_strict,
  }

  if refusal(stored_start, rule) is some(reason) { fail reason }

  proof if floats_are_standard() { stored_game_is_sound(game, start, increment, period) }
  follow(stored_start, rule, Given { start, increment, period })
}

fn follow(start: F64, rule: Rule, given: Given) -> RepeatingTimer {
  spec game = RepeatingGame { start, rule }

  proved require given.start.is_finite()
    and given.increment.is_finite()
    and given.period.is_finite()
  proved require if floats_are_standard() { game.is_sound() }
  claim identical(result.game(), game) and identical(result.given, given)

  var mark = Mark { frame: 0, firings: 0, value: start }
  var marks: List<Mark> = [mark], anchor = mark
  proof repeating_games.frame_steps(game, 0)
  for firings in 1..most_laps {
    invariant mark.firings == firings - 1
    invariant 0 <= mark.firings - anchor.firings <= mark.frame - anchor.frame
    invariant marks.size == mark.firings / laps_per_mark + 1
    invariant marks[0].frame == 0 and identical(marks[0].value, start)
    invariant every index, each in marks { each.firings == index * laps_per_mark }
    invariant if floats_are_standard() {
      begins_lap(game, mark.frame, mark.firings, mark.value)
        and begins_lap(game, anchor.frame, anchor.firings, anchor.value)
        and every each in marks { begins_lap(game, each.frame, each.firings, each.value) }
    }

    proof if floats_are_standard() { repeating_games.stays_sound(game, mark.frame) }
    lap = rule.lap(mark.value)
    proof if floats_are_standard() { lap_follows(game, mark.frame, mark.firings, mark.value, lap) }
    match lap {
      :fires(frames, value) => mark = Mark { frame: mark.frame_after(frames), firings, value }
      :freezes(Freeze { frame, value }) => {
        freeze = Freeze { frame: mark.frame_after(frame), value }
        return RepeatingTimer { freeze, cycle: none, rule, given, followed: mark.firings, marks }
      }
    }

    if firings % laps_per_mark == 0 { marks.push(mark) }

    // This is Brent's search, in which the anchor moves up each time that the firings double.
    if mark.value.bits() == anchor.value.bits() {
      frames = mark.frame - anchor.frame
      cycle = Cycle { from: anchor, frames, firings: firings - anchor.firings }
      return RepeatingTimer { freeze: none, cycle, rule, given, followed: firings, marks }
    }

    if firings >= 2 * anchor.firings { anchor = mark }
  }

  panic("a timer's laps should have come round by now")
}

// A lap has under 2^60 frames at 64 bits, where there are only two, and under 2^28 at 32 bits.
inline fn Mark.frame_after(self, frames: Frames) -> Frames {
  @frame.checked_add(frames) else panic("a timer should freeze or repeat before the largest frame")
}

fn refusal(start: F64, rule: Rule) -> RepeatingError? {
  if not start.is_finite() { return :start_not_finite }
  if not rule.increment.is_finite() { return :increment_not_finite }
  if not rule.period.is_finite() { return :period_not_finite }
  if rule.period <= 0.0 { return :period_not_above_zero }
  if rule.increment == 0.0 { return :increment_is_zero }
  if rule.increment.abs() >= rule.period { return :increment_too_large }
  if rule.increment > 0.0 and start > rule.period { return :start_past_firing }
  if rule.increment < 0.0 and start < 0.0 { return :start_past_firing }
  if rule.restart is :carry and rule.width is :f64 { return :carry_at_64_bits }
  none
}

// Returns what the timer holds at the end of this many frames, after any reset or carry.
pub fn RepeatingTimer.value_after(self, frames: Frames) -> F64 {
  // It's the loop's value, bit for bit.
  claim if floats_are_standard() { identical(result, @game().at(frames)) }

  claim terminates
  claim Rule.lap.calls.size <= 512

  @mark_on(frames).value
}

// Counts the firings up to this frame, including one that's on it.
pub fn RepeatingTimer.firings_after(self, frames: Frames) -> Int {
  claim if floats_are_standard() { result == @game().firings_by(frames) }
  claim 0 <= result <= frames

  claim terminates
  claim Rule.lap.calls.size <= 512

  @mark_on(frames).firings
}

// Returns the time that the timer has counted, minus the exact `start + frames * increment`,
// rounded once to an F64. It has counted its value and a period for each firing, which is negative
// if it counts down.
//
// Those are the three numbers as they were given. The drift includes what a reset throws away.
pub fn RepeatingTimer.drift_after(self, frames: Frames) -> F64 {
  // It's the true error of what the loop has counted, with one rounding.
  claim if floats_are_standard() and conversions_are_standard() {
    @game().has_drift(frames, result, @inputs().start, @inputs().increment, @inputs().period)
  }

  claim terminates
  claim Rule.lap.calls.size <= 512

  proof if floats_are_standard() { repeating_games.stays_sound(@game(), frames) }
  Mark { value, firings, .. } = @mark_on(frames)
  if not value.is_finite() { return value }

  proof floats.exact_has_sign(@given.start)
  proof floats.exact_has_sign(@given.increment)
  proof floats.exact_has_sign(@given.period)
  sums.wide_sum([
    sums.times(1, value),
    sums.times(firings, if @rule.increment > 0.0 { @given.period } else { -@given.period }),
    sums.times(1, -@given.start),
    sums.times(frames, -@given.increment),
  ])
}

fn RepeatingTimer.mark_on(self, frame: Frames) -> Mark {
  claim result.frame == frame
  claim if floats_are_standard() {
    identical(result.value, @game().at(frame)) and result.firings == @game().firings_by(frame)
  }

  proof if floats_are_standard() and @freeze is some(freeze) {
    repeating_games.acts_until_frozen(@game(), freeze.frame, freeze.value, frame)
  }

  cycle = @cycle else return @early_mark_on(frame)
  rounds = max(frame - cycle.from.frame, 0) / cycle.frames
  early_frame = frame - rounds * cycle.frames
  proof if floats_are_standard() {
    repeating_games.firings_rise(@game(), early_frame, cycle.from.frame + cycle.frames)
    repeating_games.comes_round(
      @game(),
      cycle.from.frame,
      cycle.frames,
      cycle.firings,
      early_frame,
      rounds,
    )
  }

  early = @early_mark_on(early_frame)
  Mark { frame, firings: early.firings + rounds * cycle.firings, value: early.value }
}

// The frame has to be before the end of the cycle, if there is one.
fn RepeatingTimer.early_mark_on(self, frame: Frames) -> Mark {
  spec game = @game()

  proved require if floats_are_standard() { game.firings_by(frame) <= @followed }
  claim result.frame == frame
  claim if floats_are_standard() {
    identical(result.value, game.at(frame)) and result.firings == game.firings_by(frame)
  }

  index = @marks.partition_point(each => each.frame <= frame) - 1
  proof if floats_are_standard() and @marks.get(index + 1) is some(next) {
    repeating_games.firing_is_first(game, next.firings, next.frame, frame)
  }

  var mark = @marks[index]
  for done in 0..laps_per_mark {
    invariant mark.frame <= frame and mark.firings == index * laps_per_mark + done
    invariant if floats_are_standard() { begins_lap(game, mark.frame, mark.firings, mark.value) }

    left = frame - mark.frame
    proof if floats_are_standard() { repeating_games.stays_sound(game, mark.frame) }
    lap = @rule.lap(mark.value)
    proof if floats_are_standard() { lap_follows(game, mark.frame, mark.firings, mark.value, lap) }
    if lap is :fires(frames, value) and frames <= left {
      mark = Mark { frame: mark.frame + frames, firings: mark.firings + 1, value }
    } else {
      proof if floats_are_standard() { is_within_lap(game, mark.frame, lap, left) }
      return Mark { frame, firings: mark.firings, value: @rule.value_in_lap(mark.value, left) }
    }
  }

  proof repeating_games.firings_rise(game, mark.frame, frame)
  standard.violated("every frame is soon after a mark")
}

// Finds the frame on which the timer fires for the kth time.
pub fn RepeatingTimer.firing(self, k: Ordinal) -> Firing {
  // It's the first frame by which the loop has fired k times. A firing is said never to come only
  // if the loop freezes with fewer, and to come too late only if the loop never freezes.
  claim if floats_are_standard() {
    match result {
      :at(frame) => @game().has_firing(k, frame)
      :freezes_first => @freeze is some(freeze) and @game().firings_by(freeze.frame) < k
      :after_largest_frame => @freeze is none and @game().firings_by(Int.max_value()) < k
    }
  }

  claim terminates
  claim Rule.lap.calls.size <= 512

  cycle = @cycle else return if k > @followed { :freezes_first } else { :at(@early_firing(k)) }
  rounds = max(k - 1 - cycle.from.firings, 0) / cycle.firings
  early_k = k - rounds * cycle.firings
  early_frame = @early_firing(early_k)
  frame = i128(rounds) * cycle.frames + early_frame
  proof if floats_are_standard() {
    firing_comes_round(@game(), cycle, early_k, early_frame, rounds)
    repeating_games.firing_is_first(@game(), k, frame, Int.max_value())
  }

  if frame > Int.max_value() { :after_largest_frame } else { :at(Int(frame)) }
}

// Returns the frame of one of the firings that were followed.
fn RepeatingTimer.early_firing(self, k: Ordinal) -> Frames {
  spec game = @game()

  proved require k <= @followed
  claim if floats_are_standard() { game.has_firing(k, result) }

  var mark = @marks[k / laps_per_mark]
  for done in 0..k % laps_per_mark {
    invariant mark.firings == k - k % laps_per_mark + done
    invariant if floats_are_standard() { begins_lap(game, mark.frame, mark.firings, mark.value) }

    proof if floats_are_standard() { repeating_games.stays_sound(game, mark.frame) }
    lap = @rule.lap(mark.value)
    proof if floats_are_standard() {
      lap_follows(game, mark.frame, mark.firings, mark.value, lap)
      if lap is :freezes(freeze) {
        freeze_is_after_every_firing(self, mark.frame + freeze.frame, freeze.value)
      }
    }

    :fires(frames, value) = lap else standard.violated("a lap always ends the same way")
    mark = Mark { frame: mark.frame_after(frames), firings: mark.firings + 1, value }
  }

  mark.frame
}
