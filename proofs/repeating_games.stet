// How a repeating game follows a plain one within a lap, and repeats itself after a cycle.

part of repeating_games

// The start may be an overflow, since a lap can begin with one.
pub spec fn RepeatingGame.is_sound(self) -> Bool {
  opaque

  floats_are_standard()
    and is_float(@rule.increment, @rule.width)
    and is_float(@rule.period, @rule.width)
    and @rule.increment != 0.0
    and @rule.period > 0.0
    and @can_hold(@start)
}

spec fn RepeatingGame.can_hold(self, value: F64) -> Bool {
  is_float(value, @rule.width) or value == @plain().overflow()
}

// The same timer, if it never fired.
pub spec fn RepeatingGame.plain(self) -> Game {
  Game { start: @start, increment: @rule.increment, width: @rule.width }
}

// The game that starts with what this one holds on some frame.
pub spec fn RepeatingGame.from(self, frame: Int) -> RepeatingGame {
  RepeatingGame { start: @at(frame), rule: @rule }
}

// Whether this frame is the last on which the timer fires or changes.
pub spec fn RepeatingGame.freezes(self, frame: Int, value: F64) -> Bool {
  frame >= 0
    and identical(@at(frame), value)
    and (frame == 0 or @acts_on(frame))
    and not @acts_on(frame + 1)
}

pub proof fn frame_steps(game: RepeatingGame, frame: Int) {
  require frame >= 0

  spec sum = widths.add(game.rule.width, game.at(frame), game.rule.increment)

  claim identical(game.at(frame + 1), game.settled(sum)) and identical(game.at(0), game.start)
  claim game.firings_by(frame + 1) == game.firings_by(frame) + Int(game.fires_at(sum))
}

pub proof fn firings_rise(game: RepeatingGame, early: Int, late: Int) {
  require 0 <= early <= late
  decreases late
  claim game.firings_by(early) <= game.firings_by(late)

  if early < late { firings_rise(game, early, late - 1) }
}

// What comes after a frame depends only on the value that it holds.
pub proof fn goes_on_from(game: RepeatingGame, frame: Int, more: Int) {
  require frame >= 0, more >= 0
  decreases more
  claim identical(game.at(frame + more), game.from(frame).at(more))
  claim game.firings_by(frame + more) == game.firings_by(frame) + game.from(frame).firings_by(more)

  if more > 0 { goes_on_from(game, frame, more - 1) }
}

// A sum can only overflow on the side of zero that both of its numbers are on.
proof fn sum_is_float(width: Width, a: F64, b: F64) {
  require floats_are_standard(), is_float(a, width), is_float(b, width)

  spec sum = widths.add(width, a, b)

  claim is_float(sum, width)
    or (sum == F64.infinity() and a > 0.0 and b > 0.0)
    or (sum == -F64.infinity() and a < 0.0 and b < 0.0)

  total = exact(a) + exact(b)
  floats.adding(width, a, b)
  floats.exact_has_sign(a)
  floats.exact_has_sign(b)
  rounding.multiples_add(exact(a), exact(b), least_of(width))
  floats.rounding_gives_float(sum, total, width)
  if a <= 0.0 {
    rounding.rounding_keeps_order(total, exact(b), size_of(width))
  }

  if b <= 0.0 {
    rounding.rounding_keeps_order(total, exact(a), size_of(width))
  }

  if a >= 0.0 {
    rounding.rounding_keeps_order(exact(b), total, size_of(width))
  }

  if b >= 0.0 {
    rounding.rounding_keeps_order(exact(a), total, size_of(width))
  }
}

proof fn overflow_stays(width: Width, overflow: F64, b: F64) {
  require floats_are_standard(), overflow.abs() == F64.infinity(), is_float(b, width)
  claim widths.add(width, overflow, b) == overflow

  floats.adding(width, overflow, b)
}

proof fn zero_and_opposite_are_floats(width: Width, float: F64) {
  require is_float(float, width)
  claim is_float(0.0, width) and is_float(-float, width)

  floats.exact_has_sign(float)
  floats.exact_has_sign(0.0)
  rounding.rounding_is_symmetric(exact(float), size_of(width))
}

proof fn step_can_be_held(game: RepeatingGame, value: F64) {
  spec width = game.rule.width
  spec sum = widths.add(width, value, game.rule.increment)

  require game.is_sound(), game.can_hold(value)

  claim game.can_hold(game.settled(sum))

  back = if game.rule.increment > 0.0 { -game.rule.period } else { game.rule.period }
  zero_and_opposite_are_floats(width, game.rule.period)
  if value.is_finite() {
    sum_is_float(width, value, game.rule.increment)
  } else {
    overflow_stays(width, value, game.rule.increment)
  }

  if sum.is_finite() { sum_is_float(width, sum, back) } else { overflow_stays(width, sum, back) }
}

pub proof fn stays_sound(game: RepeatingGame, frame: Int) {
  require game.is_sound(), frame >= 0
  decreases frame
  claim game.from(frame).is_sound() and not game.at(frame).is_nan()

  frame_steps(game, max(frame - 1, 0))
  if frame > 0 {
    stays_sound(game, frame - 1)
    step_can_be_held(game, game.at(frame - 1))
  }
}

// A game that doesn't fire at once has a start that a plain timer takes just as it is.
pub proof fn starts_as_plain(game: RepeatingGame) {
  spec width = game.rule.width

  require game.is_sound(), game.firings_by(1) == 0

  claim game.plain().is_sound() and game.start.is_finite() and game.rule.increment.is_finite()
  claim identical(width.round(game.start), game.start)
  claim identical(width.round(game.rule.increment), game.rule.increment)

  unfold game.is_sound()
  if not game.start.is_finite() { overflow_stays(width, game.start, game.rule.increment) }
  float_is_stored_as_it_is(width, game.start)
}

proof fn float_is_stored_as_it_is(width: Width, float: F64) {
  require floats_are_standard(), is_float(float, width)
  claim identical(width.round(float), float)

  floats.storing(width, float)
  floats.exact_keeps_order(width.round(float), float)
  prove identical(width.round(0.0), 0.0) and identical(width.round(-0.0), -0.0)
}

pub proof fn is_plain_until_firing(game: RepeatingGame, frame: Int) {
  require frame >= 0, game.firings_by(frame) == 0
  decreases frame
  claim identical(game.at(frame), game.plain().at(frame))
  claim game.fires_on(frame + 1) == game.fires_at(game.plain().at(frame + 1))

  if frame > 0 { is_plain_until_firing(game, frame - 1) }
}

pub proof fn waits_for_plain(game: RepeatingGame, frame: Int) {
  require frame >= 0, every done in 1..=frame { not game.fires_at(game.plain().at(done)) }
  decreases frame
  claim game.firings_by(frame) == 0

  if frame > 0 {
    waits_for_plain(game, frame - 1)
    is_plain_until_firing(game, frame - 1)
  }
}

// A timer that does nothing on one frame does nothing ever after.
pub proof fn stays_frozen(game: RepeatingGame, frozen: Int, frame: Int) {
  require 0 <= frozen <= frame, not game.acts_on(frozen + 1)
  decreases frame
  claim identical(game.at(frame), game.at(frozen)) and not game.acts_on(frame + 1)
  claim game.firings_by(frame) == game.firings_by(frozen)

  if frozen < frame { stays_frozen(game, frozen, frame - 1) }
}

pub proof fn acts_until_frozen(game: RepeatingGame, frozen: Int, value: F64, frame: Int) {
  require game.freezes(frozen, value), frame >= 0
  claim frame == 0 or game.acts_on(frame) == (frame <= frozen)
  claim game.firings_by(frame) <= game.firings_by(frozen)
  claim if frame >= frozen { identical(game.at(frame), value) }

  // If it had been still on an earlier frame, it would have stayed so.
  if frame > frozen {
    stays_frozen(game, frozen, frame - 1)
  } else if frame > 0 and not game.acts_on(frame) {
    stays_frozen(game, frame - 1, frozen - 1)
  }
}

// Whether the value on frame `from` comes round again after so many frames and firings.
pub spec fn RepeatingGame.repeats(self, from: Int, frames: Int, firings: Int) -> Bool {
  from >= 0
    and frames >= firings >= 1
    and identical(@at(from + frames), @at(from))
    and @firings_by(from + frames) == @firings_by(from) + firings
}

pub proof fn comes_round(
  game: RepeatingGame,
  from: Int,
  frames: Int,
  firings: Int,
  frame: Int,
  rounds: Int,
) {
  require game.repeats(from, frames, firings), rounds >= 0, rounds == 0 or frame >= from
  decreases rounds
  claim identical(game.at(frame + rounds * frames), game.at(frame))
  claim game.firings_by(frame + rounds * frames) == game.firings_by(frame) + rounds * firings

  if rounds > 0 {
    comes_round(game, from, frames, firings, frame + frames, rounds - 1)
    goes_on_from(game, from, frame - from)
    goes_on_from(game, from + frames, frame - from)
  }
}

// If it froze, it would have only so many firings, and enough rounds have more.
pub proof fn never_freezes(game: RepeatingGame, from: Int, frames: Int, firings: Int, frame: Int) {
  require game.repeats(from, frames, firings), frame >= 1
  claim game.acts_on(frame)

  comes_round(game, from, frames, firings, from, frame)
  if not game.acts_on(frame) { stays_frozen(game, frame - 1, from + frame * frames) }
}

// Whether the timer fires on this frame for the kth time.
pub spec fn RepeatingGame.has_firing(self, k: Int, frame: Int) -> Bool {
  frame >= 1 and @firings_by(frame) == k and @firings_by(frame - 1) == k - 1
}

pub proof fn firing_is_first(game: RepeatingGame, k: Int, firing: Int, frame: Int) {
  require game.has_firing(k, firing), frame >= 0
  claim (game.firings_by(frame) >= k) == (frame >= firing)

  // The count never falls, on either side of the firing.
  if frame >= firing {
    firings_rise(game, firing, frame)
  } else {
    firings_rise(game, frame, firing - 1)
  }
}
