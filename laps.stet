// Follows a repeating timer for one lap, which ends when it next fires or freezes. Until then it's
// a plain timer.

part proofs/laps

import ./games
import ./plain_timer { Frames, Freeze, Timer }
import ./proofs/crossings { meets }
import ./repeating_games { RepeatingGame }
import ./standard { floats_are_standard }
import ./thresholds { Threshold }
import ./widths { Width }

// A lap of up to this many frames is quicker to add up than to leap across.
const short_lap = 32

// What a timer does when it fires. A reset sets it to 0.0, or to the period if it counts down. A
// carry moves it back by the period, and so keeps what it overshot.
pub type Restart = reset | carry

// What a repeating timer does on each frame. Both numbers are floats of the width.
pub data Rule { increment: F64, period: F64, width: Width, restart: Restart, is_strict: Bool }

// How a lap ends: with a firing after so many frames, which leaves a value, or with a freeze. Both
// count frames from the start of the lap.
pub type Lap = fires(Frames, F64) | freezes(Freeze)

pub inline fn Rule.lap(self, start: F64) -> Lap {
  spec game = RepeatingGame { start, rule: self }

  proved require if floats_are_standard() { game.is_sound() }
  claim if result is :fires(frames, _) { frames >= 1 }
  claim if floats_are_standard() { is_first_lap(game, result) }

  threshold = @threshold()

  // A carry can leave an infinity, which a plain timer would refuse. That lap ends here.
  var sum = start
  for frames in 1..short_lap + 1 {
    invariant identical(sum, game.at(frames - 1)) and game.firings_by(frames - 1) == 0

    proof repeating_games.frame_steps(game, frames - 1)
    sum = widths.add(@width, sum, @increment)
    if threshold.is_met_by(sum) { return :fires(frames, @restarted(sum)) }
  }

  proof repeating_games.firings_rise(game, 1, short_lap)
  @long_lap(start)
}

fn Rule.long_lap(self, start: F64) -> Lap {
  spec game = RepeatingGame { start, rule: self }

  proved require if floats_are_standard() { game.is_sound() and game.firings_by(1) == 0 }
  claim if result is :fires(frames, _) { frames >= 1 }
  claim if floats_are_standard() { is_first_lap(game, result) }

  timer = @plain_timer(start)
  proof if floats_are_standard() { starts_short(game) }
  crossing = timer.crossing(@threshold()) catch _ { standard.violated("a period is a number") }
  match crossing {
    :at(0) => standard.violated("a lap that starts at its threshold fires at once")
    :at(frames) => {
      proof if floats_are_standard() { fires_on_crossing(game, frames) }
      :fires(frames, @restarted(timer.value_after(frames)))
    }
    :freezes_short | :moves_away => {
      proof if floats_are_standard() { freezes_as_plain(game, timer.freeze) }
      :freezes(timer.freeze)
    }
  }
}

// Returns the value this many frames into a lap, which mustn't have fired by then.
pub fn Rule.value_in_lap(self, start: F64, frames: Frames) -> F64 {
  spec game = RepeatingGame { start, rule: self }

  proved require if floats_are_standard() { game.is_sound() and game.firings_by(frames) == 0 }
  claim if floats_are_standard() { identical(result, game.at(frames)) }

  if frames == 0 { return start }

  proof repeating_games.firings_rise(game, 1, frames)
  proof if floats_are_standard() { repeating_games.is_plain_until_firing(game, frames) }
  @plain_timer(start).value_after(frames)
}

fn Rule.plain_timer(self, start: F64) -> Timer {
  spec game = RepeatingGame { start, rule: self }

  proved require if floats_are_standard() { game.is_sound() and game.firings_by(1) == 0 }
  claim if floats_are_standard() { identical(result.game(), game.plain()) }

  proof if floats_are_standard() { repeating_games.starts_as_plain(game) }
  Timer.new(start, @increment, @width) catch _ {
    standard.violated("a lap that doesn't fire at once has a finite start")
  }
}

inline fn Rule.threshold(self) -> Threshold {
  if @increment > 0.0 {
    if @is_strict { :above(@period) } else { :at_least(@period) }
  } else {
    if @is_strict { :below(0.0) } else { :at_most(0.0) }
  }
}

// Returns what's held after a sum has fired.
inline fn Rule.restarted(self, sum: F64) -> F64 {
  counts_up = @increment > 0.0
  match @restart {
    :reset => if counts_up { 0.0 } else { @period }
    :carry => widths.add(@width, sum, if counts_up { -@period } else { @period })
  }
}
