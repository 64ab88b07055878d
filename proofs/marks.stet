// What a repeating timer's marks say about its loop, and how one lap leads to the next.

part of repeating

spec fn RepeatingTimer.is_followed(self) -> Bool {
  game = @game()
  game.is_sound()
    and (every mark in @marks { begins_lap(game, mark.frame, mark.firings, mark.value) })
    and (if @freeze is some(freeze) {
      game.freezes(freeze.frame, freeze.value) and game.firings_by(freeze.frame) == @followed
    })
    and (if @cycle is some(cycle) { has_cycle(game, cycle) })
}

spec fn has_cycle(game: RepeatingGame, cycle: Cycle) -> Bool {
  game.repeats(cycle.from.frame, cycle.frames, cycle.firings)
    and game.firings_by(cycle.from.frame) == cycle.from.firings
}

// Whether a frame is the start or a firing, and has this count and this value.
spec fn begins_lap(game: RepeatingGame, frame: Int, firings: Int, value: F64) -> Bool {
  identical(game.at(frame), value)
    and if firings == 0 { frame == 0 } else { game.has_firing(firings, frame) }
}

proof fn stored_game_is_sound(game: RepeatingGame, start: F64, increment: F64, period: F64) {
  spec width = game.rule.width

  require floats_are_standard(), identical(game.start, width.round(start)), game.start.is_finite()
  require identical(game.rule.increment, width.round(increment)), game.rule.increment.is_finite()
  require identical(game.rule.period, width.round(period)), game.rule.period.is_finite()
  require game.rule.increment != 0.0, game.rule.period > 0.0

  claim game.is_sound() and begins_lap(game, 0, 0, game.start)

  floats.storing(width, start)
  floats.storing(width, increment)
  floats.storing(width, period)
}

// The first lap of the game that starts from a frame is the whole game's next.
proof fn lap_follows(game: RepeatingGame, frame: Int, firings: Int, value: F64, lap: Lap) {
  require begins_lap(game, frame, firings, value), laps.is_first_lap(game.from(frame), lap)
  claim if lap is :fires(frames, next) { begins_lap(game, frame + frames, firings + 1, next) }
  claim if lap is :freezes(freeze) {
    game.freezes(frame + freeze.frame, freeze.value)
      and game.firings_by(frame + freeze.frame) == firings
  }

  last = match lap {
    :fires(frames, _) => frames
    :freezes(freeze) => freeze.frame
  }

  repeating_games.frame_steps(game, max(frame - 1, 0))
  repeating_games.goes_on_from(game, frame, max(last - 1, 0))
  repeating_games.goes_on_from(game, frame, last + 1)
}

proof fn is_within_lap(game: RepeatingGame, frame: Int, lap: Lap, left: Int) {
  require frame >= 0, left >= 0, laps.is_first_lap(game.from(frame), lap)
  require if lap is :fires(frames, _) { left < frames }
  claim game.from(frame).firings_by(left) == 0
  claim game.firings_by(frame + left) == game.firings_by(frame)
  claim identical(game.at(frame + left), game.from(frame).at(left))

  match lap {
    :fires(frames, _) => repeating_games.firings_rise(game.from(frame), left, frames - 1)
    :freezes(freeze) =>
      repeating_games.acts_until_frozen(game.from(frame), freeze.frame, freeze.value, left)
  }
}

// No lap that was followed to a firing can end in a freeze.
proof fn freeze_is_after_every_firing(timer: RepeatingTimer, frozen: Int, value: F64) {
  spec game = timer.game()

  require timer.is_followed(), game.freezes(frozen, value)

  claim timer.cycle is none and game.firings_by(frozen) >= timer.followed

  if timer.cycle is some(cycle) {
    repeating_games.never_freezes(game, cycle.from.frame, cycle.frames, cycle.firings, frozen + 1)
  }

  if timer.freeze is some(freeze) {
    repeating_games.acts_until_frozen(game, frozen, value, freeze.frame)
  }
}

// A firing that's within the cycle comes again on each round.
proof fn firing_comes_round(game: RepeatingGame, cycle: Cycle, k: Int, frame: Int, rounds: Int) {
  require has_cycle(game, cycle), game.has_firing(k, frame)
  require rounds == 0 or (rounds > 0 and k > cycle.from.firings)
  claim game.has_firing(k + rounds * cycle.firings, frame + rounds * cycle.frames)

  from = cycle.from.frame

  // Both the firing's frame and the one before it come round.
  repeating_games.comes_round(game, from, cycle.frames, cycle.firings, frame - 1, rounds)
  repeating_games.comes_round(game, from, cycle.frames, cycle.firings, frame, rounds)
}

// What a timer's freeze, or its lack of one, means for any frame.
internal proof fn freeze_is_right(timer: RepeatingTimer, frame: Int) {
  spec game = timer.game()

  require floats_are_standard(), frame >= 1

  claim game.acts_on(frame) == not (timer.freeze is some(freeze) and frame > freeze.frame)
  claim if timer.freeze is some(freeze) {
    game.firings_by(frame) <= game.firings_by(freeze.frame)
      and (frame < freeze.frame or identical(game.at(frame), freeze.value))
  }

  if timer.freeze is some(freeze) {
    repeating_games.acts_until_frozen(game, freeze.frame, freeze.value, frame)
  }

  if timer.cycle is some(cycle) {
    repeating_games.never_freezes(game, cycle.from.frame, cycle.frames, cycle.firings, frame)
  }
}
