// A lap ends where its plain timer crosses the threshold, or else where that timer freezes.

part of laps

// Whether a game's first lap ends this way.
pub spec fn is_first_lap(game: RepeatingGame, lap: Lap) -> Bool {
  match lap {
    :fires(frames, value) => game.firings_by(frames - 1) == 0
      and game.firings_by(frames) == 1
      and identical(game.at(frames), value)
    :freezes(freeze) =>
      game.firings_by(freeze.frame) == 0 and game.freezes(freeze.frame, freeze.value)
  }
}

// A timer never turns back, so if its first sum doesn't fire, its start is short of the threshold.
proof fn starts_short(game: RepeatingGame) {
  require game.is_sound(), game.firings_by(1) == 0
  claim not meets(game.plain(), game.rule.threshold(), 0) and not game.rule.period.is_nan()

  repeating_games.starts_as_plain(game)
  repeating_games.frame_steps(game, 0)
  crossings.frames_are_in_order(game.plain(), 0, 1)
}

proof fn fires_on_crossing(game: RepeatingGame, frames: Frames) {
  spec plain = game.plain()
  spec threshold = game.rule.threshold()

  require frames >= 1, meets(plain, threshold, frames)
  require every frame in 0..frames { not meets(plain, threshold, frame) }

  claim is_first_lap(game, :fires(frames, game.rule.restarted(plain.at(frames))))

  repeating_games.waits_for_plain(game, frames - 1)
  repeating_games.is_plain_until_firing(game, frames - 1)
}

proof fn freezes_as_plain(game: RepeatingGame, freeze: Freeze) {
  spec plain = game.plain()

  require plain.freezes(freeze.frame, freeze.value)
  require every frame in 0..=freeze.frame + 1 { not meets(plain, game.rule.threshold(), frame) }

  claim is_first_lap(game, :freezes(freeze))

  before = max(freeze.frame - 1, 0)
  repeating_games.waits_for_plain(game, freeze.frame + 1)
  repeating_games.is_plain_until_firing(game, before)
  repeating_games.is_plain_until_firing(game, freeze.frame)
}
