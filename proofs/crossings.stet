// A timer never turns back, so the frames that meet a threshold are all together.

import ../course { Course, has_passed, model_of }
import ../games { Game }
import ../thresholds { Threshold }
import ./floats

// A frame's value is between those of any frames on either side of it.
pub proof fn frames_are_in_order(game: Game, early: Int, late: Int) {
  require game.is_sound(), 0 <= early <= late
  claim if game.increment < 0.0 {
    game.at(early) >= game.at(late)
  } else {
    game.at(early) <= game.at(late)
  }

  if game.increment == 0.0 {
    games.zero_freezes(game)
    games.stays_frozen(game, 1, max(early, 1))
    games.stays_frozen(game, 1, max(late, 1))
  } else {
    course.game_has_model(game)
    games.never_turns_back(game, model_of(game), early, late)
    floats.exact_keeps_order(game.at(early), game.at(late))
  }
}

pub spec fn meets(game: Game, threshold: Threshold, frame: Int) -> Bool {
  threshold.is_met_by(game.at(frame))
}

pub proof fn none_meets_between(game: Game, threshold: Threshold, last: Int) {
  require game.is_sound(),
    last >= 0,
    not meets(game, threshold, 0),
    not meets(game, threshold, last)
  claim every frame in 0..=last { not meets(game, threshold, frame) } by {
    frames_are_in_order(game, 0, frame)
    frames_are_in_order(game, frame, last)
  }
}

pub proof fn none_ever_meets(game: Game, threshold: Threshold, freeze: Int) {
  require game.is_sound(), freeze >= 0, not game.changes_on(freeze + 1)
  require not meets(game, threshold, 0), not meets(game, threshold, freeze)
  claim every frame in 0..=Int.max_value() { not meets(game, threshold, frame) } by {
    none_meets_between(game, threshold, freeze)
    games.stays_frozen(game, freeze, max(frame, freeze))
  }
}

// A threshold that's only met later faces the way that the timer goes.
pub proof fn meeting_is_passing(game: Game, threshold: Threshold, later: Int, frame: Int) {
  spec limit = threshold.limit()
  spec is_inclusive = threshold is :at_least(_) | :at_most(_)

  require game.is_sound(), later >= 0, frame >= 0
  require not meets(game, threshold, 0), meets(game, threshold, later)

  claim meets(game, threshold, frame) == has_passed(game, limit, is_inclusive, frame)

  frames_are_in_order(game, 0, later)
  frames_are_in_order(game, 0, frame)
  floats.exact_keeps_order(game.at(frame), limit)
}

// What a passing says about the threshold that it was found for.
pub proof fn passing_meets(charted: Course, game: Game, freeze: Int, threshold: Threshold) {
  spec passing = charted.passing(threshold.limit(), threshold is :at_least(_) | :at_most(_))
  spec short = passing.frames(freeze).0
  spec past = passing.frames(freeze).1

  require game.is_sound(), charted.describes(game, freeze), game.freezes(freeze, game.at(freeze))
  require not meets(game, threshold, 0), meets(game, threshold, freeze)

  claim every frame in 0..=short { not meets(game, threshold, frame) }
  claim meets(game, threshold, past)

  meeting_is_passing(game, threshold, freeze, 0)
  course.passing_is_right(
    charted,
    game,
    freeze,
    threshold.limit(),
    threshold is :at_least(_) | :at_most(_),
  )
  none_meets_between(game, threshold, short)
}
