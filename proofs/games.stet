// Ties a game to its model, and says what a freeze means for every other frame.

part of games

pub spec fn Game.is_sound(self) -> Bool {
  opaque

  floats_are_standard() and is_float(@start, @width) and is_float(@increment, @width)
}

pub proof fn stored_game_is_sound(start: F64, increment: F64, width: Width) {
  spec game = Game { start: width.round(start), increment: width.round(increment), width }

  require floats_are_standard(), game.start.is_finite(), game.increment.is_finite()

  claim game.is_sound()

  floats.storing(width, start)
  floats.storing(width, increment)
}

// A float's exact value, measured in the direction that the timer moves.
pub spec fn Game.height(self, float: F64) -> Int {
  if @increment < 0.0 { -exact(float) } else { exact(float) }
}

pub spec fn Game.overflow(self) -> F64 {
  if @increment < 0.0 { -F64.infinity() } else { F64.infinity() }
}

pub spec fn Game.has_model(self, model: Model) -> Bool {
  @is_sound()
    and model.is_valid()
    and model.fraction_bits == widths.fraction_bits(@width)
    and model.start == @height(@start)
    and model.increment() == @height(@increment)
}

// Whether a float is what a game holds when its model is at this number.
pub spec fn Game.holds(self, float: F64, number: Int) -> Bool {
  if number >= range_of(@width) { return identical(float, @overflow()) }

  is_float(float, @width) and @height(float) == number
}

proof fn adds_as_model_does(game: Game, model: Model, float: F64, number: Int) {
  require game.has_model(model), game.holds(float, number), model.is_float(number)
  claim game.holds(widths.add(game.width, float, game.increment), model.next(number))

  width = game.width
  floats.adding(width, float, game.increment)
  models.step_is_near_increment(model, number)
  if number < range_of(width) {
    sum = exact(float) + exact(game.increment)
    rounding.rounding_is_symmetric(sum, size_of(width))
    rounding.multiples_add(exact(float), exact(game.increment), least_of(width))
    floats.rounding_gives_float(widths.add(width, float, game.increment), sum, width)
  }
}

pub proof fn follows_model(game: Game, model: Model, frame: Int) {
  require game.has_model(model), frame >= 0
  decreases frame
  claim game.holds(game.at(frame), model.at(frame)) and not game.at(frame).is_nan()

  if frame > 0 {
    follows_model(game, model, frame - 1)
    adds_as_model_does(game, model, game.at(frame - 1), model.at(frame - 1))
  }
}

pub proof fn overflow_is_highest(game: Game) {
  claim game.height(game.overflow()) == two_to(4000) > range_of(game.width)

  floats.exact_has_sign(game.overflow())
  floats.width_has_limits(game.width)
}

pub proof fn never_turns_back(game: Game, model: Model, early: Int, late: Int) {
  require game.has_model(model), 0 <= early <= late
  claim game.height(game.at(early)) <= game.height(game.at(late))
  claim not game.at(early).is_nan() and not game.at(late).is_nan()

  follows_model(game, model, early)
  follows_model(game, model, late)
  models.never_turns_back(model, early, late)
  overflow_is_highest(game)
}

// Whether this frame is the last that changes the timer.
pub spec fn Game.freezes(self, frame: Int, value: F64) -> Bool {
  frame >= 0
    and identical(@at(frame), value)
    and (frame == 0 or @changes_on(frame))
    and not @changes_on(frame + 1)
}

pub proof fn frame_adds(game: Game, frame: Int) {
  require frame >= 0
  claim identical(game.at(frame + 1), widths.add(game.width, game.at(frame), game.increment))
  claim identical(game.at(0), game.start)
}

pub proof fn stays_frozen(game: Game, frozen: Int, frame: Int) {
  require 0 <= frozen <= frame, not game.changes_on(frozen + 1)
  decreases frame
  claim identical(game.at(frame), game.at(frozen))

  if frozen < frame { stays_frozen(game, frozen, frame - 1) }
}

pub proof fn changes_until_frozen(game: Game, frozen: Int, value: F64, frame: Int) {
  require game.freezes(frozen, value), frame >= 1
  claim game.changes_on(frame) == (frame <= frozen)

  if frame <= frozen and not game.changes_on(frame) { stays_frozen(game, frame - 1, frozen - 1) }
}

// Adding zero can only change a zero's sign, and only once.
pub proof fn zero_freezes(game: Game) {
  require game.is_sound(), game.increment == 0.0
  claim not game.changes_on(2) and game.at(1) == game.start

  adds_zero(game.width, game.start, game.increment)
  adds_zero(game.width, game.at(1), game.increment)
}

proof fn adds_zero(width: Width, float: F64, zero: F64) {
  require floats_are_standard(), is_float(float, width), is_float(zero, width), zero == 0.0

  spec sum = widths.add(width, float, zero)

  claim is_float(sum, width) and sum == float
  claim identical(sum, if float == 0.0 and zero.bits() == 0 { 0.0 } else { float })

  floats.adding(width, float, zero)
  floats.exact_has_sign(zero)
  floats.exact_has_sign(float)
  floats.exact_keeps_order(sum, float)
}

pub spec fn Game.step_after(self, frame: Int) -> Int { exact(@at(frame + 1)) - exact(@at(frame)) }

// Whether a frame's value is where steps of this exact size would lead from an earlier one's.
pub spec fn Game.is_steps_from(self, first: Int, frame: Int, step: Int) -> Bool {
  @at(frame).is_finite() == @at(first).is_finite()
    and exact(@at(frame)) == exact(@at(first)) + (frame - first) * step
}

// Whether all the steps between two frames are equal.
pub spec fn Game.is_stretch(self, first: Int, last: Int) -> Bool {
  opaque

  every frame in first..=last { @is_steps_from(first, frame, @step_after(first)) }
}

pub proof fn one_frame_is_stretch(game: Game, frame: Int) { claim game.is_stretch(frame, frame) }

pub proof fn frozen_is_stretch(game: Game, frozen: Int, first: Int, last: Int) {
  require 0 <= frozen <= first, not game.changes_on(frozen + 1)
  claim game.is_stretch(first, last)

  stays_frozen(game, frozen, first)
  prove every frame in first..=last {
    game.is_steps_from(first, frame, game.step_after(first))
  } by {
    stays_frozen(game, frozen, frame)
  }
}
