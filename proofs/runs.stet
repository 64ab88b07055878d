// The frames along a line are a run of equal steps.

part of course

// Whether a frame is on the part of a line that gives its exact value.
spec fn Course.is_on_line(self, level: Int, side: Int, model: Model, frame: Int) -> Bool {
  offset = @offset_on(level, side, model, frame)
  @has_line(level, side)
    and (if side < 0 { 0 } else { model.stride(level) }) < offset < model.size()
}

proof fn line_gives_height(
  course: Course,
  game: Game,
  freeze: Int,
  level: Int,
  side: Int,
  frame: Int,
) {
  spec model = model_of(game)
  spec places = model.size() + course.offset_on(level, side, model, frame)

  require course.describes(game, freeze), 1 <= frame < outward.horizon
  require course.is_on_line(level, side, model, frame)

  claim model.at(frame) == (if side < 0 { -places } else { places }) * model.place(level)
  claim game.at(frame).is_finite() and game.height(game.at(frame)) == model.at(frame)

  frame_fits_line(course, game, freeze, level, side, frame)
  games.follows_model(game, model, frame)
  models.level_ends(model, level)
  models.value_is_float(model, level, places)
}

proof fn line_is_run(
  course: Course,
  game: Game,
  freeze: Int,
  level: Int,
  side: Int,
  first: Int,
  last: Int,
) {
  spec model = model_of(game)

  require course.describes(game, freeze), 1 <= first < last < outward.horizon
  require course.is_on_line(level, side, model, first), course.is_on_line(level, side, model, last)

  claim game.is_run(first, last)

  stride = model.stride(level)
  rise = stride * model.place(level)
  step = if game.increment < 0.0 { -rise } else { rise }
  prove every frame in first..=last { game.is_steps_from(first, frame, step) } by {
    mul_monotonic(first, frame, stride)
    mul_monotonic(frame, last, stride)
    line_gives_height(course, game, freeze, level, side, first)
    line_gives_height(course, game, freeze, level, side, frame)
    prove model.at(frame) == model.at(first) + (frame - first) * rise
  }

  prove game.is_steps_from(first, first + 1, step)
  prove game.step_after(first) == step
  unfold game.is_run(first, last)
}

proof fn level_gives_run(course: Course, game: Game, freeze: Int, level: Int, frame: Int) {
  spec time = frame - course.origin

  require course.describes(game, freeze), 1 <= frame <= 1 << 58, -2 <= level <= 65
  require course.levels().level_after(time.abs()) <= level + 1

  claim if course.steps_on_level(level, time) is some(steps) { game.is_run(frame, frame + steps) }

  side = if time < 0 { -1 } else { 0 }
  games.one_frame_is_run(game, frame)
  if course.steps_on_level(level, time) is some(steps) and steps > 0 {
    frame_fits_line(course, game, freeze, level, side, frame)
    line_is_run(course, game, freeze, level, side, frame, frame + steps)
  }
}

pub proof fn lines_give_run(course: Course, game: Game, freeze: Int, frame: Int) {
  require course.describes(game, freeze), 1 <= frame <= 1 << 58
  claim game.is_run(frame, frame + course.steps_along_line(frame))

  likely = course.levels().level_after((frame - course.origin).abs())
  games.one_frame_is_run(game, frame)
  level_gives_run(course, game, freeze, likely, frame)
  level_gives_run(course, game, freeze, likely + 1, frame)
  level_gives_run(course, game, freeze, likely - 1, frame)
}
