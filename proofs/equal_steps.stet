// The frames along a line are a stretch of equal steps, and a timer has few stretches.

part of course

// Whether a frame is on the part of a line that gives its exact value.
spec fn Course.is_on_line(self, level: Int, side: Int, model: Model, frame: Int) -> Bool {
  offset = @offset_on(level, side, model, frame)
  @has_line(level, side)
    and (if side < 0 { 0 } else { model.stride(level) }) < offset < model.size()
}

proof fn line_gives_height(
  course: Course,
  game: Game,
  freeze: Int,
  level: Int,
  side: Int,
  frame: Int,
) {
  spec model = model_of(game)
  spec places = model.size() + course.offset_on(level, side, model, frame)

  require course.describes(game, freeze), 1 <= frame < outward.horizon
  require course.is_on_line(level, side, model, frame)

  claim model.at(frame) == (if side < 0 { -places } else { places }) * model.place(level)
  claim game.at(frame).is_finite() and game.height(game.at(frame)) == model.at(frame)

  frame_fits_line(course, game, freeze, level, side, frame)
  games.follows_model(game, model, frame)
  models.level_ends(model, level)
  models.value_is_float(model, level, places)
}

proof fn line_is_stretch(
  course: Course,
  game: Game,
  freeze: Int,
  level: Int,
  side: Int,
  first: Int,
  last: Int,
) {
  spec model = model_of(game)

  require course.describes(game, freeze), 1 <= first < last < outward.horizon
  require course.is_on_line(level, side, model, first), course.is_on_line(level, side, model, last)

  claim game.is_stretch(first, last)

  stride = model.stride(level)
  rise = stride * model.place(level)
  step = if game.increment < 0.0 { -rise } else { rise }
  prove every frame in first..=last { game.is_steps_from(first, frame, step) } by {
    line_gives_height(course, game, freeze, level, side, first)
    line_gives_height(course, game, freeze, level, side, frame)
  }
}

proof fn level_gives_stretch(course: Course, game: Game, freeze: Int, level: Int, frame: Int) {
  spec time = frame - course.origin

  require course.describes(game, freeze), 1 <= frame <= 1 << 58, -2 <= level <= 65
  require course.levels().level_after(time.abs()) <= level + 1

  claim if course.steps_on_level(level, time) is some(steps) {
    game.is_stretch(frame, frame + steps)
  }

  side = if time < 0 { -1 } else { 0 }
  if course.steps_on_level(level, time) is some(steps) and steps > 0 {
    frame_fits_line(course, game, freeze, level, side, frame)
    line_is_stretch(course, game, freeze, level, side, frame, frame + steps)
  }
}

pub proof fn lines_give_stretch(course: Course, game: Game, freeze: Int, frame: Int) {
  require course.describes(game, freeze), 1 <= frame <= 1 << 58
  claim game.is_stretch(frame, frame + course.steps_along_line(frame))

  likely = course.levels().level_after((frame - course.origin).abs())
  level_gives_stretch(course, game, freeze, likely, frame)
  level_gives_stretch(course, game, freeze, likely + 1, frame)
  level_gives_stretch(course, game, freeze, likely - 1, frame)
}

// How many stretches there are from a frame up to the freeze.
pub spec fn Course.stretches_from(self, frame: Int, freeze: Int) -> Int {
  opaque

  decreases max(freeze - frame, 0)
  claim result >= 0

  if not 0 <= frame < freeze <= 1 << 58 { return 0 }

  1 + @stretches_from(frame + 1 + if frame == 0 { 0 } else { @steps_along_line(frame) }, freeze)
}

// The power of two at which a timer leaves the line with this index.
spec fn Course.end_of_line(self, model: Model, index: Int) -> Int {
  position = index - @first_outward
  if position < 0 { -model.floor(-position) } else { model.floor(position + 2) }
}

proof fn lines_end_in_order(course: Course, model: Model, early: Int, late: Int) {
  require model.is_valid(), early <= late
  claim course.end_of_line(model, early) <= course.end_of_line(model, late)

  (low, high) = (early - course.first_outward, late - course.first_outward)
  if high < 0 { models.floors_rise(model, -high, -low) }
  if low >= 0 { models.floors_rise(model, low + 2, high + 2) }
}

proof fn stretch_leaves_line(course: Course, game: Game, freeze: Int, level: Int, frame: Int) {
  spec model = model_of(game)
  spec time = frame - course.origin
  spec side = if time < 0 { -1 } else { 0 }
  spec index = course.index_of(level, side)

  require course.describes(game, freeze), 1 <= frame <= 1 << 58, -2 <= level <= 65
  require course.levels().level_after(time.abs()) <= level + 1

  claim if course.steps_on_level(level, time) is some(steps) {
    0 <= index < course.intercepts.size
      and model.at(frame) < course.end_of_line(model, index) <= model.at(frame + steps + 1)
  }

  if course.steps_on_level(level, time) is some(steps) {
    frame_fits_line(course, game, freeze, level, side, frame)
    frame_fits_line(course, game, freeze, level, side, frame + steps + 1)
    models.level_ends(model, level)
    models.values_keep_order(
      model,
      level,
      -model.size() - course.offset_on(level, side, model, frame),
      -model.size(),
    )
  }
}

// The timer has left its first `passed` lines, and has since been on none for `missed` frames. Each
// line is one stretch, and at most 45 single frames come before it.
proof fn few_stretches_remain(
  course: Course,
  game: Game,
  freeze: Int,
  frame: Int,
  passed: Int,
  missed: Int,
) {
  spec model = model_of(game)

  require course.describes(game, freeze), freeze <= 1 << 58
  require 0 <= passed <= course.intercepts.size, 0 <= missed <= 45, missed < frame
  require passed == 0 or course.end_of_line(model, passed - 1) <= model.at(frame)
  require every earlier in frame - missed..frame { not course.knows(earlier) }
  decreases max(freeze - frame, 0)

  claim course.stretches_from(frame, freeze) <= 46 * (course.intercepts.size - passed) + 45 - missed

  unfold course.stretches_from(frame, freeze)
  if frame < freeze and course.knows(frame) {
    time = frame - course.origin
    likely = course.levels().level_after(time.abs())
    level = if course.steps_on_level(likely, time) is not none {
      likely
    } else if course.steps_on_level(likely + 1, time) is not none {
      likely + 1
    } else {
      likely - 1
    }

    index = course.index_of(level, if time < 0 { -1 } else { 0 })
    prove course.steps_on_level(level, time) == course.steps_along_line(frame)
    stretch_leaves_line(course, game, freeze, level, frame)
    if index < passed { lines_end_in_order(course, model, index, passed - 1) }
    few_stretches_remain(
      course,
      game,
      freeze,
      frame + 1 + course.steps_along_line(frame),
      index + 1,
      0,
    )
  } else if frame < freeze {
    prove course.steps_along_line(frame) == 0
    if missed == 45 { knows_recent_frame(course, game, freeze, frame) }
    if passed > 0 { models.frame_steps(model, frame) }
    few_stretches_remain(course, game, freeze, frame + 1, passed, missed + 1)
  }
}

pub proof fn stretches_are_few(course: Course, game: Game, freeze: Int) {
  require course.describes(game, freeze), freeze <= 1 << 58
  claim course.stretches_from(0, freeze) <= 46 * 107

  few_stretches_remain(course, game, freeze, 1, 0, 0)
}
