// Every frame before the freeze is soon after one whose line is found.

part of course

// An estimated origin is near enough, even if it's clamped.
proof fn estimate_is_timed(game: Game, model: Model, unit: F64, top: Int, frame: Int) {
  spec found = locate(game.at(frame) / unit, false, model.fraction_bits)
  spec level = found.1
  spec low = found.2 / model.levels().stride(level)
  spec distance = (game.at(frame) / game.increment).to_int_clamped(low, 2 << level)

  require has_unit(game, model, unit), ends.is_top(game, model, top), 1 <= frame <= 5
  require is_leaving_zero(game, model, frame, game.at(frame)), 1 <= level <= top, found.0 >= 0
  require model.levels().stride(level) >= 1, low <= 2 << level

  claim timing.is_timed(model, frame - distance)

  number = model.at(frame)
  stride = model.stride(level)
  place = model.place(level)
  frame_is_located(game, model, unit, top, frame)
  games.follows_model(game, model, frame)
  models.increment_is_on_level_0(model)
  models.floors_rise(model, 1, level)
  models.floors_rise(model, level + 1, top + 1)
  models.level_ends(model, level)
  models.values_keep_order(model, level, model.size() + found.2, 2 * model.size())
  prove low * model.increment() <= 2 * number by {
    timing.stride_is_near_increment(model, level)
    mul_monotonic(model.increment(), 2 * stride * place, low)
    mul_monotonic(low * stride, model.size() + found.2, place)
  }

  prove number <= (2 << level) * model.increment() by {
    timing.floor_in_units(model, level)
    mul_monotonic(model.floor(0), model.increment(), 1 << level)
  }

  prove timing.is_near_after(model, distance, number) by {
    floats.estimating(game.at(frame), game.increment, low, 2 << level)
    scaling_keeps_order(distance, low, model.increment())
  }

  timing.is_timed_from(model, frame - distance, 0, frame)
}

// Whether going back from a later frame would stop here.
pub spec fn Course.knows(self, frame: Int) -> Bool {
  frame <= 0 or (frame <= 1 << 58 and @value_on_any_line(frame) is not none)
}

spec fn is_moving(course: Course, game: Game, freeze: Int, frame: Int) -> Bool {
  course.describes(game, freeze)
    and not course.intercepts.is_empty()
    and 5 <= frame < freeze <= 1 << 58
}

proof fn frame_moves(course: Course, game: Game, freeze: Int, frame: Int) {
  spec model = model_of(game)

  require is_moving(course, game, freeze, frame)

  claim 0 < model.at(frame + 1) - model.at(frame) <= 2 * model.increment() < 2 * model.floor(1)
  claim model.at(5) <= model.at(frame) < model.floor(course.top() + 1)
  claim model.at(1) <= model.at(frame) and timing.keeps_time(model, course.origin, frame)

  models.never_turns_back(model, frame, freeze - 1)
  models.never_turns_back(model, frame, freeze)
  models.never_turns_back(model, 1, frame)
  models.never_turns_back(model, 5, frame)
  models.frame_steps(model, frame)
  models.step_is_near_increment(model, model.at(frame))
}

proof fn line_is_found(course: Course, game: Game, freeze: Int, level: Int, side: Int, frame: Int) {
  spec model = model_of(game)
  spec time = frame - course.origin
  spec offset = course.offset_on(level, side, model, frame)

  require is_moving(course, game, freeze, frame),
    course.has_line(level, side),
    (side < 0) == (time < 0)
  require level - 1 <= course.levels().level_after(time.abs()) <= level + 1
  require (if side < 0 { 0 } else { model.stride(level) }) < offset < model.size()

  claim course.knows(frame)

  frame_fits_line(course, game, freeze, level, side, frame)
  prove course.value_on_level(level, time) is not none
}

// Going outward, that's any frame past its level's first stride.
proof fn knows_outward(course: Course, game: Game, freeze: Int, level: Int, frame: Int) {
  spec model = model_of(game)
  spec number = model.at(frame)

  require is_moving(course, game, freeze, frame), 1 <= level < 59
  require model.floor(level) <= number < model.floor(level + 1)

  claim course.knows(frame) or number <= model.floor(level) + 2 * model.increment()
  claim course.knows(frame) or model.at(frame - 2) <= model.floor(level)

  size = model.size()
  stride = model.stride(level)
  offset = course.offset_on(level, 0, model, frame)
  frame_moves(course, game, freeze, frame)
  if level > course.top() { models.floors_rise(model, course.top() + 1, level) }
  if level < 1 - course.first_outward {
    models.floors_rise(model, level + 1, 1 - course.first_outward)
  }

  frame_fits_line(course, game, freeze, level, 0, frame)
  frame_fits_line(course, game, freeze, level, 0, frame - 2)
  timing.stride_is_near_increment(model, level)
  models.level_ends(model, level)
  models.value_is_float(model, level, size + stride)
  if offset > stride {
    models.values_keep_order(model, level, size + offset, size + stride + 1)
    models.value_is_float(model, level, size + stride + 1)
    models.increment_is_on_level_0(model)
    timing.likely_level_is_near(model, frame - course.origin, level)
    line_is_found(course, game, freeze, level, 0, frame)
  }
}

// Going inward, it's any frame that isn't on a power of two.
proof fn knows_inward(course: Course, game: Game, freeze: Int, level: Int, frame: Int) {
  spec model = model_of(game)

  require is_moving(course, game, freeze, frame), 1 <= level < 59
  require -model.floor(level + 1) < model.at(frame) < -model.floor(level)

  claim course.knows(frame)

  first = course.first_outward
  frame_moves(course, game, freeze, frame)
  models.floors_rise(model, 1, level)
  if first <= 0 { models.level_ends(model, 1 - first) }
  if level > first { models.floors_rise(model, first + 1, level) }
  frame_fits_line(course, game, freeze, level, -1, frame)
  models.level_ends(model, level)
  timing.likely_level_is_near(model, course.origin - frame, level)
  line_is_found(course, game, freeze, level, -1, frame)
}

// The level of a magnitude, if that's from 0 to `top`.
spec fn level_of(model: Model, magnitude: Int, top: Int) -> Int {
  opaque

  require top >= 0
  claim 0 <= result <= top and (result == 0 or model.floor(result) <= magnitude)
  claim result == top or magnitude < model.floor(result + 1)

  if top == 0 or model.floor(top) <= magnitude { top } else { level_of(model, magnitude, top - 1) }
}

// From level 5 up, a level is long enough that its last frames are past its first stride.
proof fn knows_high_frame(course: Course, game: Game, freeze: Int, frame: Int) {
  spec model = model_of(game)

  require is_moving(course, game, freeze, frame), frame >= 8, model.at(frame) >= model.floor(5)

  claim course.knows(frame) or course.knows(frame - 3)

  level = level_of(model, model.at(frame), course.top())
  frame_moves(course, game, freeze, frame)
  if level < 5 { models.floors_rise(model, level + 1, 5) }
  knows_outward(course, game, freeze, level, frame)
  if not course.knows(frame) {
    frame_moves(course, game, freeze, frame - 1)
    frame_moves(course, game, freeze, frame - 2)
    frame_moves(course, game, freeze, frame - 3)
    timing.floor_in_units(model, 1)
    timing.floor_in_units(model, 4)
    models.floors_rise(model, 4, level - 1)
    models.level_ends(model, level - 1)
    knows_outward(course, game, freeze, level - 1, frame - 3)
  }
}

proof fn knows_early_frame(course: Course, game: Game, freeze: Int, frame: Int) {
  spec model = model_of(game)

  require is_moving(course, game, freeze, frame), frame >= 6, model.at(frame) < -model.floor(1)

  claim course.knows(frame) or course.knows(frame - 1)

  first = course.first_outward
  frame_moves(course, game, freeze, frame - 1)
  if first <= 0 { models.floors_rise(model, 1, 1 - first) }
  level = level_of(model, -model.at(frame) - 1, first)
  models.floors_rise(model, 1, level)
  models.level_ends(model, level)
  models.level_ends(model, level + 1)
  if model.at(frame) > -model.floor(level + 1) {
    knows_inward(course, game, freeze, level, frame)
  } else {
    knows_inward(course, game, freeze, level + 1, frame - 1)
  }
}

// The levels below 5 and the gap around zero take fewer than 40 frames.
pub proof fn knows_recent_frame(course: Course, game: Game, freeze: Int, frame: Int) {
  require course.describes(game, freeze), 46 <= frame < freeze <= 1 << 58
  claim course.knows(frame)
    or course.knows(frame - 3)
    or course.knows(frame - 40)
    or course.knows(frame - 41)

  model = model_of(game)
  if model.at(frame) >= model.floor(5) {
    knows_high_frame(course, game, freeze, frame)
  } else {
    timing.floor_in_units(model, 5)
    if model.at(frame - 40) >= -model.floor(1) { ends.gains_units(model, frame - 40, 40) }
    knows_early_frame(course, game, freeze, frame - 40)
  }
}
