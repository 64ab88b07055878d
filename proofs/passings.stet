// A passing is on the first frame that's past the limit, or a few frames before it.

part of course

// Whether a game is past a limit on this frame.
pub spec fn has_passed(game: Game, limit: F64, is_inclusive: Bool, frame: Int) -> Bool {
  Limit { height: game.height(limit), is_inclusive }.is_passed_by(game.height(game.at(frame)))
}

// The limit is one that the timer starts short of and ends past.
spec fn is_passing(
  course: Course,
  game: Game,
  freeze: Int,
  limit: F64,
  is_inclusive: Bool,
) -> Bool {
  course.describes(game, freeze)
    and game.freezes(freeze, game.at(freeze))
    and not limit.is_nan()
    and not has_passed(game, limit, is_inclusive, 0)
    and has_passed(game, limit, is_inclusive, freeze)
}

// The model passes a limit when the game does, though only the game overflows.
proof fn passes_with_model(
  course: Course,
  game: Game,
  freeze: Int,
  limit: F64,
  is_inclusive: Bool,
  frame: Int,
) {
  spec model = model_of(game)
  spec is_past = Limit { height: game.height(limit), is_inclusive }.is_passed_by(model.at(frame))

  require is_passing(course, game, freeze, limit, is_inclusive), not course.intercepts.is_empty()
  require frame >= 0

  claim if is_past or model.at(frame) < range_of(game.width) {
    has_passed(game, limit, is_inclusive, frame) == is_past
  }

  games.follows_model(game, model, frame)
  if frame >= freeze {
    games.stays_frozen(game, freeze, frame)
  } else {
    models.never_turns_back(model, frame, freeze - 1)
  }
}

// A line is past a limit on its level as soon as its offset is, except in its first stride outward.
proof fn passes_with_line(
  course: Course,
  game: Game,
  freeze: Int,
  limit: F64,
  is_inclusive: Bool,
  frame: Int,
) {
  spec model = model_of(game)
  spec found = locate(limit / course.unit, is_inclusive, course.fraction_bits)
  spec here = course.offset_on(found.1, found.0, model, frame)
  spec stride = model.stride(found.1)
  spec is_past = has_passed(game, limit, is_inclusive, frame)

  require is_passing(course, game, freeze, limit, is_inclusive), course.has_line(found.1, found.0)
  require 1 <= frame < outward.horizon

  claim if found.0 < 0 { is_past == (here <= found.2) }
  claim if found.0 == 0 and here > max(found.2, stride) { is_past }
  claim if found.0 == 0 and (here < 0 or (here <= found.2 and found.2 > stride)) { not is_past }

  (side, level, offset) = found
  size = model.size()
  frame_fits_line(course, game, freeze, level, side, frame)
  locate_is_right(game, model, course.unit, limit, is_inclusive)
  passes_with_model(course, game, freeze, limit, is_inclusive, frame)
  models.level_ends(model, level)
  models.values_keep_order(model, level, size + offset, size)
  models.values_keep_order(model, level, 2 * size, size + offset + 1)
  models.values_keep_order(model, level, size + offset, size + here)
  models.values_keep_order(model, level, size + offset, size + stride)
  models.values_keep_order(model, level, size + here, size + offset + 1)
  models.value_is_float(model, level, size + here)
}

// The frame that a passing says is short of the limit, and the one that it says is past it.
pub spec fn Passing.frames(self, freeze: Int) -> (Int, Int) {
  match self {
    :on(frame) => (frame - 1, frame)
    :soon_after(frame) => (frame, frame + 8)
    :on_overflow => (freeze - 1, freeze)
  }
}

pub spec fn Passing.is_right(
  self,
  game: Game,
  freeze: Int,
  limit: F64,
  is_inclusive: Bool,
) -> Bool {
  (short, past) = @frames(freeze)
  short >= 0
    and not has_passed(game, limit, is_inclusive, short)
    and has_passed(game, limit, is_inclusive, past)
}

proof fn line_passing_is_right(
  course: Course,
  game: Game,
  freeze: Int,
  limit: F64,
  is_inclusive: Bool,
) {
  spec found = locate(limit / course.unit, is_inclusive, course.fraction_bits)

  require is_passing(course, game, freeze, limit, is_inclusive), course.has_line(found.1, found.0)

  claim course.passing(limit, is_inclusive).is_right(game, freeze, limit, is_inclusive)

  (side, level, offset) = found
  stride = model_of(game).stride(level)
  frame_fits_line(course, game, freeze, level, side, 1)
  ahead = offset - course.intercepts[course.index_of(level, side)]
  steps = ahead / stride
  frame = if side < 0 { course.origin - steps } else { course.origin + 1 + steps }
  short = if offset <= stride { max(frame - 3, 0) } else { max(frame, 1) - 1 }
  past = if offset <= stride { short + 8 } else { short + 1 }
  prove course.passing(limit, is_inclusive)
    == if offset <= stride { Passing.soon_after(short) } else { :on(past) }
  passes_with_line(course, game, freeze, limit, is_inclusive, past)
  if short > 0 {
    passes_with_line(course, game, freeze, limit, is_inclusive, short)
  }
}

// A limit with no line is near zero, before the first line, or beyond the last.
proof fn other_passing_is_right(
  course: Course,
  game: Game,
  freeze: Int,
  limit: F64,
  is_inclusive: Bool,
) {
  spec found = locate(limit / course.unit, is_inclusive, course.fraction_bits)
  spec passing = course.passing(limit, is_inclusive)

  require is_passing(course, game, freeze, limit, is_inclusive)
  require not course.intercepts.is_empty(), not course.has_line(found.1, found.0)

  claim passing.is_right(game, freeze, limit, is_inclusive)

  model = model_of(game)
  (side, level, offset) = found
  first = course.first_outward
  bar = Limit { height: game.height(limit), is_inclusive }
  locate_is_right(game, model, course.unit, limit, is_inclusive)
  prove bar.is_at(model, side, level, offset) and level <= 1024
  models.floors_rise(model, 1, course.top() + 1)
  if level < 1 and first > 0 {
    last = course.origin - last_inward_distance
    prove passing == :soon_after(last)
    ends.gains_units(model, last + 1, 7)
    models.level_ends(model, 0)
    passes_with_model(course, game, freeze, limit, is_inclusive, last + 8)
  } else if side == 0 and level >= 1 and level > course.top() {
    limit_is_on_level(bar, model, side, level, offset, course.top() + 1)
    passes_with_model(course, game, freeze, limit, is_inclusive, freeze - 1)
  } else {
    prove passing == :soon_after(0)
    limit_is_on_level(
      bar,
      model,
      side,
      level,
      offset,
      if first > 0 { first + 1 } else { 1 - first },
    )
    models.never_turns_back(model, 1, 8)
    models.never_turns_back(model, 5, 8)
    passes_with_model(course, game, freeze, limit, is_inclusive, 8)
  }
}

proof fn limit_is_on_level(
  limit: Limit,
  model: Model,
  side: Int,
  level: Int,
  offset: Int,
  other: Int,
) {
  require model.is_valid(), limit.is_at(model, side, level, offset)
  require 0 <= offset < model.size(), 1 <= other < 59
  claim limit.is_passed_by(model.floor(other)) == (side < 0 or level < other)
  claim if side < 0 and level >= other { limit.is_passed_by(-model.floor(other)) }

  near = level.clamp(1, 59)
  models.values_keep_order(model, near, model.size() + offset, model.size())
  models.values_keep_order(model, near, 2 * model.size(), model.size() + offset + 1)
  models.floors_rise(model, min(near, other), max(near, other))
}

pub proof fn passing_is_right(
  course: Course,
  game: Game,
  freeze: Int,
  limit: F64,
  is_inclusive: Bool,
) {
  require is_passing(course, game, freeze, limit, is_inclusive)
  claim course.passing(limit, is_inclusive).is_right(game, freeze, limit, is_inclusive)

  found = locate(limit / course.unit, is_inclusive, course.fraction_bits)
  if course.intercepts.is_empty() {
    prove course.passing(limit, is_inclusive) == :soon_after(0)
    games.stays_frozen(game, freeze, 8)
  } else if course.has_line(found.1, found.0) {
    line_passing_is_right(course, game, freeze, limit, is_inclusive)
  } else {
    other_passing_is_right(course, game, freeze, limit, is_inclusive)
  }
}
