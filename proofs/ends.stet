// How a timer comes to its first line, and why it freezes after its last.

import ../games { Game }
import ../rounding { two_to }
import ../standard { range_of }
import ./floats
import ./inward
import ./model as models { Model }
import ./outward

// From -2 units on, each frame gains at least one.
pub proof fn gains_units(model: Model, frame: Int, count: Int) {
  require model.is_valid(), frame >= 0, 0 <= count <= 64, model.at(frame) >= -model.floor(1)
  decreases count
  claim model.at(frame + count) >= (count - 2) * model.floor(0)

  models.increment_is_on_level_0(model)
  if count > 0 {
    unit = model.floor(0)
    gains_units(model, frame, count - 1)
    models.level_ends(model, 0)
    rounding.two_to_is_power(model.fraction_bits)
    rounding.powers_multiply(model.size(), model.grain)
    rounding.stays_exact((count - 2) * unit, unit, model.size())
    sum = model.at(frame + count - 1) + model.increment()
    rounding.rounding_keeps_order((count - 2) * unit, sum, model.size())
  }
}

// A step from below a level goes at most one stride into it.
proof fn first_step_is_short(model: Model, level: Int, frame: Int, places: Int) {
  require model.is_valid(), 1 <= level < 59, frame >= 1
  require model.at(frame - 1) <= model.floor(level), model.at(frame) == model.value(level, places)
  claim places <= model.size() + model.stride(level)

  models.next_keeps_order(model, model.at(frame - 1), model.floor(level))
  outward.takes_stride(model, level, 0)
  models.values_keep_order(model, level, model.size() + model.stride(level), places)
}

// So on the tie's level, any other step ends on an even float.
proof fn step_ends_steady(model: Model, level: Int, frame: Int, places: Int) {
  spec size = model.size()

  require model.is_valid(), 1 <= level < 59, frame >= 1, size <= places.abs() <= 2 * size
  require model.at(frame) == model.value(level, places)

  claim model.is_steady(level, places) or size < places < size + model.stride(level)

  previous = model.at(frame - 1)
  models.stride_is_rounded_increment(model, level)
  models.frame_steps(model, frame - 1)
  models.values_keep_order(model, level, places, -size)
  if places > 0 and previous <= model.floor(level) {
    first_step_is_short(model, level, frame, places)
  } else if not model.is_steady(level, places) {
    models.float_is_whole(model, level, previous)
    tie_rounds_to_even(model, level, model.places_in(level, previous), places)
  }
}

proof fn tie_rounds_to_even(model: Model, level: Int, from: Int, to: Int) {
  require model.is_valid(), 1 <= level < 59, level == model.tie()
  require model.size() < to.abs() < 2 * model.size()
  require model.next(model.value(level, from)) == model.value(level, to)
  claim to % 2 == 0

  // The sum is within a place of its rounding, since the floats there would round to themselves.
  below = from + model.quarters(level) / 4
  even = if below % 2 == 0 { below } else { below + 1 }
  models.stride_is_rounded_increment(model, level)
  keeps_side_of(model, level, from, to - 1)
  keeps_side_of(model, level, from, to + 1)
  models.values_keep_order(model, level, to - 1, to)
  models.lands_on(model, level, from, even)
}

proof fn keeps_side_of(model: Model, level: Int, from: Int, places: Int) {
  require model.is_valid(), 1 <= level < 59, places.abs() <= 2 * model.size()

  spec quarters = 4 * from + model.quarters(level)
  spec next = model.next(model.value(level, from))

  claim if quarters <= 4 * places { next <= model.value(level, places) }
  claim if quarters >= 4 * places { next >= model.value(level, places) }

  sum = model.value(level, from) + model.increment()
  float = model.value(level, places)
  models.sum_compares(model, level, from, 2 * places)
  models.value_is_float(model, level, places)
  if sum <= float { rounding.rounding_keeps_order(sum, float, model.size()) }
  if sum >= float { rounding.rounding_keeps_order(float, sum, model.size()) }
}

pub proof fn starts_inward(model: Model, level: Int, offset: Int) {
  require model.is_valid(), 1 <= level < 59, 1 <= offset <= model.size()
  require model.at(1) == model.value(level, -model.size() - offset)
  claim inward.enters(model, level, 1, offset) and model.at(1) >= -model.floor(level + 1)

  step_ends_steady(model, level, 1, -model.size() - offset)
  models.level_ends(model, level)
}

// A start partway along a level is extended back by `count` strides, to the level's near end.
pub proof fn starts_outward(model: Model, level: Int, frame: Int, offset: Int, count: Int) {
  spec stride = model.stride(level)
  spec first = offset - count * stride

  require model.is_valid(), 1 <= level < 59, frame >= 1, count >= 0
  require 0 <= first < stride, offset < model.size()
  require model.at(frame) == model.value(level, model.size() + offset)
  require frame == 1 or model.at(frame - 1) < model.floor(1)

  claim outward.enters(model, level, frame - count, first)

  size = model.size()
  models.floors_rise(model, 1, level)
  models.level_ends(model, level)
  if count == 0 {
    outward.arrival_enters(model, level, frame, offset)
  } else if frame == 1 {
    step_ends_steady(model, level, 1, size + offset)
    outward.strides_stay_steady(model, level, first, count)
    models.values_keep_order(model, level, size + offset, 2 * size)
  } else {
    first_step_is_short(model, level, frame, size + offset)
    outward.takes_stride(model, level, 0)
    models.frame_steps(model, frame - 2)
  }
}

// Whether a timer either overflows or stops, on the level above this one.
pub spec fn is_top(game: Game, model: Model, top: Int) -> Bool {
  bits = Int(model.fraction_bits)
  stops = top == bits + 1 or (top == bits and model.tie() == bits + 1)
  0 <= top <= bits + 1
    and model.floor(top + 1) <= range_of(game.width)
    and (stops or model.floor(top + 1) == range_of(game.width))
}

proof fn strides_end(model: Model) {
  require model.is_valid()

  spec last = model.fraction_bits + 1

  claim model.stride(last + 1) == 0 and (model.tie() != last or model.stride(last) == 0)
  claim 2 * model.increment() < model.place(last + 1)

  models.stride_is_rounded_increment(model, last)
  prove model.quarters(last) < 4
  models.increment_is_on_level_0(model)
  models.place_doubles(model, last)
}

proof fn model_stops(game: Game, model: Model, top: Int, frame: Int) {
  spec number = model.at(frame)

  require model.is_valid(), is_top(game, model, top), model.floor(top + 1) < range_of(game.width)
  require frame >= 1, number >= model.floor(top + 1) or number < -model.floor(top + 1)

  claim model.at(frame + 1) == number

  size = model.size()
  far = model.fraction_bits + 2
  strides_end(model)
  models.frame_steps(model, frame)
  models.level_ends(model, far)
  models.level_ends(model, far - 1)
  if number >= model.floor(far) or number < -model.floor(far) {
    place = model.place(far)
    models.place_doubles(model, far)
    models.step_is_near_increment(model, number)
    rounding.rounded_is_multiple(number, place, size)
    rounding.multiples_add(number, -size * place, place)
    rounding.rounded_is_multiple(number + model.increment(), place, size)
    rounding.multiples_add(number, model.next(number), place)
  } else {
    places = model.places_in(far - 1, number)
    models.float_is_whole(model, far - 1, number)
    models.values_keep_order(model, far - 1, places, size)
    models.values_keep_order(model, far - 1, places, -size)
    models.values_keep_order(model, far - 1, places, 2 * size)
    models.values_keep_order(model, far - 1, places, -2 * size)
    step_ends_steady(model, far - 1, frame, places)
    models.stride_is_rounded_increment(model, far - 1)
    models.lands_on(model, far - 1, places, places)
  }
}

pub proof fn freezes_beyond(game: Game, model: Model, top: Int, frame: Int) {
  require game.has_model(model), is_top(game, model, top), frame >= 1
  require model.at(frame) >= model.floor(top + 1) or model.at(frame) < -model.floor(top + 1)
  claim not game.changes_on(frame + 1)

  games.follows_model(game, model, frame)
  games.follows_model(game, model, frame + 1)
  models.frame_steps(model, frame)
  models.level_ends(model, top + 1)
  if model.at(frame) < range_of(game.width) {
    model_stops(game, model, top, frame)
    floats.exact_keeps_order(game.at(frame), game.at(frame + 1))
  }
}

pub proof fn rising_changes(game: Game, model: Model, frame: Int) {
  require game.has_model(model), frame >= 1
  require model.at(frame - 1) < model.at(frame), model.at(frame - 1) < range_of(game.width)
  claim game.changes_on(frame)

  games.follows_model(game, model, frame - 1)
}

pub proof fn freezes_at_top(game: Game, model: Model, top: Int, frame: Int, value: F64) {
  require game.has_model(model), is_top(game, model, top), outward.reaches(model, top + 1, frame)
  require game.holds(value, model.floor(top + 1))
  claim game.freezes(frame, value)

  freezes_beyond(game, model, top, frame)
  rising_changes(game, model, frame)
  strides_end(model)
  models.level_ends(model, top + 1)
  games.follows_model(game, model, frame)
  floats.exact_keeps_order(game.at(frame), value)
}
