// A value that's read from a line is the loop's own.

part of course

const are_powers_right: Bool =
  powers_of_two.size.all_below(index => powers_of_two[index].bits() == u64((971 + index) << 52))

proof fn power_in_table(index: Int) {
  require 0 <= index < 128
  claim powers_of_two[index].is_finite() and exact(powers_of_two[index]) == two_to(1074 + index)

  prove are_powers_right
}

// Neither product is rounded, since each is a float.
proof fn places_are_value(
  game: Game,
  model: Model,
  unit: F64,
  level: Int,
  places: Int,
  frame: Int,
) {
  spec index = 52 + level - model.fraction_bits

  require has_unit(game, model, unit), 1 <= level < 59, frame >= 0
  require model.size() <= places.abs() <= 2 * model.size()
  require model.at(frame) == model.value(level, places) < range_of(game.width)

  claim identical(F64(places) * powers_of_two[index] * unit, game.at(frame))

  in_units = F64(places) * powers_of_two[index]
  number = places * two_to(1074 + index)
  value = game.at(frame)
  floats.converting(places)
  floats.few_bits_are_exact(places, 1126)
  power_in_table(index)
  floats.few_bits_are_exact(places, 1074 + index)
  prove exact(F64(places)) == places * one()
  floats.multiplying(F64(places), powers_of_two[index], 0.0, number)

  games.follows_model(game, model, frame)
  floats.is_wide_float(value)
  units_are_value(model, level, places)
  floats.multiplying(in_units, unit, 0.0, exact(value))
  floats.exact_keeps_order(in_units * unit, value)
}

proof fn units_are_value(model: Model, level: Int, places: Int) {
  spec power = two_to(1126 + level - model.fraction_bits)

  require model.is_valid(), level >= 0, places != 0

  claim places * power * model.floor(0) == model.value(level, places) * one()
  claim model.value(level, places) != 0

  models.place_doubles(model, level)
  models.level_ends(model, 0)
  rounding.two_to_is_power(model.fraction_bits)
  rounding.exponents_add(1126 + level - model.fraction_bits, model.fraction_bits)
  rounding.exponents_add(1126, level)
  multiply_both_sides(power * model.size(), one() * two_to(level), places * model.grain)
}

// Whether a course has a line on this level and side of zero.
spec fn Course.has_line(self, level: Int, side: Int) -> Bool {
  1 <= level < 1025 and -1 <= side <= 0 and 0 <= @index_of(level, side) < @intercepts.size
}

spec fn Course.index_of(self, level: Int, side: Int) -> Int {
  if side < 0 { @first_outward - level } else { @first_outward + level - 1 }
}

// Where that line is on a frame.
spec fn Course.offset_on(self, level: Int, side: Int, model: Model, frame: Int) -> Int {
  intercept = @intercepts.get(@index_of(level, side)) else 0
  intercept + (if side < 0 { @origin - frame } else { frame - @origin }) * model.stride(level)
}

proof fn frame_fits_line(
  course: Course,
  game: Game,
  freeze: Int,
  level: Int,
  side: Int,
  frame: Int,
) {
  spec model = model_of(game)
  spec offset = course.offset_on(level, side, model, frame)
  spec intercept = course.intercepts[course.index_of(level, side)]

  require course.describes(game, freeze), course.has_line(level, side), 1 <= frame < outward.horizon

  claim if side < 0 {
    inward.fits(model, level, offset, model.at(frame))
  } else {
    outward.fits(model, level, offset, model.at(frame))
  }

  claim level <= course.top() and 0 < model.floor(level + 1) <= range_of(game.width)
  claim model.stride(level) == course.levels().stride(level) >= max(intercept, 1)
  claim model.size() == course.levels().size()

  stride_fits(course.levels(), level)
  models.floors_rise(model, level + 1, course.top() + 1)
  if side < 0 {
    inward.line_gives(model, level, course.origin, intercept, frame)
  } else {
    outward.line_gives(model, level, course.origin, intercept, frame)
  }
}

proof fn level_gives_value(course: Course, game: Game, freeze: Int, level: Int, frame: Int) {
  spec time = frame - course.origin

  require course.describes(game, freeze), 1 <= frame <= 1 << 58, -2 <= level <= 65
  require course.levels().level_after(time.abs()) <= level + 1

  claim if course.value_on_level(level, time) is some(value) { identical(value, game.at(frame)) }

  side = if time < 0 { -1 } else { 0 }
  if course.has_line(level, side) {
    model = model_of(game)
    offset = course.offset_on(level, side, model, frame)
    frame_fits_line(course, game, freeze, level, side, frame)
    if (if side < 0 { 0 } else { model.stride(level) }) < offset < model.size() {
      places = if side < 0 { -model.size() - offset } else { model.size() + offset }
      models.level_ends(model, level)
      places_are_value(game, model, course.unit, level, places, frame)
    }
  }
}

pub proof fn lines_give_value(course: Course, game: Game, freeze: Int, frame: Int) {
  require course.describes(game, freeze), 1 <= frame <= 1 << 58
  claim if course.value_on_likely_line(frame) is some(value) { identical(value, game.at(frame)) }
  claim if course.value_on_any_line(frame) is some(value) { identical(value, game.at(frame)) }

  likely = course.levels().level_after((frame - course.origin).abs())
  level_gives_value(course, game, freeze, likely, frame)
  level_gives_value(course, game, freeze, likely + 1, frame)
  level_gives_value(course, game, freeze, likely - 1, frame)
}
