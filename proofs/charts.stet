// What it means for a course to be a game's own, and the steps by which `chart` finds one that is.

part of course

// Whether these are the arguments that chart a game. It mustn't be frozen from the start.
pub spec fn is_charting(game: Game, second: F64, increment: F64, width: Width) -> Bool {
  game.is_sound()
    and identical(second, game.at(1))
    and identical(increment, game.increment)
    and width == game.width
    and game.changes_on(1)
}

// A course with no lines is for a timer that freezes while it's leaving zero, or before.
pub spec fn Course.describes(self, game: Game, freeze: Int) -> Bool {
  if @intercepts.is_empty() { return freeze <= 5 and @first_outward == 0 }

  model = model_of(game)
  has_unit(game, model, @unit)
    and @levels() == model.levels()
    and ends.is_top(game, model, @top())
    and outward.reaches(model, @top() + 1, freeze)
    and starts_right(model, @origin, @first_outward)
    and timing.is_timed(model, @origin)
    and (every index in 0..@intercepts.size {
      is_line(model, @origin, index - @first_outward, @intercepts[index])
    })
}

// `position` counts lines from the one that goes outward on level 1.
spec fn is_line(model: Model, origin: Int, position: Int, intercept: Int) -> Bool {
  if position < 0 { return inward.is_line(model, -position, origin, intercept) }

  outward.is_line(model, position + 1, origin, intercept)
}

// Whether a timer is soon on its first line's level, and any origin after that is by zero.
spec fn starts_right(model: Model, origin: Int, first_outward: Int) -> Bool {
  if first_outward <= 0 { return model.at(5) >= model.floor(1 - first_outward) }

  last_inward = origin - last_inward_distance
  model.at(1) >= -model.floor(first_outward + 1)
    and model.at(last_inward) < -model.floor(1) <= model.at(last_inward + 1)
}

spec fn is_near_zero(model: Model, frame: Int) -> Bool {
  -model.floor(1) <= model.at(frame) < model.floor(1)
}

// Whether a scale is that of a game's increment.
spec fn Scale.is_for(self, game: Game) -> Bool {
  model = model_of(game)
  game.is_sound()
    and game.increment != 0.0
    and identical(@unit, split(game.increment).1)
    and has_unit(game, model, @unit)
    and ends.is_top(game, model, @top)
    and model.levels() == @levels
    and model.tie() == @tie
    and model.floor(1) <= range_of(game.width)
}

// An opening's numbers stay within these bounds whatever the floats did, so no guard depends on
// them.
spec fn Opening.fits(self, scale: Scale, intercepts: [Int], first_outward: Int) -> Bool {
  stride = scale.levels.stride(@entry.level)
  first_outward <= intercepts.size
    and @entry.level == max(1, 1 - first_outward)
    and max(@entry.level, first_outward) <= scale.top
    and 0 <= @entry.distance <= 2 << @entry.level
    and @entry.offset <= stride
    and @entry.offset + (1 - @origin - @entry.distance) * stride < scale.levels.size()
    and @origin.abs() <= 1 << 56
    and (first_outward <= 0 or @origin > last_inward_distance)
    and (every index in 0..first_outward { intercepts[index].abs() <= 1 << 59 })
}

// Whether an opening is the model's own, and so are the inward lines before it.
spec fn Opening.is_right(self, model: Model, intercepts: [Int], first_outward: Int) -> Bool {
  starts_right(model, @origin, first_outward)
    and timing.is_timed(model, @origin)
    and outward.enters(model, @entry.level, @origin + @entry.distance, @entry.offset)
    and first_outward <= intercepts.size
    and (every index in 0..first_outward {
      inward.is_line(model, first_outward - index, @origin, intercepts[index])
    })
}

proof fn top_is_right(game: Game, tie: Int, top: Int) {
  spec model = model_of(game)
  spec bits = Int(widths.fraction_bits(game.width))
  spec significand = split(game.increment).0
  spec unit = split(game.increment).1

  require game.is_sound(), game.increment != 0.0
  require tie == significand.trailing_zeros() + bits - 62
  require top == min(bits + Int(tie <= bits), widths.max_exponent(game.width) - exponent(unit))

  claim has_unit(game, model, unit) and ends.is_top(game, model, top) and model.tie() == tie
  claim model.levels() == Levels.new(significand, widths.fraction_bits(game.width))
  claim model.floor(1) <= range_of(game.width)

  scale = scale_of(unit)
  range = 1127 + widths.max_exponent(game.width)
  game_has_model(game)
  unfold game.is_sound()
  models.increment_is_on_level_0(model)
  if range <= scale { rounding.two_to_grows(range, scale) }
  floor_is_power(model, scale, top + 1)
  rounding.two_to_grows(scale + top + 1, range)
  models.floors_rise(model, 1, top + 1)
}

proof fn frame_is_located(game: Game, model: Model, unit: F64, top: Int, frame: Int) {
  spec found = locate(game.at(frame) / unit, false, model.fraction_bits)
  spec number = model.at(frame)
  spec places = if found.0 < 0 { -model.size() - found.2 - 1 } else { model.size() + found.2 }

  require has_unit(game, model, unit), ends.is_top(game, model, top), frame >= 0

  claim (found.1 < 1) == is_near_zero(model, frame)
  claim (found.1 < 1) == (-2.0 <= game.at(frame) / unit < 2.0)
  claim if found.1 > top {
    number >= model.floor(top + 1) or number < -model.floor(top + 1)
  }

  claim if 1 <= found.1 <= top { number == model.value(found.1, places) }
  claim if found.1 >= 1 { (found.0 < 0) == (number < 0) and found.2 < model.size() }
  claim if found.1 >= 1 { number.abs() >= model.floor(min(found.1, top + 1)) }

  level = min(found.1, 59)
  games.follows_model(game, model, frame)
  games.overflow_is_highest(game)
  locate_is_right(game, model, unit, game.at(frame), false)
  models.floors_rise(model, 1, top + 1)
  if level >= 1 {
    inner = model.size() + found.2
    models.floors_rise(model, 1, level)
    models.floors_rise(model, min(level, top + 1), max(level, top + 1))
    models.level_ends(model, level)
    models.values_keep_order(model, level, inner, model.size())
    if level <= top {
      own = model.places_in(level, number)
      models.frame_steps(model, frame)
      models.float_is_whole(model, level, number)
      models.values_keep_order(model, level, own, places)
      models.values_keep_order(model, level, own, places + 1)
    }
  }
}

// The power of two above the top level, as the width stores it.
proof fn final_value_is_right(game: Game, unit: F64, top: Int) {
  spec model = model_of(game)

  require game.is_sound(), game.increment != 0.0, identical(unit, split(game.increment).1)
  require ends.is_top(game, model, top)

  claim game.holds(game.width.round(unit * F64(2 << top)), model.floor(top + 1))

  width = game.width
  scale = scale_of(unit)
  power = model.floor(top + 1)
  signed = if game.increment < 0.0 { -power } else { power }
  product = unit * F64(2 << top)
  game_has_model(game)
  floor_is_power(model, scale, top + 1)
  floats.width_has_limits(width)
  rounding.two_to_is_power(top + 1)
  rounding.two_to_is_power(scale + top + 1)
  rounding.exponents_add(scale, top + 1)
  rounding.exponents_add(top + 1, 1126)
  floats.few_bits_are_exact(1, top + 1127)
  floats.converting(2 << top)
  prove exact(F64(2 << top)) == two_to(top + 1) * one() and F64(2 << top).is_finite()
  prove exact(unit) * exact(F64(2 << top)) == signed * one()

  // It's above the increment, so it's a whole number of subnormals.
  models.increment_is_on_level_0(model)
  models.floors_rise(model, 1, top + 1)
  rounding.multiples_add(0, exact(game.increment), least_of(width))
  rounding.multiples_add(exact(game.increment), 0, least_of(width))
  power_is_stored(width, power, signed)
  floats.multiplying(unit, F64(2 << top), 0.0, signed)
  floats.storing(width, product)
  if not product.is_finite() {
    floats.exact_has_sign(product)
    rounding.two_to_grows(2150, 4000)
    power_is_stored(width, two_to(4000), exact(product))
  }
}

proof fn power_is_stored(width: Width, power: Int, signed: Int) {
  require rounding.is_power(power), power >= least_of(width), signed.abs() == power
  claim rounding.is_multiple(signed, least_of(width))
  claim rounding.rounded(signed, size_of(width))
    == signed
    == rounding.rounded(signed, size_of(:f64))

  floats.width_has_limits(width)
  rounding.powers_divide(least_of(width), power)
  floats.power_is_exact(power, size_of(width))
  floats.power_is_exact(power, size_of(:f64))
}

spec fn has_levels(model: Model, levels: Levels) -> Bool {
  model.is_valid() and model.levels() == levels
}

// Whether `go_outward` has come to a level, on this frame and at this offset.
spec fn has_come_to(model: Model, entry: Entry, level: Int, frame: Int, offset: Int) -> Bool {
  outward.enters(model, level, frame, offset)
    and (level == entry.level or outward.reaches(model, level, frame))
}

// Its numbers stay this small whatever the floats did, so no guard depends on them.
spec fn is_in_bounds(levels: Levels, entry: Entry, level: Int, distance: Int, offset: Int) -> Bool {
  if not (0 <= level < 64 and distance <= 2 << level) { return false }
  if not 0 <= offset <= levels.stride(level) { return false }
  if level > entry.level { return is_past_first_level(levels, entry, distance) }

  distance == entry.distance and offset == entry.offset
}

spec fn is_past_first_level(levels: Levels, entry: Entry, distance: Int) -> Bool {
  travel = (distance - entry.distance) * levels.stride(entry.level)
  distance >= entry.distance and entry.offset + travel >= levels.size() - 1
}

proof fn level_fits(levels: Levels, level: Int, distance: Int) {
  require 1 <= level and levels.moves_up_to(level) and 0 <= distance <= 2 << level

  spec stride = levels.stride(level)
  spec whole = levels.whole_places(level)

  claim 1 <= stride <= levels.size() and 0 <= distance * stride <= 1 << 58
  claim whole <= stride <= whole + 1 and levels.stride(level + 1) == (whole + 1) >> 1
}

// Whether real additions have brought a timer to this frame, from near zero.
spec fn is_leaving_zero(game: Game, model: Model, frame: Int, value: F64) -> Bool {
  identical(value, game.at(frame))
    and (frame == 1 or (is_near_zero(model, 1) and is_near_zero(model, frame - 1)))
}

// The first frame that isn't near zero is either frozen, or where a line begins.
proof fn start_is_right(game: Game, model: Model, unit: F64, top: Int, frame: Int) {
  spec found = locate(game.at(frame) / unit, false, model.fraction_bits)
  spec level = found.1
  spec offset = found.2
  spec stride = model.levels().stride(level.clamp(0, 63))

  require has_unit(game, model, unit), ends.is_top(game, model, top), game.changes_on(1)
  require 1 <= frame <= 5, is_leaving_zero(game, model, frame, game.at(frame)), level >= 1
  require level > top or stride >= 1

  claim if level > top { game.freezes(frame, game.at(frame)) }
  claim if level <= top and found.0 < 0 {
    frame == 1
      and inward.enters(model, level, 1, offset + 1)
      and model.at(1) >= -model.floor(level + 1)
  }

  claim if level <= top and found.0 >= 0 {
    outward.enters(model, level, frame - offset / stride, offset % stride)
      and model.at(5) >= model.floor(level)
  }

  frame_is_located(game, model, unit, top, frame)
  models.never_turns_back(model, 1, frame)
  models.never_turns_back(model, frame, 5)
  models.floors_rise(model, 1, top + 1)
  if level > top {
    ends.freezes_beyond(game, model, top, frame)
    if frame > 1 { ends.rising_changes(game, model, frame) }
  } else if found.0 < 0 {
    ends.starts_inward(model, level, offset + 1)
  } else {
    ends.starts_outward(model, level, frame, offset, offset / stride)
  }
}
