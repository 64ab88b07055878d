// Moving between a game's floats and its model's levels, by way of the unit.

part of course

// The model of a game whose increment isn't zero.
pub spec fn model_of(game: Game) -> Model {
  opaque

  (significand, unit) = split(if game.increment == 0.0 { 1.0 } else { game.increment })
  Model {
    significand,
    fraction_bits: widths.fraction_bits(game.width),
    grain: exact(unit).abs() / size_of(game.width),
    start: game.height(game.start),
  }
}

spec fn has_unit(game: Game, model: Model, unit: F64) -> Bool {
  game.has_model(model) and unit.is_finite() and game.height(unit) == model.floor(0)
}

// The unit's exact value is two to this power.
spec fn scale_of(unit: F64) -> Int {
  bits = floats.unsigned(unit)
  if bits >= 1 << 52 { bits / (1 << 52) + 103 } else { bits.trailing_zeros() + 52 }
}

proof fn split_by_bits(number: F64) {
  require number.is_finite(), number != 0.0

  spec significand = split(number).0
  spec unit = split(number).1
  spec bits = floats.unsigned(number)
  spec shift = if bits >= 1 << 52 { 11 } else { 115 - scale_of(unit) }

  claim unit.is_finite() and (unit.bits() >= 1 << 63) == (number.bits() >= 1 << 63)
  claim if bits >= 1 << 52 { significand == ((1 << 52) + bits % (1 << 52)) * 2048 }
  claim if bits >= 1 << 52 { floats.unsigned(unit) == bits - bits % (1 << 52) }
  claim if bits < 1 << 52 {
    12 <= shift <= 63 and floats.unsigned(unit) == 1 << (63 - shift)
  }

  claim if bits < 1 << 52 { significand == bits << shift }

  fraction = number.bits() & f64_fraction_mask
  prove (number.abs() >= F64.smallest_normal()) == (bits >= 1 << 52)
  if bits >= 1 << 52 {
    prove u64(1 << 63) | (fraction <<% 11) == ((1 << 52) + fraction) * 2048 by bits
  } else {
    zeros = fraction.leading_zeros()
    subnormal_by_bits(number.bits() - fraction, fraction)
    prove floats.unsigned(unit) == 1 << (63 - zeros)
  }
}

proof fn subnormal_by_bits(sign: u64, fraction: u64) {
  require sign == 0 or sign == 1 << 63, 0 < fraction < 1 << 52

  spec zeros = fraction.leading_zeros()

  claim 12 <= zeros <= 63 and 1 <= 1 << (63 - zeros) < 1 << 52
  claim sign | (u64(1 << 63) >> zeros) == sign + (1 << (63 - zeros))
}

proof fn split_is_exact(number: F64) {
  require number.is_finite(), number != 0.0

  spec unit = split(number).1
  spec scale = scale_of(unit)

  claim unit.is_finite() and exact(unit).abs() == two_to(scale) and 52 <= scale < 2150
  claim (exact(unit) < 0) == (number < 0.0) and exponent(unit) == max(scale - 1126, -1023)
  claim exact(number).abs() * (1 << 63) == split(number).0 * two_to(scale)

  bits = floats.unsigned(number)
  split_by_bits(number)
  floats.exact_by_bits(number)
  unfold floats.magnitude(bits)
  rounding.two_to_is_power(52)
  rounding.exponents_add(52, scale - 52)
  if bits < 1 << 52 {
    rounding.two_to_is_power(scale - 52)
    multiply_both_sides(split(number).0, bits * (1 << (115 - scale)), two_to(scale - 52))
    multiply_both_sides((1 << (115 - scale)) * (1 << (scale - 52)), 1 << 63, bits)
  }
}

pub proof fn game_has_model(game: Game) {
  require game.is_sound(), game.increment != 0.0

  spec model = model_of(game)
  spec unit = split(game.increment).1

  claim has_unit(game, model, unit) and model.significand == split(game.increment).0
  claim model.floor(0) == two_to(scale_of(unit)) and scale_of(unit) >= 52
  claim exponent(unit) == max(scale_of(unit) - 1126, -1023)

  bits = Int(widths.fraction_bits(game.width))
  size = size_of(game.width)
  scale = scale_of(unit)
  grain = two_to(scale - bits)
  increment = exact(game.increment).abs()
  unfold game.is_sound()
  split_is_exact(game.increment)
  floats.exact_has_sign(game.increment)
  floats.width_has_limits(game.width)
  rounding.two_to_is_power(bits)
  rounding.exponents_add(bits, scale - bits)
  rounding.product_is_multiple(grain, size)
  prove model.grain == grain and model.size() == size and two_to(scale) == size * grain

  // The increment is a float of the width, so it's a whole number of grains.
  mul_monotonic(1 << 63, model.significand, two_to(scale))
  rounding.rounding_is_symmetric(exact(game.increment), size)
  rounding.rounded_is_multiple(increment, grain, size)
  rounding.multiple_is_product(increment, grain)
  significand_is_grains(model.significand, bits, grain, increment / grain)
  rounding.rounding_is_symmetric(exact(game.start), size)
  models.place_doubles(model, 0)
  models.value_is_float(model, 0, model.grains())
  models.level_ends(model, 0)
}

proof fn significand_is_grains(significand: u64, bits: Int, grain: Int, grains: Int) {
  require 10 <= bits <= 52, grain >= 1
  require grains * grain * (1 << 63) == significand * ((1 << bits) * grain)
  claim grains == significand >> (63 - bits) and significand == grains << (63 - bits)

  prove grains * (1 << 63) == significand * (1 << bits)
}

proof fn floor_is_power(model: Model, scale: Int, level: Int) {
  require model.is_valid(), scale >= 0, level >= 0, model.floor(0) == two_to(scale)
  decreases level
  claim model.floor(level) == two_to(scale + level)

  if level > 0 {
    floor_is_power(model, scale, level - 1)
    models.level_ends(model, level - 1)
  }
}

// The bits of the F64 that's this many of a level's places, in units.
spec fn bits_at(model: Model, level: Int, places: Int) -> Int {
  ((1023 + level) << 52) + ((places - model.size()) << (52 - model.fraction_bits))
}

proof fn bits_are_value(model: Model, level: Int, places: Int) {
  require model.is_valid(), 1 <= level < 60, model.size() <= places <= 2 * model.size()

  spec bits = bits_at(model, level, places)

  claim 1024 << 52 <= bits <= 1083 << 52
  claim floats.magnitude(bits) * model.floor(0) == model.value(level, places) * one()

  ratio = 1 << (52 - model.fraction_bits)
  power = two_to(1074 + level)
  scaling_keeps_order(places, model.size(), ratio)
  prove bits == ((1022 + level) << 52) + places * ratio
  prove floats.magnitude(bits) == places * ratio * power
  models.place_doubles(model, level)
  models.level_ends(model, 0)
  models.value_is_float(model, level, places)
  rounding.two_to_is_power(52)
  rounding.exponents_add(52, 1074)
  rounding.exponents_add(1074, level)
}

// A number's quotient by the unit compares with a level's floats as the number does.
proof fn quotient_compares(
  game: Game,
  model: Model,
  unit: F64,
  number: F64,
  level: Int,
  places: Int,
) {
  require has_unit(game, model, unit), not number.is_nan()
  require 1 <= level < 60, model.size() <= places <= 2 * model.size()

  spec quotient = number / unit
  spec height = game.height(number)
  spec bits = bits_at(model, level, places)

  claim (floats.unsigned(quotient) < bits) == (height.abs() < model.value(level, places))
  claim (floats.unsigned(quotient) > bits) == (height.abs() > model.value(level, places))
  claim height.abs() < model.floor(1) or (quotient.bits() >= 1 << 63) == (height < 0)
  claim not quotient.is_nan() and model.floor(1) <= model.value(level, places)

  floor = model.floor(0)
  value = model.value(level, places)
  models.level_ends(model, 0)
  models.place_doubles(model, 0)
  models.floors_rise(model, 1, level)
  models.values_keep_order(model, level, places, model.size())
  rounding.two_to_is_power(model.fraction_bits)
  rounding.powers_multiply(model.size(), model.grain)
  floats.dividing(number, unit)
  unfold standard.divides_right(number, unit)
  bits_are_value(model, level, places)
  floats.exact_by_bits(quotient)
  floats.exact_has_sign(number)
  floats.exact_has_sign(unit)
  if height.abs() < floor { return }

  if quotient.is_finite() {
    own = floats.unsigned(quotient)
    prove exact(quotient) * floor == height * one()
    prove floats.magnitude(own) * floor == height.abs() * one()
    if own < bits { floats.magnitudes_rise(own, bits) }
    if own > bits { floats.magnitudes_rise(bits, own) }
    scaling_keeps_order(floats.magnitude(own), floats.magnitude(bits), floor)
  } else {
    floats.magnitude_fits(bits)
    floats.width_has_limits(:f64)
    rounding.two_to_grows(bits / (1 << 52) + 104, 2150)
    scaling_keeps_order(floats.magnitude(bits), range_of(:f64), floor)
    scaling_keeps_order(height.abs(), value, one())
  }
}

// A limit in the model. If it's inclusive, being equal to it counts as being past it.
pub spec data Limit { height: Int, is_inclusive: Bool }

pub spec fn Limit.is_passed_by(self, number: Int) -> Bool {
  number > @height or (@is_inclusive and number == @height)
}

spec fn Limit.is_between(self, low: Int, high: Int) -> Bool {
  not @is_passed_by(low) and @is_passed_by(high)
}

// Whether a limit is in the gap that `locate` names.
spec fn Limit.is_at(self, model: Model, side: Int, level: Int, offset: Int) -> Bool {
  if level < 1 { return @is_between(-model.floor(1), model.floor(1)) }
  if level >= 59 and side < 0 { return @is_passed_by(-model.floor(59)) }
  if level >= 59 { return not @is_passed_by(model.floor(59)) }

  inner = model.value(level, model.size() + offset)
  outer = model.value(level, model.size() + offset + 1)
  if side < 0 { @is_between(-outer, -inner) } else { @is_between(inner, outer) }
}

proof fn locate_is_right(game: Game, model: Model, unit: F64, number: F64, is_inclusive: Bool) {
  require has_unit(game, model, unit), not number.is_nan()

  spec found = locate(number / unit, is_inclusive, model.fraction_bits)
  spec limit = Limit { height: game.height(number), is_inclusive }

  claim limit.is_at(model, found.0, found.1, found.2)
  claim -1 <= found.0 <= 0 and 0 <= found.2 < model.size()

  size = model.size()
  if found.1 < 1 {
    quotient_compares(game, model, unit, number, 1, size)
  } else if found.1 >= 59 {
    quotient_compares(game, model, unit, number, 59, size)
  } else {
    quotient_compares(game, model, unit, number, found.1, size + found.2)
    quotient_compares(game, model, unit, number, found.1, size + found.2 + 1)
  }
}
