// The strides in levels.stet are the model's own steps.

part of model

pub spec fn Model.levels(self) -> Levels {
  opaque

  claim result.fraction_bits == @fraction_bits

  Levels.new(@significand, @fraction_bits)
}

// The level on which the increment ends in half a place.
pub spec fn Model.tie(self) -> Int {
  opaque

  @significand.trailing_zeros() + @fraction_bits - 62
}

pub spec fn Model.stride(self, level: Int) -> Int {
  opaque

  claim result >= 0

  if 0 <= level < 64 { @levels().stride(level) } else { 0 }
}

pub spec fn Model.whole(self, level: Int) -> Int {
  opaque

  if 0 <= level < 64 { @levels().whole_places(level) } else { 0 }
}

// The increment in quarters of a place. An odd number stands for anything between its neighbors,
// which is all that rounding needs to know.
pub spec fn Model.quarters(self, level: Int) -> Int {
  opaque

  if not 0 <= level < 64 { return 1 }

  all = Int(@significand >> (61 - @fraction_bits))
  if (all >> level) << level == all { all >> level } else { (all >> level) | 1 }
}

// Whether a timer that's this many places from zero goes on by whole strides.
pub spec fn Model.is_steady(self, level: Int, places: Int) -> Bool {
  level != @tie() or places % 2 == 0
}

proof fn strides_by_bits(significand: u64, fraction_bits: FractionBits, level: Int) {
  require significand >= 1 << 63, 0 <= level < 60
  require significand == Int(significand >> (63 - fraction_bits)) << (63 - fraction_bits)

  spec levels = Levels.new(significand, fraction_bits)
  spec tie = significand.trailing_zeros() + fraction_bits - 62
  spec all = Int(significand >> (61 - fraction_bits))
  spec quarters = if (all >> level) << level == all { all >> level } else { (all >> level) | 1 }

  claim tie >= 1 and all == 4 * Int(significand >> (63 - fraction_bits)) by bits
  claim (level < tie) == (quarters % 4 == 0) and (level == tie) == (quarters % 4 == 2) by bits
  claim -2 <= quarters - 4 * levels.stride(level) <= 2 by bits
  claim level < tie or levels.whole_places(level) == quarters / 4 by bits
  claim level != 0 or quarters == all by bits
}

pub proof fn stride_is_rounded_increment(model: Model, level: Int) {
  require model.is_valid(), 0 <= level < 60

  spec quarters = model.quarters(level)
  spec stride = model.stride(level)
  spec tie = model.tie()

  claim stride == model.levels().stride(level)
  claim model.whole(level) == model.levels().whole_places(level)
  claim 1 <= tie <= model.fraction_bits + 1 and model.levels().size() == model.size()
  claim (level < tie) == (quarters % 4 == 0) and (level == tie) == (quarters % 4 == 2)
  claim -2 <= quarters - 4 * stride <= 2 and model.is_steady(level, stride)
  claim level < tie or model.whole(level) == quarters / 4
  claim stride - 1 <= model.whole(level) <= stride
  claim model.stride(level + 1) == (model.whole(level) + 1) / 2
  claim if level == 0 { stride == model.grains() } else { stride <= model.size() }

  strides_by_bits(model.significand, model.fraction_bits, level)
  tie_has_even_stride(model.significand, model.fraction_bits)
  strides_halve(model.levels(), level)
}

proof fn quarters_fit(model: Model, level: Int) {
  require model.is_valid(), 0 <= level < 60

  spec quarters = model.quarters(level)
  spec place = model.place(level)

  claim if quarters % 2 == 0 {
    4 * model.increment() == quarters * place
  } else {
    (quarters - 1) * place < 4 * model.increment() < (quarters + 1) * place
  }

  all = 4 * model.grains()
  ratio = 1 << level
  unfold model.grains()
  unfold model.quarters(level)
  strides_by_bits(model.significand, model.fraction_bits, level)
  place_doubles(model, level)
  value_is_float(model, 0, model.grains())
  rounding.two_to_is_power(level)
  prove if quarters % 2 == 0 {
    all == quarters * ratio
  } else {
    (quarters - 1) * ratio < all < (quarters + 1) * ratio
  }

  scaling_keeps_order(all, quarters * ratio, model.grain)
  scaling_keeps_order(all, (quarters + 1) * ratio, model.grain)
}

// A sum compares with a half of a place as its quarters do.
pub proof fn sum_compares(model: Model, level: Int, places: Int, halves: Int) {
  require model.is_valid(), 0 <= level < 60

  spec quarters = 4 * places + model.quarters(level)
  spec sum = model.value(level, places) + model.increment()

  claim (2 * sum < halves * model.place(level)) == (quarters < 2 * halves)
  claim (2 * sum > halves * model.place(level)) == (quarters > 2 * halves)

  quarters_fit(model, level)
  scaling_keeps_order(quarters, 2 * halves, model.place(level))
}

// One step, where the sum is on the same level.
pub proof fn lands_on(model: Model, level: Int, from: Int, to: Int) {
  spec quarters = 4 * from + model.quarters(level)
  spec error = (quarters - 4 * to).abs()

  require model.is_valid(), 0 <= level < 60
  require 4 * model.size() <= quarters.abs() <= 8 * model.size()
  require error < 2 or (error == 2 and to % 2 == 0)

  claim model.next(model.value(level, from)) == model.value(level, to)

  size = model.size()
  sign = if quarters < 0 { -1 } else { 1 }
  place_doubles(model, level)
  level_ends(model, level)
  sum_compares(model, level, from, 2 * to - 1)
  sum_compares(model, level, from, 2 * to + 1)
  sum_compares(model, level, from, if quarters < 0 { -2 * size } else { 2 * size })
  sum_compares(model, level, from, if quarters < 0 { -4 * size } else { 4 * size })
  rounding.rounds_to(model.value(level, from) + model.increment(), size, to, model.place(level))
}

// One step, where the sum is on the level above.
pub proof fn lands_above(model: Model, level: Int, from: Int, to: Int) {
  spec quarters = 4 * from + model.quarters(level)
  spec error = (quarters - 8 * to).abs()

  require model.is_valid(), 0 <= level < 60
  require 8 * model.size() <= quarters.abs() <= 16 * model.size()
  require error < 4 or (error == 4 and to % 2 == 0)

  claim model.next(model.value(level, from)) == model.value(level + 1, to)

  size = model.size()
  place_doubles(model, level + 1)
  level_ends(model, level)
  value_is_float(model, level + 1, to)
  multiply_both_sides(model.place(level + 1), 2 * model.place(level), to)
  sum_compares(model, level, from, 4 * to - 2)
  sum_compares(model, level, from, 4 * to + 2)
  sum_compares(model, level, from, if quarters < 0 { -4 * size } else { 4 * size })
  sum_compares(model, level, from, if quarters < 0 { -8 * size } else { 8 * size })
  rounding.rounds_to(model.value(level, from) + model.increment(), size, to, model.place(level + 1))
}

// Below level 1, a whole number of level 0's places needs no rounding.
pub proof fn lands_near_zero(model: Model, from: Int) {
  require model.is_valid(), (from + model.grains()).abs() <= 2 * model.size()
  claim model.next(model.value(0, from)) == model.value(0, from + model.grains())

  value_is_float(model, 0, from + model.grains())
}
