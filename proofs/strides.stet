// Facts about the size of strides, which bound the numbers in a course.

part of levels

const is_table_right: Bool =
  short_strides.all_below(stride => stride == 0 or steps_in_f64_level[stride] == f64_steps(stride))

fn f64_steps(stride: Int) -> Int { ((1 << 52) - 1) / max(stride, 1) }

proof fn table_divides(stride: Int, fraction_bits: FractionBits) {
  require 1 <= stride < short_strides

  spec steps = steps_in_f64_level[stride] >> (52 - fraction_bits)

  claim steps * stride < 1 << fraction_bits <= steps * stride + stride

  spec all = steps_in_f64_level[stride]
  spec ratio = 1 << (52 - fraction_bits)
  prove is_table_right
  prove all == f64_steps(stride)
  prove (1 << fraction_bits) * ratio == 1 << 52
  mul_monotonic(steps * ratio, all, stride)
}

// A timer moves on every level up to this one.
pub spec fn Levels.moves_up_to(self, top: Int) -> Bool {
  top <= @fraction_bits or (top == @fraction_bits + 1 and @digits >= 1 << 63)
}

// A stride is about the level's size over 2^level.
pub proof fn stride_fits(levels: Levels, level: Int) {
  require 0 <= level and levels.moves_up_to(level)

  spec stride = levels.stride(level)

  claim 1 <= stride <= 2 * levels.size()
  claim if level >= 1 { stride <= levels.size() }
  claim levels.size() <= stride << level <= 4 * levels.size() by bits
}

// A timer gets to a level about 2^level frames from zero.
pub proof fn travel_fits(levels: Levels, level: Int, frames: Int) {
  require 0 <= level and levels.moves_up_to(level) and 0 <= frames <= 16 << level

  claim 0 <= frames * levels.stride(level) <= 1 << 58
}

// And it spends at most that many there.
pub proof fn leap_fits(levels: Levels, level: Int, steps: Int) {
  require 0 <= level and levels.moves_up_to(level)
  require steps * levels.stride(level) < levels.size()

  claim steps < 1 << level

  stride_fits(levels, level)
}

pub proof fn strides_halve(levels: Levels, level: Int) {
  require 0 <= level < 63

  spec whole = levels.whole_places(level)

  claim whole <= levels.stride(level) <= whole + 1 by bits
  claim levels.stride(level + 1) == (whole + 1) >> 1 by bits
}

pub proof fn tie_has_even_stride(significand: u64, fraction_bits: FractionBits) {
  require significand >= 1 << 63

  spec levels = Levels.new(significand, fraction_bits)
  spec tie = significand.trailing_zeros() + fraction_bits - 62

  claim tie <= fraction_bits + 1
  claim if tie <= fraction_bits { levels.digits >= 1 << 63 } by bits
  claim if tie >= 0 { levels.stride(tie) % 2 == 0 } by bits
}

pub proof fn likely_level_fits(levels: Levels, frames: Int, level: Int) {
  require 0 <= frames <= 1 << 60 and 0 <= level < 64 and levels.level_after(frames) <= level + 1

  claim frames <= 16 << level
}
