// A timer's values from frame 1 until it freezes, as a straight line on each level that it passes.
//
// A timer that's heading for zero first goes inward, down to level 1. Then every timer goes
// outward, until its stride is zero or it overflows. A value's level is in its exponent, and a
// frame's can be estimated from how long before or after zero it is, so no question needs a search.
//
// The few frames below level 1 have no line, and a tie can put a level's first frame off its line.
// The caller reaches those by real additions, from a frame shortly before.

part charting
part proofs/charts
part proofs/coverage
part proofs/equal_steps
part proofs/passings
part proofs/units
part proofs/values

import ./f64_layout { f64_exponent_bias, f64_fraction_bits, f64_fraction_mask }
import ./games { Game }
import ./levels {
  Digits, Level, Levels, Places, leap_fits, likely_level_fits, stride_fits, tie_has_even_stride,
  tie_level, travel_fits,
}
import ./proofs/ends
import ./proofs/floats
import ./proofs/inward
import ./proofs/model as models { Model }
import ./proofs/outward
import ./proofs/timing
import ./rounding { two_to }
import ./standard { exact, floats_are_standard, least_of, one, range_of, size_of }
import ./widths { FractionBits, Width }

// The small fields are together, and not in a Levels and a Timer, so that they share one word.
pub type Course {
  // A line's offset on some frame is its intercept, plus a stride for each frame between that one
  // and the origin. The lines are in the order that the timer takes them.
  intercepts: List<Int> = [],

  // A frame on which the timer is near zero, or would have been if it had started earlier.
  origin: Int = 0,

  // The power of two at the bottom of level 0, with the increment's sign. Measured in these, every
  // timer rises, and none of its values on a line is subnormal.
  unit: F64 = 1.0,
  digits: Digits = 1 << 63,
  fraction_bits: FractionBits = f64_fraction_bits,

  // Where the line that goes outward on level 1 is among the intercepts, or would be.
  first_outward: i8 = 0,
  pub readonly width: Width,
}
  claim @origin.abs() <= 1 << 58 and (@first_outward <= 0 or @origin > last_inward_distance)
  claim @intercepts.all(intercept => intercept.abs() <= 1 << 59)

  // No line has a stride of zero.
  claim @intercepts.is_empty() or (@first_outward <= @top() and @levels().moves_up_to(@top()))

// The highest level that has a line.
spec fn Course.top(self) -> Int { @intercepts.size - @first_outward }

// The course of a timer that freezes before it's on any line.
pub inline fn Course.empty(width: Width) -> Course { Course { width } }

// Returns the value on a frame after the start, if it's on the line that it's likeliest to be on.
pub inline fn Course.value_on_likely_line(self, frame: Int) -> F64? {
  proved require 0 <= frame <= 1 << 58

  time = frame - @origin
  @value_on_level(@levels().level_after(time.abs()), time)
}

// Returns the value on a frame after the start, if it's on any line. A stride is within a factor of
// two of the increment, so drift can only make the likely level wrong by one.
pub fn Course.value_on_any_line(self, frame: Int) -> F64? {
  proved require 0 <= frame <= 1 << 58

  time = frame - @origin
  likely = @levels().level_after(time.abs())
  @value_on_level(likely, time)
    else @value_on_level(likely + 1, time)
    else @value_on_level(likely - 1, time)
}

// `time` is the number of frames since the origin.
inline fn Course.value_on_level(self, level: Int, time: Int) -> F64? {
  proved require time.abs() <= 1 << 59 and @levels().level_after(time.abs()) <= level + 1

  offset = try @offset_on_level(level, time)
  side = side_of(time)
  places = ((@levels().size() + offset) ^ side) - side
  F64(places) * powers_of_two[f64_fraction_bits + level - @fraction_bits] * @unit
}

// Returns the timer's offset, if it's on this level's line.
inline fn Course.offset_on_level(self, level: Int, time: Int) -> Int? {
  proved require time.abs() <= 1 << 59 and @levels().level_after(time.abs()) <= level + 1

  if not 1 <= level < 64 { return none }

  side = side_of(time)
  intercept = try @intercepts.get(@line_index(level, side))
  stride = @levels().stride(level)
  proof likely_level_fits(@levels(), time.abs(), level)
  proof travel_fits(@levels(), level, time.abs())
  offset = intercept + time.abs() * stride

  // Going outward, an offset of up to one stride may be the level's first.
  if not (stride & ~side) < offset < @levels().size() { return none }

  offset
}

// Counts the equal steps that follow a frame after the start, to the end of its line. That's 0 if
// it isn't on one.
pub fn Course.steps_along_line(self, frame: Int) -> Places {
  proved require 0 <= frame <= 1 << 58

  time = frame - @origin
  likely = @levels().level_after(time.abs())
  @steps_on_level(likely, time)
    else @steps_on_level(likely + 1, time)
    else @steps_on_level(likely - 1, time)
    else 0
}

fn Course.steps_on_level(self, level: Int, time: Int) -> Places? {
  proved require time.abs() <= 1 << 59 and @levels().level_after(time.abs()) <= level + 1

  offset = try @offset_on_level(level, time)
  room = if time < 0 { offset - 1 } else { @levels().size() - 1 - offset }
  room / @levels().stride(level)
}

// When a timer gets past a limit: on a known frame, a few frames after one, or as it overflows.
pub type Passing = on(Int) | soon_after(Int) | on_overflow

// The limit has to be one that the timer starts short of and ends past. If `is_inclusive`, being
// equal to it counts as being past it.
pub inline fn Course.passing(self, limit: F64, is_inclusive: Bool) -> Passing {
  claim if result is :on(frame) { frame >= 1 }
  claim if result is :soon_after(frame) { 0 <= frame <= 1 << 60 }

  (side, level, offset) = locate(limit / @unit, is_inclusive, @fraction_bits)
  if level < 1 {
    goes_inward = @first_outward > 0
    return :soon_after(if goes_inward { @origin - last_inward_distance } else { 0 })
  }

  index = @line_index(level, side)
  if index < 0 or @intercepts.is_empty() { return :soon_after(0) }
  if index >= @intercepts.size { return :on_overflow }

  // That many steps from the origin, the line is at its last point on the limit's inner side.
  stride = @levels().stride(level)
  proof stride_fits(@levels(), level)
  steps = (offset - @intercepts[index]) / stride
  frame = @origin + 1 + (steps ^ side)

  // A tie can put the level's first frame, or the start, one place off the line.
  if offset <= stride { :soon_after(max(frame - 3, 0)) } else { :on(max(frame, 1)) }
}

// Takes a limit in units, and finds the gap between floats that a rising timer has to cross to get
// past it. Returns the gap's side of zero, and the level and offset of the float at its inner end.
inline fn locate(
  limit: F64,
  is_inclusive: Bool,
  fraction_bits: FractionBits,
) -> (Int, Int, Places) {
  bits = Int.wrap(limit.bits())
  inner = (bits & Int.max_value()) - Int(is_inclusive != (bits < 0))
  level = (inner >> f64_fraction_bits) - f64_exponent_bias
  (side_of(bits), level, (inner & f64_fraction_mask) >> (f64_fraction_bits - fraction_bits))
}

// Returns -1 before zero, where a timer goes inward, and 0 after it. Questions come in no order
// that the processor could predict, so this is used as a mask, and never branched on.
inline fn side_of(number: Int) -> Int { number >> 63 }

inline fn Course.line_index(self, level: Int, side: Int) -> Int {
  @first_outward + ((level - 1) ^ side)
}

inline fn Course.levels(self) -> Levels {
  Levels { digits: @digits, fraction_bits: @fraction_bits }
}

// These start from 2^-52.
const powers_of_two = powers_table()

fn powers_table() -> [F64; 128] {
  var powers = [0.0; 128]
  for index in 0..powers.size { powers[index] = (1.0).ldexp(index - f64_fraction_bits) }
  powers
}
