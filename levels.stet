// An increment, as the floats of each size see it. The whole package rests on this idea.
//
// The floats from one power of two up to the next are evenly spaced, so adding the increment to any
// of them leaves the same remainder to be rounded, and moves it the same distance. The exception is
// a tie, which goes to the even neighbor. That moves an odd float an odd number of places, and from
// then on the timer is even and moves an even number. So after its first step there, a timer takes
// equal steps up to the next power of two, and one division says how many.
//
// The package uses these words for it:
// - A level is the floats from one power of two up to the next, on either side of zero. Level 0 is
//   the one that the increment itself is on, level 1 is the next one up, and so on.
// - A place is the gap between a level's floats, and a level is `size` places long. A float's
//   offset is how many places it's above the level's power of two.
// - A level's stride is the increment, rounded to whole places. Each frame moves a timer that far.
// - A stretch is any frames in a row whose steps are equal, even one frame, or all that follow the
//   freeze.
// - A line is the formula for the stretch that crosses a level: an intercept, plus a stride for
//   each frame. A leap finds where that stretch ends.

part proofs/strides

import ./f64_layout { f64_fraction_bits }
import ./widths { FractionBits }

pub type Level = Int where 0 <= it < 64

// A distance within a level, or the length of a stride.
pub type Places = Int where 0 <= it <= 1 << 53

// The increment's significand from the top bit down, as `Levels.new` adjusts it.
pub type Digits = u64 where it >= (1 << 63) - 1

// A significand's leading 1 is bit 63, so its fraction starts here. Counting down by a width's
// fraction bits leads to the first bit that level 0 has no room for, which is worth half a place.
const first_fraction_bit = 62

pub data Levels { digits: Digits, fraction_bits: FractionBits }

// Strides round halves up, and the increment ends in a half on just one level. If it should round
// down there, to an even stride, then taking a hair off it does that and changes no other stride.
pub inline fn Levels.new(significand: u64, fraction_bits: FractionBits) -> Levels {
  require significand >= 1 << 63

  rounds_down = (significand >> significand.trailing_zeros()) & 2 == 0
  Levels { digits: significand - u64(rounds_down), fraction_bits }
}

pub inline fn Levels.size(self) -> Places { 1 << @fraction_bits }

pub inline fn Levels.stride(self, level: Level) -> Places { (@half_places(level) + 1) >> 1 }

// The increment rounded down, on a level where it isn't a whole number of places.
pub inline fn Levels.whole_places(self, level: Level) -> Places { @half_places(level) >> 1 }

inline fn Levels.half_places(self, level: Level) -> Int {
  Int(@digits >> (first_fraction_bit - @fraction_bits)) >> level
}

// The level on which the increment ends in half a place, so that its sums are ties. On the levels
// below, it's a whole number of places.
pub inline fn tie_level(significand: u64, fraction_bits: FractionBits) -> Int {
  significand.trailing_zeros() + fraction_bits - first_fraction_bit
}

// The level of the increment times this many frames, or -1 for none.
pub inline fn Levels.level_after(self, frames: Int) -> Int {
  require frames >= 0

  (u64(frames) * 2).mul_high(@digits).bit_width() - 1
}

// How many frames a timer spends on a level, and how far its last is from the level's far end.
pub data Leap { frames: Int, gap: Int }

// Crosses a level, from at most one stride past its near end.
//
// The division is of the whole level, and not of what's left of it. That way it doesn't wait for
// the level before, and the processor works on several at once.
pub inline fn Levels.leap(self, stride: Places, ahead: Int) -> Leap {
  proved require stride >= 1 and 0 <= ahead <= stride

  // It takes every step that stays on the level, and no more.
  claim ahead + (result.frames - 1) * stride == @size() - 1 - result.gap
  claim 0 <= result.gap < stride and 0 <= result.frames <= @size()

  (steps, spare) = @divide_level(stride)
  gap = spare - ahead
  overshoots = gap >> 63  // It's -1 or 0, as a branch here would be a coin toss.
  Leap { frames: steps + 1 + overshoots, gap: gap + (stride & overshoots) }
}

// Divides the distance from a level's first float to its last. The highest ten levels of every
// timer have short strides, which a table divides by faster than the processor does.
inline fn Levels.divide_level(self, stride: Places) -> (Places, Places) {
  proved require stride >= 1
  claim result.0 * stride + result.1 == @size() - 1 and result.1 < stride

  length = @size() - 1
  if stride >= short_strides { return (length / stride, length % stride) }

  proof table_divides(stride, @fraction_bits)
  steps = steps_in_f64_level[stride] >> (f64_fraction_bits - @fraction_bits)
  (steps, length - steps * stride)
}

const short_strides = 1024
const steps_in_f64_level = steps_table()

fn steps_table() -> [Places; short_strides] {
  var steps: [Places; short_strides] = [0; short_strides]
  for stride in 1..short_strides { steps[stride] = ((1 << f64_fraction_bits) - 1) / stride }
  steps
}
