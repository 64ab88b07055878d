// Finds how far a timer can go in one leap. This is the simple way, which the reference timer
// is built on. The package itself doesn't call it.
//
// A stretch here stays inside one binade, which is the floats of one sign from a power of two up to
// the next. Once two steps in a row are equal, all the steps that land inside the binade are, for
// the reason that levels.stet gives.
//
// Evenly spaced floats of any width have evenly spaced F64 bit patterns, so a leap is one integer
// multiplication on those.

import ../widths { Width }

const fraction_bits = 52
const binade_size = 1 << fraction_bits

// The values that a timer holds on `steps + 1` frames in a row. Each step adds `stride` to the
// value's position. A value whose next steps aren't steady is a stretch by itself, with no steps.
pub type Stretch { pub readonly first: F64, stride: Int = 0, pub readonly steps: Int = 0 }

// Returns the stretch that starts at `first`. Both numbers have to be floats of the given width.
pub fn Stretch.new(first: F64, increment: F64, width: Width) -> Stretch {
  second = widths.add(width, first, increment)
  third = widths.add(width, second, increment)
  stride = position(second) - position(first)
  is_steady = share_binade(first, third) and position(third) - position(second) == stride
  if stride == 0 or not is_steady { return Stretch { first } }

  Stretch { first, stride, steps: steps_inside_binade(position(first) % binade_size, stride) }
}

pub fn Stretch.value_after(self, steps: Int) -> F64 {
  require 0 <= steps <= @steps

  F64.from_bits(u64(position(@first) + steps * @stride)).copysign(@first)
}

pub fn Stretch.last(self) -> F64 { @value_after(@steps) }

// Counts the steps that can be taken without passing `limit`, which has to be within the stretch.
pub fn Stretch.steps_up_to(self, limit: F64) -> Int {
  require min(@first, @last()) <= limit <= max(@first, @last()) and @steps > 0

  (position(limit) - position(@first)) / @stride
}

// Counts the steps from `offset` that land strictly between the binade's powers of two. A step to
// either edge is left to a real addition, since the floats are twice as close below the lower one,
// and the upper one may be an overflow.
fn steps_inside_binade(offset: Int, stride: Int) -> Int {
  require 0 <= offset < binade_size
  require stride != 0 and 0 < offset + stride < binade_size

  claim result >= 1 and 0 < offset + result * stride < binade_size
  claim not (0 < offset + (result + 1) * stride < binade_size)

  if stride > 0 { (binade_size - 1 - offset) / stride } else { (offset - 1) / -stride }
}

// How many F64s it is from zero to this one.
fn position(value: F64) -> Int { Int(value.bits() & 0x7fff_ffff_ffff_ffff) }

fn share_binade(a: F64, b: F64) -> Bool { a.bits() >> fraction_bits == b.bits() >> fraction_bits }
