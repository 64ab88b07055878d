// Proves the fact that stretches.stet is built on: among evenly spaced values, two equal steps in a
// row mean that every later step is the same. This is about a model of rounding, and not the code.

// Values are counted in places, and an increment is `whole + part / parts` of them.
pub data Increment { whole: Int, part: Int, parts: Int } where 0 <= part < parts

spec fn rounded_step(place: Int, increment: Increment) -> Int {
  Increment { whole, part, parts } = increment
  lower = place + whole
  rounds_down = 2 * part < parts or (2 * part == parts and lower % 2 == 0)
  if rounds_down { lower } else { lower + 1 }
}

spec fn place_after(frames: Int, start: Int, increment: Increment) -> Int {
  if frames <= 0 { return start }
  rounded_step(place_after(frames - 1, start, increment), increment)
}

pub proof fn equal_steps_continue(frames: Int, start: Int, stride: Int, increment: Increment) {
  require frames >= 0
  require rounded_step(start, increment) == start + stride
  require rounded_step(start + stride, increment) == start + 2 * stride

  claim place_after(frames, start, increment) == start + frames * stride
  claim place_after(frames + 1, start, increment) == place_after(frames, start, increment) + stride

  if frames > 0 { equal_steps_continue(frames - 1, start, stride, increment) }
}
