// Follows a timer across its levels, to find their lines.
//
// A timer that's heading for zero goes inward and crosses it, and any other starts partway out.
// After either start, it goes outward until it freezes.

part of course

// The origin is this many frames after a timer's last inward frame, which is about that far from
// zero.
const last_inward_distance = 2

// The floats below level 1 go from -2 units to 2, and each addition there gains at least one.
const additions_to_leave_zero = 4

// A timer passes at most 53 powers of two on each side of zero. Only claims and tests use this.
const most_leaps = 2 * 53

// A course, the frame on which the timer freezes, and its final value.
pub data Chart { course: Course, frame: Int, value: F64 }

// An increment's levels, and where they are among the width's floats. `unit` is the power of two at
// the bottom of level 0, and `top` is the last level on which a timer moves.
type Scale { levels: Levels, unit: F64, tie: Int, top: Int }
  claim @levels.moves_up_to(@top)
  claim -64 <= @tie <= 53 and (@tie < 0 or @levels.stride(@tie) % 2 == 0)

// A line's first point on an outward level, which is `distance` frames after the origin.
type Entry { level: Level, distance: Int, offset: Places }

// A timer's origin, and where its outward lines begin.
type Opening { origin: Int, entry: Entry }

// Charts a timer from `second`, its value on frame 1. Both numbers have to be floats of the width.
pub fn chart(second: F64, increment: F64, width: Width, game: ProofOnly<Game>) -> Chart {
  spec applies = is_charting(game, second, increment, width)

  proved require applies or not floats_are_standard()
  claim 1 <= result.frame <= 1 << 58 and result.course.width == width
  claim if applies { game.freezes(result.frame, result.value) }
  claim if applies { result.course.describes(game, result.frame) }
  claim Levels.leap.calls.size <= most_leaps

  if increment == 0.0 {
    proof if applies { games.zero_freezes(game) }
    return Chart { course: Course.empty(width), frame: 1, value: second }
  }

  scale = Scale.new(increment, width, game)
  (frame, value) = leave_zero(second, increment, scale.unit, width, game, proof_only(scale.top))
  (side, level, offset) =
    locate(value / scale.unit, is_inclusive: false, scale.levels.fraction_bits)
  proof if level <= scale.top { stride_fits(scale.levels, level) }
  proof if applies {
    start_is_right(game, model_of(game), scale.unit, scale.top, frame)
  }

  if level > scale.top { return Chart { course: Course.empty(width), frame, value } }

  // There's a line for each level that the timer passes, on either side of zero.
  first_outward = if side < 0 { level } else { 1 - level }
  var intercepts = List.filled(first_outward + scale.top, 0)
  opening = if side < 0 {
    start_inward(scale, frame, level, offset, edit intercepts, game)
  } else {
    start_outward(scale, frame, level, offset, value / increment, game)
  }

  finish(scale, opening, intercepts, first_outward, width, game)
}

inline fn Scale.new(increment: F64, width: Width, game: ProofOnly<Game>) -> Scale {
  spec applies = game.is_sound() and identical(increment, game.increment) and width == game.width

  proved require increment != 0.0
  claim if applies { result.is_for(game) }

  fraction_bits = widths.fraction_bits(width)
  (significand, unit) = split(increment)
  tie = tie_level(significand, fraction_bits)

  // The top level is the last that's finite, and whose places are less than twice the increment.
  top = min(fraction_bits + Int(tie <= fraction_bits), widths.max_exponent(width) - exponent(unit))

  proof tie_has_even_stride(significand, fraction_bits)
  proof if applies { top_is_right(game, tie, top) }
  Scale { levels: Levels.new(significand, fraction_bits), unit, tie, top }
}

// Starts a timer that's heading for zero, and is at this level and offset on this frame. It's
// followed down to level 1, which fills in its inward lines, and then across zero.
inline fn start_inward(
  scale: Scale,
  frame: Int,
  level: Int,
  offset: Places,
  edit intercepts: [Int],
  game: ProofOnly<Game>,
) -> Opening {
  spec model = model_of(game)
  spec applies = scale.is_for(game)
    and frame == 1
    and inward.enters(model, level, 1, offset + 1)
    and model.at(1) >= -model.floor(level + 1)

  proved require 1 <= frame <= 5 and 1 <= level <= scale.top and offset < scale.levels.size()
  proved require intercepts.size == level + scale.top
  claim result.fits(scale, intercepts, first_outward: level)
  claim if applies { result.is_right(model, intercepts, first_outward: level) }
  claim Levels.leap.calls.size <= 53

  // The outward lines aren't known yet, so their room serves as scratch space.
  (frames, last) = go_inward(
    scale.levels,
    offset,
    edit intercepts[..level],
    edit intercepts[level..],
    proof_only(model),
  )

  entry = cross_zero(scale.levels, last, proof_only(model), proof_only(1 + frames))
  Opening { origin: frame + frames + last_inward_distance, entry }
}

// Starts a timer that's going away from zero, and is at this level and offset on this frame. Its
// value there is about this many increments.
inline fn start_outward(
  scale: Scale,
  frame: Int,
  level: Int,
  offset: Places,
  increments: F64,
  game: ProofOnly<Game>,
) -> Opening {
  spec model = model_of(game)
  spec own_stride = scale.levels.stride(level)
  spec applies = scale.is_for(game)
    and outward.enters(model, level, frame - offset / own_stride, offset % own_stride)
    and model.at(5) >= model.floor(level)
    and is_leaving_zero(game, model, frame, game.at(frame))
    and locate(game.at(frame) / scale.unit, false, model.fraction_bits) == (0, level, offset)
    and identical(increments, game.at(frame) / game.increment)

  proved require 1 <= frame <= 5 and 1 <= level <= scale.top and offset < scale.levels.size()
  claim result.fits(scale, [], first_outward: 1 - level)
  claim if applies { result.is_right(model, [], first_outward: 1 - level) }

  stride = scale.levels.stride(level)
  steps = offset / stride

  // This is an estimate. Any origin gives the same lines, and a good one finds them sooner.
  distance = increments.to_int_clamped(steps, 2 << level)
  proof if applies { estimate_is_timed(game, model, scale.unit, scale.top, frame) }

  Opening {
    origin: frame - distance,
    entry: Entry { level, distance: distance - steps, offset: offset % stride },
  }
}

// Fills in the outward lines, after any inward ones. The timer freezes as it leaves the last.
inline fn finish(
  scale: Scale,
  opening: Opening,
  take intercepts: List<Int>,
  first_outward: Int,
  width: Width,
  game: ProofOnly<Game>,
) -> Chart {
  spec model = model_of(game)
  spec applies = scale.is_for(game)
    and opening.is_right(model, old intercepts, first_outward)
    and width == game.width

  proved require intercepts.size == first_outward + scale.top
  proved require opening.fits(scale, intercepts, first_outward)
  claim 1 <= result.frame <= 1 << 58 and result.course.width == width
  claim if applies { game.freezes(result.frame, result.value) }
  claim if applies { result.course.describes(game, result.frame) }
  claim Levels.leap.calls.size <= 53

  Scale { levels, unit, tie, top } = scale
  Opening { origin, entry } = opening
  distance = go_outward(
    levels,
    entry,
    tie,
    edit intercepts[max(first_outward, 0)..],
    proof_only(model),
    proof_only(origin),
  )

  // The outward lines have now overwritten any scratch space, so every intercept is a line's.
  prove if applies {
    every index, intercept in intercepts {
      is_line(model, origin, index - first_outward, intercept)
    }
  }

  proof if applies {
    final_value_is_right(game, unit, top)
    ends.freezes_at_top(game, model, top, origin + distance, width.round(unit * F64(2 << top)))
  }

  Chart {
    course: Course {
      intercepts,
      origin,
      unit,
      digits: levels.digits,
      fraction_bits: levels.fraction_bits,
      first_outward: i8(first_outward),
      width,
    },
    frame: origin + distance,

    // A stride of one place lands on the next power of two, unless that's an overflow.
    value: width.round(unit * F64(2 << top)),
  }
}

// A start near zero may have finer bits than the increment, so it leaves by real additions. Returns
// the first frame after the start that's on level 1 or above, and its value.
inline fn leave_zero(
  second: F64,
  increment: F64,
  unit: F64,
  width: Width,
  game: ProofOnly<Game>,
  top: ProofOnly<Int>,
) -> (Int, F64) {
  spec model = model_of(game)
  spec applies = is_charting(game, second, increment, width)
    and has_unit(game, model, unit)
    and ends.is_top(game, model, top)

  proved require applies or not floats_are_standard()
  claim 1 <= result.0 <= 1 + additions_to_leave_zero and not -2.0 <= result.1 / unit < 2.0
  claim widths.add.calls.size <= additions_to_leave_zero
  claim if applies { is_leaving_zero(game, model, result.0, result.1) }

  var frame = 1, value = second
  while -2.0 <= value / unit < 2.0 {
    invariant 1 <= frame <= 1 + additions_to_leave_zero and widths.add.calls.size < frame
    invariant if applies { is_leaving_zero(game, model, frame, value) }
    decreases additions_to_leave_zero - frame + 1

    proof if applies {
      frame_is_located(game, model, unit, top, frame)
      games.frame_adds(game, frame)
      ends.gains_units(model, 1, additions_to_leave_zero)
      models.level_ends(model, 0)
    }

    if frame > additions_to_leave_zero { standard.violated("four additions cross level 0") }
    (frame, value) = (frame + 1, widths.add(width, value, increment))
  }

  (frame, value)
}

// Splits a number into its significand, from the top bit down, and a power of two with its sign.
inline fn split(number: F64) -> (u64, F64) {
  proved require number != 0.0
  claim result.0 >= 1 << 63

  top_bit = u64(1 << 63)
  fraction = number.bits() & f64_fraction_mask
  sign_and_exponent = number.bits() - fraction
  if number.abs() >= F64.smallest_normal() {
    return (top_bit | (fraction << (63 - f64_fraction_bits)), F64.from_bits(sign_and_exponent))
  }

  zeros = fraction.leading_zeros()
  (fraction << zeros, F64.from_bits(sign_and_exponent | (top_bit >> zeros)))
}

// A subnormal's is given as -1023.
inline fn exponent(number: F64) -> Int {
  Int(number.abs().bits() >> f64_fraction_bits) - f64_exponent_bias
}

// Finds the inward lines, with one intercept for each level from the first down to 1. Returns the
// number of frames until the last one on level 1, and its offset.
//
// Going inward, a level has its upper power of two and not its lower one, so `room` is one less
// than the offset.
inline fn go_inward(
  levels: Levels,
  room: Places,
  edit intercepts: [Int],
  edit last_frames: [Int],
  model: ProofOnly<Model>,
) -> (Int, Places) {
  spec first = (old intercepts).size
  spec applies = has_levels(model, levels) and inward.enters(model, first, 1, room + 1)

  require 1 <= intercepts.size <= 53, intercepts.size <= last_frames.size
  proved require levels.moves_up_to(intercepts.size) and room < levels.size()
  claim 0 <= result.0 <= 1 << 55 and 1 <= result.1 <= levels.stride(1)
  claim intercepts.all(intercept => intercept.abs() <= 1 << 59)
  claim Levels.leap.calls.size <= 53
  claim if applies { inward.leaves(model, 1, 1 + result.0, result.1) }
  claim if applies {
    every index, intercept in intercepts {
      inward.is_line(model, first - index, 1 + result.0 + last_inward_distance, intercept)
    }
  }

  count = intercepts.size
  proof leap_fits(levels, count, room / levels.stride(count))
  var frame = room / levels.stride(count), gap = room % levels.stride(count)
  proof if applies { inward.leap_is_right(model, count, 1, room + 1, frame) }

  (intercepts[0], last_frames[0]) = (gap + 1, frame)
  for index in 1..count {
    invariant 0 <= frame <= index * (1 << 54) and -(1 << 54) <= gap <= 1 << 54
    invariant 0 <= gap < levels.stride(count - index + 1)
    invariant every done in 0..index {
      1 <= intercepts[done] <= 1 << 53
        and 0 <= last_frames[done] <= frame
        and frame + (2 << (count - index)) <= last_frames[done] + (2 << (count - done))
    }

    invariant if applies { inward.leaves(model, count - index + 1, 1 + frame, gap + 1) }
    invariant if applies {
      every done in 0..index {
        inward.is_line(model, count - done, 1 + last_frames[done], intercepts[done])
      }
    }

    // The step down is a stride of the lower level, whose places are half as long. If that falls
    // short of the power of two, the real sum is rounded to it.
    stride = levels.stride(count - index)
    proof stride_fits(levels, count - index)
    leap = levels.leap(stride, ahead: max(stride - 2 * (gap + 1), 0))
    proof leap_fits(levels, count - index, leap.frames - 1)
    proof if applies {
      offset = model.size() - max(stride - 2 * (gap + 1), 0)
      inward.enters_level_below(model, count - index, 1 + frame, gap + 1)
      inward.leap_is_right(model, count - index, 2 + frame, offset, leap.frames - 1)
    }

    (frame, gap) = (frame + leap.frames, leap.gap)
    (intercepts[index], last_frames[index]) = (gap + 1, frame)
  }

  // Only now is the origin known, to extend each line back to it.
  origin = frame + last_inward_distance
  spec lasts = intercepts
  for index in 0..count {
    invariant if applies {
      every done in 0..index {
        inward.is_line(model, count - done, 1 + origin, intercepts[done])
      }
    }

    proof if applies {
      inward.line_extends(model, count - index, 1 + last_frames[index], lasts[index], 1 + origin)
    }

    proof travel_fits(levels, count - index, origin - last_frames[index])
    intercepts[index] -= (origin - last_frames[index]) * levels.stride(count - index)
  }

  (frame, gap + 1)
}

// Goes from the last inward offset on level 1 to the first outward one. Every sum on the way is a
// whole number of level 0's places. The first may be rounded by one, but never so as to change the
// rounding of the last, and the others are exact.
inline fn cross_zero(
  levels: Levels,
  offset: Places,
  model: ProofOnly<Model>,
  frame: ProofOnly<Int>,
) -> Entry {
  spec applies = has_levels(model, levels) and inward.leaves(model, 1, frame, offset)
  spec origin = frame + last_inward_distance

  proved require 1 <= offset <= levels.stride(1)
  claim result.level == 1 and 0 <= result.distance <= 4 and result.offset <= levels.stride(1)
  claim if applies {
    outward.enters(model, 1, origin + result.distance, result.offset)
  }

  claim if applies { model.at(frame) < -model.floor(1) <= model.at(frame + 1) }
  claim if applies { timing.is_timed(model, origin) }

  stride = levels.stride(0)
  proof stride_fits(levels, 0)
  room = 2 * (levels.size() + offset) + 2 * levels.size() - 1
  proof if applies {
    models.stride_is_rounded_increment(model, 0)
    inward.crosses_zero(model, frame, offset, room / stride, stride - 1 - room % stride)
    timing.crossing_is_timed(model, frame, offset, room / stride, stride - 1 - room % stride)
  }

  Entry {
    level: 1,
    distance: room / stride + 1 - last_inward_distance,
    offset: halve_to_even(stride - 1 - room % stride),
  }
}

// Finds the outward lines, with one intercept for each level from the entry's up. Returns how many
// frames after the origin the timer leaves the last.
//
// The first loop would be right on every level, and the second is only for speed. It leaves out the
// tests for a tie, which can't happen past the tie's level. With the first loop alone, making a
// 64-bit timer takes about a tenth longer (bench/main.stet).
inline fn go_outward(
  levels: Levels,
  entry: Entry,
  tie: Int,
  edit intercepts: [Int],
  model: ProofOnly<Model>,
  origin: ProofOnly<Int>,
) -> Int {
  spec top = entry.level + (old intercepts).size - 1
  spec applies = has_levels(model, levels)
    and model.tie() == tie
    and outward.enters(model, entry.level, origin + entry.distance, entry.offset)

  require entry.level + intercepts.size <= 54, 0 <= entry.distance <= 1 << 55
  proved require 1 <= entry.level <= top and levels.moves_up_to(top)
  proved require entry.distance <= 2 << entry.level and entry.offset <= levels.stride(entry.level)
  proved require -64 <= tie <= 53 and (tie < 0 or levels.stride(tie) % 2 == 0)
  claim result <= 1 << 55 and is_past_first_level(levels, entry, result)
  claim intercepts.all(intercept => intercept.abs() <= 1 << 59)
  claim Levels.leap.calls.size <= 53
  claim if applies { outward.reaches(model, top + 1, origin + result) }
  claim if applies {
    every index, intercept in intercepts {
      outward.is_line(model, entry.level + index, origin, intercept)
    }
  }

  var distance = entry.distance, offset = Int(entry.offset)
  past_tie = (tie + 1 - entry.level).clamp(0, intercepts.size)
  for index in 0..past_tie {
    invariant 0 <= distance <= (index + 2) * (1 << 54) and -(1 << 55) <= offset <= 1 << 55
    invariant is_in_bounds(levels, entry, entry.level + index, distance, offset)
    invariant every done in 0..index { intercepts[done].abs() <= 1 << 59 }
    invariant if applies {
      has_come_to(model, entry, entry.level + index, origin + distance, offset)
    }

    invariant if applies {
      every done in 0..index {
        outward.is_line(model, entry.level + done, origin, intercepts[done])
      }
    }

    level = entry.level + index
    proof level_fits(levels, level, distance)
    proof if applies {
      outward.tie_is_joined(model, level, origin + distance, offset)
    }

    stride = levels.stride(level)
    whole = levels.whole_places(level)

    // From an odd float, a tie rounds the other way. The line is the one that the timer then joins.
    if level == tie {
      offset += (offset & 1) * if stride == whole { 1 } else { -1 }
    }

    intercepts[index] = offset - distance * stride
    leap = levels.leap(stride, ahead: offset)
    proof leap_fits(levels, level, leap.frames - 1)
    proof if applies {
      models.stride_is_rounded_increment(model, level)
      outward.leap_is_right(model, level, origin, distance, offset, leap.frames, leap.gap)
    }

    distance += leap.frames
    offset = if level < tie {
      halve_to_even(stride - 1 - leap.gap)
    } else {
      (whole - leap.gap) >> 1
    }
  }

  // The next level's places are twice as long. From here on the increment has a fraction of a place
  // left over, so the step up is never a tie.
  for index in past_tie..intercepts.size {
    invariant 0 <= distance <= (index + 2) * (1 << 54) and -(1 << 55) <= offset <= 1 << 55
    invariant is_in_bounds(levels, entry, entry.level + index, distance, offset)
    invariant every done in 0..index { intercepts[done].abs() <= 1 << 59 }
    invariant if applies {
      has_come_to(model, entry, entry.level + index, origin + distance, offset)
    }

    invariant if applies {
      every done in 0..index {
        outward.is_line(model, entry.level + done, origin, intercepts[done])
      }
    }

    level = entry.level + index
    proof level_fits(levels, level, distance)
    stride = levels.stride(level)
    intercepts[index] = offset - distance * stride
    leap = levels.leap(stride, ahead: offset)
    proof leap_fits(levels, level, leap.frames - 1)
    proof if applies {
      models.stride_is_rounded_increment(model, level)
      outward.leap_is_right(model, level, origin, distance, offset, leap.frames, leap.gap)
    }

    distance += leap.frames
    offset = (levels.whole_places(level) - leap.gap) >> 1
  }

  distance
}

inline fn halve_to_even(number: Int) -> Int { (number + ((number >> 1) & 1)) >> 1 }
