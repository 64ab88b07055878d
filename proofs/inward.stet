// What a line says about a timer that's heading for zero, and how the timer gets across.

import ./model as models { Model }
import ./outward { horizon }

// Whether a number is where a line's offset says. On the level that's exact, and elsewhere it's a
// bound.
pub spec fn fits(model: Model, level: Int, offset: Int, number: Int) -> Bool {
  if offset > model.size() { return number <= -model.floor(level + 1) }
  if offset < 1 { return number >= -model.floor(level) }

  number == model.value(level, -model.size() - offset)
}

pub spec fn is_line(model: Model, level: Int, origin: Int, intercept: Int) -> Bool {
  opaque

  intercept <= model.stride(level) and every frame in 1..horizon {
    fits(model, level, intercept + (origin - frame) * model.stride(level), model.at(frame))
  }
}

// Whether this is a timer's first frame on a level, not counting its start.
pub spec fn enters(model: Model, level: Int, frame: Int, offset: Int) -> Bool {
  frame >= 1
    and 1 <= offset <= model.size()
    and model.is_steady(level, offset)
    and model.at(frame) == model.value(level, -model.size() - offset)
    and (frame == 1 or offset + model.stride(level) > model.size())
    and (frame == 1 or model.at(frame - 1) <= -model.floor(level + 1))
}

// Whether this is its last.
pub spec fn leaves(model: Model, level: Int, frame: Int, offset: Int) -> Bool {
  opaque

  frame >= 1
    and 1 <= offset <= model.stride(level)
    and model.is_steady(level, offset)
    and model.at(frame) == model.value(level, -model.size() - offset)
}

proof fn takes_strides(model: Model, level: Int, frame: Int, offset: Int, count: Int) {
  spec last = offset - count * model.stride(level)

  require model.is_valid(), 1 <= level < 60, enters(model, level, frame, offset)
  require count >= 0, last >= 1
  decreases count

  claim model.at(frame + count) == model.value(level, -model.size() - last)
  claim last <= offset and model.is_steady(level, last)

  if count > 0 {
    takes_strides(model, level, frame, offset, count - 1)
    models.stride_is_rounded_increment(model, level)
    models.lands_on(model, level, -model.size() - last - model.stride(level), -model.size() - last)
  }
}

// The step down is one of the lower level's strides, unless that falls short of the power of two.
proof fn steps_down(model: Model, level: Int, frame: Int, offset: Int) {
  spec ahead = max(model.stride(level) - 2 * offset, 0)

  require model.is_valid(), 0 <= level < 59, leaves(model, level + 1, frame, offset)

  claim model.at(frame + 1) == model.value(level, ahead - 2 * model.size())
  claim model.at(frame) < -model.floor(level + 1) <= model.at(frame + 1)

  size = model.size()
  from = -2 * (size + offset)
  unfold leaves(model, level + 1, frame, offset)
  models.stride_is_rounded_increment(model, level)
  models.value_is_float(model, level, -size - offset)
  models.level_ends(model, level)
  if 8 * offset > model.quarters(level) {
    models.lands_above(model, level, from, -size)
    models.value_is_float(model, level, -size)
  } else if level == 0 {
    models.lands_near_zero(model, from)
  } else {
    models.lands_on(model, level, from, ahead - 2 * size)
  }

  models.values_keep_order(model, level, from, -2 * size)
}

pub proof fn enters_level_below(model: Model, level: Int, frame: Int, offset: Int) {
  require model.is_valid(), 1 <= level < 59, leaves(model, level + 1, frame, offset)
  claim enters(model, level, frame + 1, model.size() - max(model.stride(level) - 2 * offset, 0))

  models.stride_is_rounded_increment(model, level)
  steps_down(model, level, frame, offset)
}

proof fn frame_fits(model: Model, level: Int, entry: Int, offset: Int, count: Int, frame: Int) {
  spec stride = model.stride(level)

  require model.is_valid(), 1 <= level < 59, frame >= 1, count >= 0
  require enters(model, level, entry, offset), 1 <= offset - count * stride <= stride
  require model.at(entry + count + 1) >= -model.floor(level)

  claim fits(model, level, offset - (frame - entry) * stride, model.at(frame))

  if frame < entry {
    models.never_turns_back(model, frame, entry - 1)
  } else if frame <= entry + count {
    takes_strides(model, level, entry, offset, frame - entry)
  } else {
    models.never_turns_back(model, entry + count + 1, frame)
  }
}

// A leap of `count` strides ends on the level's last frame, and its line is right.
pub proof fn leap_is_right(model: Model, level: Int, entry: Int, offset: Int, count: Int) {
  spec stride = model.stride(level)
  spec last = offset - count * stride

  require model.is_valid(), 1 <= level < 59, enters(model, level, entry, offset)
  require 1 <= last <= stride

  claim leaves(model, level, entry + count, last) and is_line(model, level, entry + count, last)

  takes_strides(model, level, entry, offset, count)
  steps_down(model, level - 1, entry + count, last)
  prove every frame in 1..horizon {
    fits(model, level, last + (entry + count - frame) * stride, model.at(frame))
  } by {
    frame_fits(model, level, entry, offset, count, frame)
  }
}

pub proof fn line_gives(model: Model, level: Int, origin: Int, intercept: Int, frame: Int) {
  require is_line(model, level, origin, intercept), 1 <= frame < horizon
  claim fits(model, level, intercept + (origin - frame) * model.stride(level), model.at(frame))
  claim intercept <= model.stride(level)
}

pub proof fn line_extends(model: Model, level: Int, last: Int, offset: Int, origin: Int) {
  spec stride = model.stride(level)
  spec intercept = offset - (origin - last) * stride

  require is_line(model, level, last, offset), last <= origin

  claim is_line(model, level, origin, intercept)
}

proof fn adds_exactly(model: Model, frame: Int, from: Int, count: Int) {
  spec last = from + count * model.grains()

  require model.is_valid(), frame >= 0, count >= 0, model.at(frame) == model.value(0, from)
  require -2 * model.size() <= from, last <= 2 * model.size()
  decreases count

  claim model.at(frame + count) == model.value(0, last) and from <= last

  if count > 0 {
    adds_exactly(model, frame, from, count - 1)
    models.lands_near_zero(model, last - model.grains())
  }
}

// From the last inward frame, `count` exact steps would stay below level 1, and the next would be
// `beyond` places into it.
pub proof fn crosses_zero(model: Model, frame: Int, offset: Int, count: Int, beyond: Int) {
  spec size = model.size()
  spec grains = model.grains()
  spec up = (beyond + beyond / 2 % 2) / 2

  require model.is_valid(), leaves(model, 1, frame, offset), 0 <= beyond < grains
  require (count + 1) * grains == 4 * size + 2 * offset + beyond

  claim outward.enters(model, 1, frame + count + 1, up) and 2 <= count <= 4
  claim model.at(frame) < -model.floor(1) <= model.at(frame + 1)
  claim model.at(frame + count) <= model.floor(1)
  claim model.at(frame + count + 1) == model.value(1, size + up)

  models.stride_is_rounded_increment(model, 0)
  models.stride_is_rounded_increment(model, 1)
  scaling_keeps_order(count, 2, grains)
  scaling_keeps_order(count, 4, grains)
  steps_down(model, 0, frame, offset)

  // A tie on level 1 can round the first step by one place, which the last rounding then hides.
  first = max(grains - 2 * offset, 0) - 2 * size
  slip = first - (grains - 2 * offset - 2 * size)
  last = first + (count - 1) * grains
  prove slip == 0 or (slip == 1 and grains % 4 == 3 and (beyond % 4 == 0 or beyond % 4 == 3))

  adds_exactly(model, frame + 1, first, count - 1)
  models.lands_above(model, 0, last, size + up)
  models.level_ends(model, 0)
  models.values_keep_order(model, 0, 2 * size, last)
  outward.arrival_enters(model, 1, frame + count + 1, up)
}
