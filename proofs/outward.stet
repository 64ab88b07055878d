// What a line says about a timer that's going away from zero, and why each leap finds one.

import ./model as models { Model }

// No course has a frame as late as this.
pub const horizon = 1 << 62

// Whether a number is where a line's offset says. Past the first stride of the level that's exact,
// and elsewhere it's a bound.
pub spec fn fits(model: Model, level: Int, offset: Int, number: Int) -> Bool {
  if offset >= model.size() { return number >= model.floor(level + 1) }
  if offset < 0 { return number <= model.floor(level) }
  if number >= model.floor(level + 1) { return false }
  if offset > model.stride(level) { return number == model.value(level, model.size() + offset) }

  number <= model.value(level, model.size() + model.stride(level))
}

pub spec fn is_line(model: Model, level: Int, origin: Int, intercept: Int) -> Bool {
  opaque

  intercept <= model.stride(level) and every frame in 1..horizon {
    fits(model, level, intercept + (frame - origin) * model.stride(level), model.at(frame))
  }
}

// Whether a timer goes on as if it had come to a level on this frame, at this offset. A frame
// before 1 stands for a timer that starts partway along the level.
pub spec fn enters(model: Model, level: Int, frame: Int, offset: Int) -> Bool {
  opaque

  first = max(frame, 1)
  first_offset = offset + (first - frame) * model.stride(level)
  0 <= offset <= model.stride(level)
    and first_offset < model.size()
    and (first == frame or model.is_steady(level, offset))
    and fits(model, level, first_offset, model.at(first))
    and model.at(first + 1) == model.next(model.value(level, model.size() + first_offset))
    and (first == 1 or model.at(first - 1) <= model.floor(level))
}

// Whether this is the first frame that's on a level or above it.
pub spec fn reaches(model: Model, level: Int, frame: Int) -> Bool {
  frame >= 2
    and model.at(frame - 1) < model.floor(level) <= model.at(frame)
    and (model.stride(level) > 0 or model.at(frame) == model.floor(level))
}

// The offset on the next level, after a last frame that's `gap` places from this one's last float.
pub spec fn step_up(model: Model, level: Int, gap: Int) -> Int {
  if level >= model.tie() { return (model.whole(level) - gap) / 2 }

  beyond = model.stride(level) - 1 - gap
  (beyond + beyond / 2 % 2) / 2
}

// The even offset that an odd one on the tie's level is as good as.
pub spec fn joined(model: Model, level: Int, offset: Int) -> Int {
  if model.is_steady(level, offset) { return offset }
  if model.stride(level) == model.whole(level) { offset + 1 } else { offset - 1 }
}

pub proof fn takes_stride(model: Model, level: Int, offset: Int) {
  spec next = offset + model.stride(level)

  require model.is_valid(), 1 <= level < 60, model.is_steady(level, offset)
  require 0 <= offset, next <= model.size()

  claim model.next(model.value(level, model.size() + offset))
    == model.value(level, model.size() + next)
  claim model.is_steady(level, next)

  size = model.size()
  models.stride_is_rounded_increment(model, level)
  if 4 * offset + model.quarters(level) <= 4 * size {
    models.lands_on(model, level, size + offset, size + next)
  } else {
    models.lands_above(model, level, size + offset, size)
    models.level_ends(model, level)
  }
}

proof fn takes_strides(model: Model, level: Int, frame: Int, offset: Int, count: Int) {
  spec last = offset + count * model.stride(level)
  spec value = model.value(level, model.size() + last)

  require model.is_valid(), 1 <= level < 60, model.is_steady(level, offset)
  require frame >= 0, offset >= 0, count >= 0, last < model.size()
  require model.at(frame + 1) == model.next(model.value(level, model.size() + offset))
  decreases count

  claim model.at(frame + count + 1) == model.next(value)
  claim count == 0 or model.at(frame + count) == value
  claim last >= offset and model.is_steady(level, last)

  if count > 0 {
    takes_strides(model, level, frame, offset, count - 1)
    takes_stride(model, level, last - model.stride(level))
  }
}

proof fn steps_up(model: Model, level: Int, gap: Int) {
  spec size = model.size()
  spec up = step_up(model, level, gap)

  require model.is_valid(), 1 <= level < 59, 0 <= gap < model.stride(level)
  require model.is_steady(level, size - 1 - gap)

  claim model.next(model.value(level, 2 * size - 1 - gap)) == model.value(level + 1, size + up)
  claim 0 <= up <= model.stride(level + 1) and up < size

  models.stride_is_rounded_increment(model, level)
  if gap + 1 == model.stride(level) {
    takes_stride(model, level, size - 1 - gap)
    models.level_ends(model, level)
  } else {
    models.lands_above(model, level, 2 * size - 1 - gap, size + up)
  }
}

pub proof fn tie_is_joined(model: Model, level: Int, frame: Int, offset: Int) {
  spec even = joined(model, level, offset)

  require model.is_valid(), 1 <= level < 59, enters(model, level, frame, offset)

  claim enters(model, level, frame, even) and model.is_steady(level, even)

  if not model.is_steady(level, offset) {
    size = model.size()
    unfold enters(model, level, frame, offset)
    models.stride_is_rounded_increment(model, level)
    prove frame >= 1 and 0 <= even <= model.stride(level) and even < size and even % 2 == 0
    if offset + model.whole(level) < size {
      takes_stride(model, level, even)
      models.lands_on(model, level, size + offset, size + even + model.stride(level))
    } else {
      steps_up(model, level, size - 1 - even)
      models.lands_above(model, level, size + offset, size + step_up(model, level, size - 1 - even))
    }
  }
}

pub proof fn arrival_enters(model: Model, level: Int, frame: Int, offset: Int) {
  require model.is_valid(), level >= 1, frame >= 1
  require 0 <= offset <= model.stride(level), offset < model.size()
  require model.at(frame) == model.value(level, model.size() + offset)
  require frame == 1 or model.at(frame - 1) <= model.floor(level)
  claim enters(model, level, frame, offset)

  models.level_ends(model, level)
}

// A level's frames, from its entry to the first one beyond it.
proof fn frame_is_on_level(model: Model, level: Int, entry: Int, offset: Int, frame: Int) {
  spec here = offset + (frame - entry) * model.stride(level)

  require model.is_valid(), 1 <= level < 59, model.stride(level) >= 1
  require enters(model, level, entry, offset), model.is_steady(level, offset)
  require frame >= max(entry, 1), here < model.size()

  claim here >= 0 and fits(model, level, here, model.at(frame)) and model.is_steady(level, here)
  claim model.at(frame + 1) == model.next(model.value(level, model.size() + here))

  size = model.size()
  stride = model.stride(level)
  first = max(entry, 1)
  first_offset = offset + (first - entry) * stride
  models.stride_is_rounded_increment(model, level)
  takes_strides(model, level, first, first_offset, frame - first)
  models.level_ends(model, level)
  models.values_keep_order(model, level, size + here, 2 * size)
}

pub proof fn strides_stay_steady(model: Model, level: Int, offset: Int, count: Int) {
  require model.is_valid(), 0 <= level < 60, count >= 0
  decreases count
  claim count * model.stride(level) >= 0
  claim model.is_steady(level, offset + count * model.stride(level))
    == model.is_steady(level, offset)

  models.stride_is_rounded_increment(model, level)
  if count > 0 { strides_stay_steady(model, level, offset, count - 1) }
}

proof fn frame_fits(model: Model, level: Int, entry: Int, offset: Int, exit: Int, frame: Int) {
  spec stride = model.stride(level)
  spec here = offset + (frame - entry) * stride

  require model.is_valid(), 1 <= level < 59, stride >= 1, frame >= 1, exit >= 1
  require enters(model, level, entry, offset), model.is_steady(level, offset)
  require offset + (exit - 1 - entry) * stride < model.size(),
    model.at(exit) >= model.floor(level + 1)

  claim fits(model, level, here, model.at(frame))

  if frame < entry {
    models.never_turns_back(model, frame, entry - 1)
    models.level_ends(model, level)
  } else if here < model.size() {
    frame_is_on_level(model, level, entry, offset, frame)
  } else {
    models.never_turns_back(model, exit, frame)
  }
}

// A leap's line is right, and so is the entry that it gives the next level.
pub proof fn leap_is_right(
  model: Model,
  level: Int,
  origin: Int,
  distance: Int,
  offset: Int,
  frames: Int,
  gap: Int,
) {
  spec stride = model.stride(level)
  spec exit = origin + distance + frames

  require model.is_valid(), 1 <= level < 59, 0 <= gap < stride, distance >= 0
  require enters(model, level, origin + distance, offset), model.is_steady(level, offset)
  require offset + (frames - 1) * stride == model.size() - 1 - gap

  claim is_line(model, level, origin, offset - distance * stride)
  claim enters(model, level + 1, exit, step_up(model, level, gap))
    and reaches(model, level + 1, exit)

  entry = origin + distance
  up = step_up(model, level, gap)

  frame_is_on_level(model, level, entry, offset, exit - 1)
  steps_up(model, level, gap)
  models.level_ends(model, level)
  arrival_enters(model, level + 1, exit, up)
  prove every frame in 1..horizon {
    fits(model, level, offset - distance * stride + (frame - origin) * stride, model.at(frame))
  } by {
    frame_fits(model, level, entry, offset, exit, frame)
  }
}

pub proof fn line_gives(model: Model, level: Int, origin: Int, intercept: Int, frame: Int) {
  require is_line(model, level, origin, intercept), 1 <= frame < horizon
  claim fits(model, level, intercept + (frame - origin) * model.stride(level), model.at(frame))
  claim intercept <= model.stride(level)
}
