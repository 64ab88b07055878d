// A timer's distance from zero is within a factor of two of the increment times its frames from the
// origin. That's why a frame's level can be estimated.

import ../rounding
import ./inward
import ./model as models { Model }
import ./outward { horizon }

pub spec fn is_near_after(model: Model, time: Int, number: Int) -> Bool {
  number <= 2 * time * model.increment() and time * model.increment() <= 2 * number
}

// This has a little to spare, for the hair that `Levels.new` takes off the increment.
pub spec fn is_near_before(model: Model, time: Int, magnitude: Int) -> Bool {
  2 * magnitude + model.floor(0) <= 4 * time * model.increment()
    and time * model.increment() <= 2 * magnitude
}

pub spec fn keeps_time(model: Model, origin: Int, frame: Int) -> Bool {
  number = model.at(frame)
  if model.at(frame + 1) == number { return true }
  if number < -model.floor(1) { return is_near_before(model, origin - frame, -number) }

  number <= model.floor(1) or is_near_after(model, frame - origin, number)
}

pub spec fn is_timed(model: Model, origin: Int) -> Bool {
  opaque

  every frame in 1..horizon { keeps_time(model, origin, frame) }
}

proof fn stays_near_after(model: Model, origin: Int, first: Int, frame: Int) {
  require model.is_valid(), 0 <= first <= frame, model.at(frame + 1) != model.at(frame)
  require is_near_after(model, first - origin, model.at(first))
  decreases frame
  claim is_near_after(model, frame - origin, model.at(frame))

  if first < frame {
    models.frame_steps(model, frame - 1)
    models.step_is_near_increment(model, model.at(frame - 1))
    stays_near_after(model, origin, first, frame - 1)
  }
}

proof fn stays_near_before(model: Model, origin: Int, last: Int, frame: Int) {
  require model.is_valid(), 0 <= frame <= last, model.at(last + 1) != model.at(last)
  require is_near_before(model, origin - last, -model.at(last))
  decreases last - frame
  claim is_near_before(model, origin - frame, -model.at(frame))

  if frame < last {
    models.never_turns_back(model, frame, last)
    models.frame_steps(model, frame)
    models.step_is_near_increment(model, model.at(frame))
    stays_near_before(model, origin, last, frame + 1)
  }
}

// `last` is the last inward frame, or 0 if there's none, and `first` is the first outward one.
pub proof fn is_timed_from(model: Model, origin: Int, last: Int, first: Int) {
  require model.is_valid(), 0 <= last < first, model.at(last + 1) >= -model.floor(1)
  require last == 0 or model.at(last) < -model.floor(1)
  require last == 0 or is_near_before(model, origin - last, -model.at(last))
  require first == 1 or model.at(first - 1) <= model.floor(1)
  require is_near_after(model, first - origin, model.at(first))
  claim is_timed(model, origin)

  prove every frame in 1..horizon { keeps_time(model, origin, frame) } by {
    if frame <= last {
      stays_near_before(model, origin, last, frame)
    } else {
      models.never_turns_back(model, last + 1, frame)
      if frame < first {
        models.never_turns_back(model, frame, first - 1)
      } else if model.at(frame + 1) != model.at(frame) {
        stays_near_after(model, origin, first, frame)
      }
    }
  }
}

// The origin is two frames after the last inward one. The arguments are `crosses_zero`'s.
pub proof fn crossing_is_timed(model: Model, frame: Int, offset: Int, count: Int, beyond: Int) {
  require model.is_valid(), inward.leaves(model, 1, frame, offset), 0 <= beyond < model.grains()
  require (count + 1) * model.grains() == 4 * model.size() + 2 * offset + beyond
  claim is_timed(model, frame + 2)

  size = model.size()
  grains = model.grains()
  grain = model.place(0)
  up = (beyond + beyond / 2 % 2) / 2
  inward.crosses_zero(model, frame, offset, count, beyond)
  unfold inward.leaves(model, 1, frame, offset)
  models.stride_is_rounded_increment(model, 0)
  models.place_doubles(model, 0)
  models.value_is_float(model, 1, -size - offset)
  models.value_is_float(model, 1, size + up)
  mul_monotonic(size + up, (count - 1) * grains, grain)
  mul_monotonic((count - 1) * grains, 4 * (size + up), grain)
  mul_monotonic(5 * size + 4 * offset, 8 * grains, grain)
  is_timed_from(model, frame + 2, frame, frame + count + 1)
}

// A stride that isn't zero is near the increment.
pub proof fn stride_is_near_increment(model: Model, level: Int) {
  require model.is_valid(), 0 <= level < 59, model.stride(level) >= 1

  spec step = model.stride(level) * model.place(level)

  claim step <= 2 * model.increment() <= 4 * step and model.increment() <= step + model.place(level)

  models.stride_is_rounded_increment(model, level)
  models.sum_compares(model, level, 0, 2 * model.stride(level) - 1)
  models.sum_compares(model, level, 0, 2 * model.stride(level) + 1)
}

pub proof fn floor_in_units(model: Model, level: Int) {
  require model.is_valid(), level >= 0
  claim model.floor(level) == (1 << level) * model.floor(0)
  claim model.floor(0) == model.size() * model.grain
    and model.increment() == model.grains() * model.grain

  models.place_doubles(model, level)
}

pub proof fn likely_level_is_near(model: Model, time: Int, level: Int) {
  require model.is_valid(), 1 <= level < 59, time.abs() <= 1 << 59
  require 2 * model.floor(level) + model.floor(0) <= 4 * time * model.increment()
  require time * model.increment() < 4 * model.floor(level)
  claim time >= 1 and level - 1 <= model.levels().level_after(time) <= level + 1

  power = 1 << level
  ratio = 1 << (63 - model.fraction_bits)
  travel = time * model.grains()
  digits = model.levels().digits
  floor_in_units(model, level)
  scaling_keeps_order((2 * power + 1) * model.size(), 4 * travel, model.grain)
  scaling_keeps_order(travel, 4 * power * model.size(), model.grain)
  prove (2 * power + 1) * model.size() <= 4 * travel and travel < 4 * power * model.size()
  scaling_keeps_order(time, 0, model.grains())
  prove time >= 1
  shift_of_sum(model.fraction_bits, 63 - model.fraction_bits)
  in_top_bits(power, model.size(), ratio, time, model.grains(), model.significand)
  unfold model.levels()
  mul_monotonic(model.significand - 1, digits, time)
  mul_monotonic(digits, model.significand, time)
  high = (u64(time) * 2).mul_high(digits)
  prove power <= 2 * high and high < 4 * power
  prove level <= high.bit_width() <= level + 2 by { cases level }
}

proof fn in_top_bits(power: Int, size: Int, ratio: Int, time: Int, grains: Int, significand: Int) {
  require ratio >= 1, size * ratio == 1 << 63, significand == grains * ratio
  require (2 * power + 1) * size <= 4 * time * grains, time * grains < 4 * power * size
  claim (2 * power + 1) << 63 <= 4 * time * significand and time * significand < power << 65
}
