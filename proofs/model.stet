// A timer in exact integers, which rounds as floats do. It always rises, and never overflows.
// games.stet ties it to a real one.

part strides_in_model

import ../levels { Levels, strides_halve, tie_has_even_stride }
import ../rounding { is_multiple, is_power, is_size, rounded, two_to }
import ../widths { FractionBits }

// `grain` is the distance between the floats on level 0.
pub spec data Model {
  significand: u64 where it >= 1 << 63,
  fraction_bits: FractionBits,
  grain: Int,
  start: Int,
}

pub spec fn Model.is_valid(self) -> Bool {
  @significand == @grains() << (63 - @fraction_bits) and is_power(@grain) and @is_float(@start)
}

pub spec fn Model.size(self) -> Int {
  opaque

  claim result == 1 << @fraction_bits and result >= 1024 and result % 4 == 0

  1 << @fraction_bits
}

pub spec fn Model.is_float(self, number: Int) -> Bool { rounded(number, @size()) == number }

// The increment, in level 0's places.
pub spec fn Model.grains(self) -> Int {
  opaque

  claim @size() <= result < 2 * @size()

  Int(@significand >> (63 - @fraction_bits))
}

pub spec fn Model.increment(self) -> Int { @value(0, @grains()) }

pub spec fn Model.next(self, number: Int) -> Int { rounded(number + @increment(), @size()) }

pub spec fn Model.at(self, frame: Int) -> Int {
  opaque

  if frame <= 0 { @start } else { @next(@at(frame - 1)) }
}

pub spec fn Model.place(self, level: Int) -> Int {
  opaque

  @grain * two_to(level)
}

// The number that's this many of a level's places from zero.
pub spec fn Model.value(self, level: Int, places: Int) -> Int {
  opaque

  places * @place(level)
}

// The power of two at the bottom of a level.
pub spec fn Model.floor(self, level: Int) -> Int { @value(level, @size()) }

pub proof fn place_doubles(model: Model, level: Int) {
  require model.is_valid(), level >= 0
  claim is_power(model.place(level)) and model.place(level + 1) == 2 * model.place(level)
  claim model.place(0) == model.grain and model.place(level) == model.grain * two_to(level)

  rounding.two_to_is_power(0)
  rounding.powers_multiply(model.grain, two_to(level))
}

pub proof fn values_keep_order(model: Model, level: Int, a: Int, b: Int) {
  require model.is_valid(), level >= 0
  claim (model.value(level, a) < model.value(level, b)) == (a < b)
  claim (model.value(level, a) == model.value(level, b)) == (a == b)
}

pub proof fn value_is_float(model: Model, level: Int, places: Int) {
  require model.is_valid(), level >= 0
  claim model.value(level, places) == places * model.place(level)
  claim model.value(level + 1, places) == model.value(level, 2 * places)
  claim model.value(level, -places) == -model.value(level, places)
  claim if places.abs() <= 2 * model.size() { model.is_float(model.value(level, places)) }

  place_doubles(model, level)
  if places.abs() <= 2 * model.size() {
    rounding.stays_exact(model.value(level, places), model.place(level), model.size())
  }
}

// The powers of two at each end of a level, on both sides of zero.
pub proof fn level_ends(model: Model, level: Int) {
  require model.is_valid(), level >= 0

  spec size = model.size()
  spec floor = model.floor(level)

  claim floor > 0 and floor == size * model.place(level) and model.floor(level + 1) == 2 * floor
  claim model.value(level, 2 * size) == 2 * floor and model.value(level, -2 * size) == -2 * floor
  claim model.value(level, -size) == -floor and model.is_float(floor) and model.is_float(-floor)

  value_is_float(model, level, size)
}

pub proof fn floors_rise(model: Model, low: Int, high: Int) {
  require model.is_valid(), 0 <= low <= high
  decreases high
  claim 0 < model.floor(low) <= model.floor(high)
  claim low == high or 2 * model.floor(low) <= model.floor(high)

  if low < high {
    floors_rise(model, low, high - 1)
    level_ends(model, high - 1)
  }
}

pub proof fn increment_is_on_level_0(model: Model) {
  require model.is_valid()
  claim 0 < model.floor(0) <= model.increment() < model.floor(1) == 2 * model.floor(0)

  level_ends(model, 0)
}

// A step never goes back, and if it moves at all, it's within a factor of two of the increment.
pub proof fn step_is_near_increment(model: Model, number: Int) {
  require model.is_valid(), model.is_float(number)

  spec step = model.next(number) - number

  claim 0 <= step <= 2 * model.increment() and (step == 0 or model.increment() <= 2 * step)

  rounding.no_float_is_nearer(number + model.increment(), number, model.size())
}

pub proof fn frame_steps(model: Model, frame: Int) {
  require model.is_valid(), frame >= 0
  claim model.is_float(model.at(frame)) and model.at(frame + 1) == model.next(model.at(frame))
  claim model.at(frame) <= model.at(frame + 1) and model.at(0) == model.start

  rounding.rounded_is_float(model.at(frame - 1) + model.increment(), model.size())
  step_is_near_increment(model, model.at(frame))
}

pub proof fn never_turns_back(model: Model, early: Int, late: Int) {
  require model.is_valid(), 0 <= early <= late
  decreases late
  claim model.at(early) <= model.at(late)
  claim if model.at(early + 1) == model.at(early) { model.at(late) == model.at(early) }

  if early < late {
    never_turns_back(model, early, late - 1)
    frame_steps(model, late - 1)
  }
}

pub proof fn next_keeps_order(model: Model, low: Int, high: Int) {
  require low <= high
  claim model.next(low) <= model.next(high)

  rounding.rounding_keeps_order(low + model.increment(), high + model.increment(), model.size())
}

// Returns how many places a float is from zero, if it's on this level or above.
pub spec fn Model.places_in(self, level: Int, number: Int) -> Int {
  opaque

  number / max(@place(level), 1)
}

pub proof fn float_is_whole(model: Model, level: Int, number: Int) {
  require model.is_valid(), level >= 0, model.is_float(number), number.abs() >= model.floor(level)
  claim number == model.value(level, model.places_in(level, number))

  place_doubles(model, level)
  rounding.rounded_is_multiple(number, model.place(level), model.size())
}
