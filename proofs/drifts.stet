// A timer's values have no bits below the last place of its finer input, as `sums.excess` needs.

import ../games { Game }
import ../rounding { is_multiple, is_power }
import ../standard { exact, floats_are_standard, is_float, least_of, size_of }
import ../widths { Width }
import ./floats

pub spec fn is_whole(float: F64, place: Int, width: Width) -> Bool {
  float.abs() == F64.infinity() or (is_float(float, width) and is_multiple(exact(float), place))
}

proof fn stored_is_whole(number: F64, place: Int, width: Width) {
  require floats_are_standard(), number.is_finite(), width.round(number).is_finite()
  require is_power(place), is_multiple(exact(number), place)
  claim is_whole(width.round(number), place, width)

  floats.storing(width, number)
  unfold standard.stores_right(width, number)
  floats.width_has_limits(width)
  if place <= least_of(width) {
    rounding.multiple_of_multiple(exact(width.round(number)), least_of(width), place)
  } else {
    rounding.powers_divide(least_of(width), place)
    rounding.rounded_is_multiple(exact(number), place, size_of(width))
  }
}

proof fn sum_is_whole(a: F64, b: F64, place: Int, width: Width) {
  require floats_are_standard(), is_power(place), b.is_finite()
  require is_whole(a, place, width), is_whole(b, place, width)
  claim is_whole(widths.add(width, a, b), place, width)

  floats.adding(width, a, b)
  unfold standard.adds_right(width, a, b)
  if a.is_finite() {
    rounding.multiples_add(exact(a), exact(b), place)
    rounding.rounded_is_multiple(exact(a) + exact(b), place, size_of(width))
    floats.rounding_gives_float(widths.add(width, a, b), exact(a) + exact(b), width)
  }
}

// The start and the increment are as they were given, before they were stored at the width.
pub proof fn value_is_whole(game: Game, start: F64, increment: F64, place: Int, frame: Int) {
  require game.is_sound(), start.is_finite(), increment.is_finite(), frame >= 0
  require identical(game.start, game.width.round(start))
  require identical(game.increment, game.width.round(increment))
  require is_power(place), is_multiple(exact(start), place), is_multiple(exact(increment), place)
  decreases frame
  claim is_whole(game.at(frame), place, game.width)

  stored_is_whole(start, place, game.width)
  if frame > 0 {
    value_is_whole(game, start, increment, place, frame - 1)
    sum_is_whole(game.at(frame - 1), game.increment, place, game.width)
  }
}
