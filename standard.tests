// If any part of the assumption were false, the claims that rest on it would say nothing. A spec
// function can only be run by a tested claim, so the tests call this.

import big { Integer }
import random
import ./tests/loops { Loop, pick_awkward_loop }

fn try_on(width: Width, a: F64, b: F64, c: F64, count: Int, low: Size, high: Size) -> Bool {
  tested claim stores_right(width, c)
  tested claim adds_right(width, a, b)
  tested claim calculates_right(a, b, c)
  tested claim divides_right(a, b)
  tested claim converts_right(count)
  tested claim estimates_right(a, b, low, high)

  true
}

test "any F64s follow the standard" (width: Width, a: F64, b: F64, c: F64, count: Int, low: Size) {
  expect try_on(width, a, b, c, count, low, high: 1 << 56)
}

test "awkward floats of each width follow the standard" (seed: u64) {
  var rng = random.new(seed)
  Loop { start, increment, width } = pick_awkward_loop(seed, chosen: seed)
  count = Int.wrap(rng.next()) >> rng.below(64)
  high = 1 << rng.below(57)
  expect try_on(width, start, increment, start + increment, count, rng.below(high), high)
}

test "scaling by a power of two or a count follows the standard" (seed: u64) {
  var rng = random.new(seed)
  Loop { start, increment, width } = pick_awkward_loop(seed, chosen: seed)
  count = rng.below(1 << rng.below(54))
  power = (1.0).ldexp(rng.below(2098) - 1074).copysign(increment)
  expect try_on(width, start, power, increment, count, 0, 1 << 56)
  expect try_on(width, F64(count), increment, start, count, 0, 1 << 56)
}

test "zeros, subnormals and the ends of each range follow the standard" {
  edges = [0.0, 5e-324, F64.smallest_normal(), 6e-8, 1.0, 65_504.0, F64.max_value(), F64.infinity()]
  width = each(Width.all)
  a = each(1.0, -1.0) * width.round(edges[each(0..edges.size)])
  for edge in edges {
    expect try_on(width, a, width.round(edge), edge, Int.max_value(), 0, 2)
    expect try_on(width, a, width.round(-edge), -edge, Int.min_value(), 1, 2)
  }
}

fn try_conversions(digits: i128, exponent: Int, subnormals: Integer, divisor: Integer) -> Bool {
  tested claim scales_right(digits, exponent)
  tested claim divides_long_right(subnormals, divisor)

  true
}

// A number of 54 bits may be a tie, and a nudge far below it decides which way that goes.
test "long numbers are rounded once, from the subnormals to overflow" (seed: u64) {
  var rng = random.new(seed)
  bits = [1, 54, 54, 63][rng.below(4)]
  top = i128(Int.wrap(rng.next()) >> (63 - bits))
  digits = (top << rng.below(63)) + rng.below(3) - 1
  exponent = [-1074 + rng.below(60), 850 + rng.below(174), rng.below(2098) - 1074][rng.below(3)]
  subnormals = Integer.from_i128(top).shl(exponent + 1074).add_int(rng.below(3) - 1)
  expect try_conversions(digits, exponent, subnormals, Integer.from_int(1).shl(1074))
}

test "zero, and the largest floats, are converted by the standard" {
  sign = each(1, -1)
  divisor = Integer.from_int(1).shl(1074)
  expect try_conversions(0, Int.max_value(), Integer.from_int(0), divisor)
  for digits in (1 << 55) - 5..=1 << 55 {
    expect try_conversions(sign * digits, 969, Integer.from_int(sign * digits).shl(2043), divisor)
  }
}
