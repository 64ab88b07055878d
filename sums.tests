import random
import ./tests/numbers { smallest }

test "huge terms cancel and leave any float as it was" (value: F64) {
  if not value.is_finite() { return }
  huge = F64.max_value()
  count = Int.max_value()
  expect sum([times(count, huge), times(1, value), times(count, -huge)]) == value
  expect sum([times(count, value), times(1, value), times(count, -value)]) == value
}

test "a tiny term breaks a tie" {
  half_step = times(1, F64.epsilon() / 2.0)
  expect sum([times(1, 1.0), half_step, times(0, smallest)]) == 1.0
  expect sum([times(1, 1.0), half_step, times(1, each(1e-19, smallest))]) == 1.0 + F64.epsilon()
}

test "a sum can be zero, subnormal or infinite" {
  sign = each(1.0, -1.0)
  zero = times(1, 0.0)
  expect sum([zero, zero, zero]).bits() == 0
  expect sum([times(5, sign * smallest), times(2, -sign * smallest), zero]) == sign * 3.0 * smallest
  expect sum([times(2, sign * 1e308), times(1, each(0.0, 1.0)), zero]) == sign * F64.infinity()
}

test "the narrow sum agrees with the wide one" (seed: u64) {
  var rng = random.new(seed)
  for _ in 0..20 {
    base = [-1074, 0, 980][rng.below(3)]
    terms = [random_term(edit rng, base), random_term(edit rng, base), random_term(edit rng, base)]
    if narrow_sum(terms) is some(total) { expect total.bits() == wide_sum(terms).bits() }
  }
}

fn random_term(edit rng: random.Rng, base: Int) -> Term {
  count = Int(rng.next() >> (1 + rng.below(63)))
  times(count, (rng.float() - 0.5).ldexp(base + rng.below(40)))
}

// The terms are up to 2^60 apart, so that some are just too far apart for F64s and some just
// aren't.
test "the excess in F64s agrees with the one in integers" (seed: u64) {
  var rng = random.new(seed)
  for _ in 0..200 {
    base = [-1074, -1030, 0, 960][rng.below(4)]
    start = if rng.chance(0.2) { 0.0 } else { (rng.float() - 0.5).ldexp(base + rng.below(60)) }
    increment = (rng.float() - 0.5).ldexp(base + rng.below(3) * rng.below(20))
    count = rng.below(1 << rng.below(56))
    value = start + F64([count, rng.below(count + 1)][rng.below(2)]) * increment
    expect excess(value, start, count, increment).bits()
      == integer_excess(value, start, count, increment).bits()
  }
}

test "a game's clock needs only F64s" {
  expect split_excess(524_288.0, each(0.0, 3.6), 155_520_000, 1.0 / 60.0) is not none
}
