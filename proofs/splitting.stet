// Why `split_excess` rounds only once.

part of sums

spec fn finer_of(start: F64, increment: F64) -> F64 {
  if start == 0.0 or increment.abs() < start.abs() { increment.abs() } else { start.abs() }
}

// The last place of the finer number, if it had all 53 bits.
pub spec fn finest_place(start: F64, increment: F64) -> Int {
  opaque

  rounding.spacing(exact(finer_of(start, increment)), 1 << 52)
}

pub proof fn inputs_are_whole(start: F64, increment: F64) {
  require start.is_finite(), increment.is_finite()

  spec place = finest_place(start, increment)
  spec finer = exact(finer_of(start, increment))

  claim is_power(place)
    and is_multiple(exact(start), place)
    and is_multiple(exact(increment), place)
  claim increment == 0.0 or (1 << 52) * place <= finer < (1 << 53) * place
  claim finer <= exact(increment).abs()

  rounding.rounding_is_nearest(finer, 1 << 52)
  floats.exact_has_sign(start)
  floats.exact_has_sign(increment)
  floats.exact_keeps_order(increment.abs(), start.abs())
  is_whole(start, place)
  is_whole(increment, place)
}

proof fn is_whole(float: F64, place: Int) {
  require float.is_finite(), is_power(place)
  claim exact(float) == 0 or exact(float).abs() >= 1 << 52
  claim if place == 1 or exact(float) == 0 or exact(float).abs() >= (1 << 52) * place {
    is_multiple(exact(float), place)
  }

  floats.is_wide_float(float)
  if exact(float).abs() >= (1 << 52) * place {
    rounding.rounded_is_multiple(exact(float), place, 1 << 52)
  }
}

spec fn nearest(number: Int) -> Int { rounded(number, 1 << 52) }

spec fn is_worth(float: F64, number: Int) -> Bool { float.is_finite() and exact(float) == number }

proof fn error_is_small(number: Int, place: Int) {
  require is_power(place), number.abs() < (1 << 53) * place
  claim 2 * (nearest(number) - number).abs() <= place

  own = rounding.spacing(number, 1 << 52)
  rounding.rounding_is_nearest(number, 1 << 52)
  if own > place { rounding.powers_divide(place, own) }
}

proof fn coarser(place: Int, bits: Int) {
  require is_power(place), bits >= 0
  claim is_power((1 << bits) * place) and is_multiple((1 << bits) * place, place)

  rounding.two_to_is_power(bits)
  rounding.powers_multiply(1 << bits, place)
}

spec fn is_biased(number: Int, place: Int) -> Bool {
  is_multiple(number, (1 << 49) * place) and is_multiple(number, place)
}

// Adding a term to a biased sum loses a little, which two exact subtractions recover.
proof fn loss_is_recovered(sum: Int, term: Int, place: Int) {
  spec next = nearest(sum + term)
  spec loss = sum + term - next

  require is_power(place), is_biased(sum, place), is_multiple(term, place)
  require (1 << 101) * place <= sum + term < (1 << 104) * place, term.abs() <= (3 << 100) * place

  claim is_biased(next, place) and is_multiple(loss, place) and loss.abs() <= (1 << 50) * place
  claim nearest(next - sum) == next - sum and nearest(sum - next) == sum - next
  claim nearest(loss) == loss

  coarse = (1 << 49) * place
  coarser(place, 49)
  error_is_small(sum + term, (1 << 51) * place)
  rounding.rounded_is_multiple(sum + term, coarse, 1 << 52)
  rounding.multiples_add(next, sum, coarse)
  rounding.stays_exact(next - sum, coarse, 1 << 52)
}

proof fn adds(a: F64, b: F64) {
  require floats_are_standard(), a.is_finite(), b.is_finite()
  claim is_rounding(a + b, exact(a) + exact(b), :f64)
    and is_rounding(a - b, exact(a) - exact(b), :f64)
  claim size_of(:f64) == 1 << 52

  floats.calculating(a, b, 0.0)
}

// Multiplying by a whole number is rounded once, even with something added.
proof fn multiplies(count: F64, whole: Int, float: F64, addend: F64) {
  require floats_are_standard(),
    is_worth(count, whole * one()),
    float.is_finite(),
    addend.is_finite()
  claim is_rounding(count * float, whole * exact(float), :f64)
  claim is_rounding(count.mul_add(float, addend), whole * exact(float) + exact(addend), :f64)

  floats.is_wide_float(float)
  scales_multiple(whole, exact(float), least_of(:f64))
  floats.multiplying(count, float, addend, whole * exact(float))
}

proof fn scales_multiple(count: Int, number: Int, place: Int) {
  require is_multiple(number, place)
  claim is_multiple(count * number, place)
}

proof fn scaling_is_exact(float: F64, place: Int, bits: Int) {
  require is_power(place), is_multiple(exact(float), place), exact(float).abs() <= (1 << 53) * place
  require bits >= 0
  claim nearest((1 << bits) * exact(float)) == (1 << bits) * exact(float)

  coarser(place, bits)
  rounding.multiple_is_product(exact(float), place)
  rounding.stays_exact((1 << bits) * exact(float), (1 << bits) * place, 1 << 52)
}

// Whether the bias is large enough for these terms, and small enough for their finest place.
spec fn is_bias(bias: Int, place: Int, value: Int, start: Int, product: Int) -> Bool {
  is_power(place)
    and is_biased(bias, place)
    and (1 << 102) * place <= bias < (1 << 103) * place
    and 2 * bias <= range_of(:f64)
    and 4 * (value.abs() + start.abs() + product.abs()) <= bias + (1 << 51) * place
}

proof fn bias_is_exact(finer: F64, place: Int) {
  spec bias = finer * bias_ratio

  require floats_are_standard(), finer.is_finite(), bias < F64.max_value() / 2.0, is_power(place)
  require (1 << 52) * place <= exact(finer) < (1 << 53) * place

  claim is_worth(bias, (1 << 50) * exact(finer)) and is_worth(bias / 4.0, (1 << 48) * exact(finer))
  claim 2 * exact(bias) <= range_of(:f64) and is_biased(exact(bias), place)

  is_whole(finer, place)
  floats.width_has_limits(:f64)
  floats.power_by_bits(F64.from_bits(2046 << 52), 1023)
  rounding.two_to_is_power(1)
  rounding.exponents_add(1, 2149)
  scaling_is_exact(finer, place, 50)
  scaling_is_exact(finer, place, 48)
  multiplies(bias_ratio, 1 << 50, finer, 0.0)
  prove identical(bias, bias_ratio * finer) and identical(bias / 4.0, bias * 0.25)
  floats.exact_keeps_order(bias, F64.from_bits(2046 << 52))
  floats.is_wide_float(finer)
  scales_multiple(1 << 48, exact(finer), least_of(:f64))
  multiply_both_sides(exact(bias), (1 << 50) * exact(finer), exact(0.25))
  multiply_both_sides(one(), 4 * exact(0.25), exact(finer))
  floats.multiplying(bias, 0.25, 0.0, (1 << 48) * exact(finer))
  coarser(place, 49)
  is_whole(bias, (1 << 49) * place)
}

// A rounding that's below a float comes from a number that is.
proof fn is_below(float: F64, number: Int, limit: F64) {
  require is_rounding(float, number, :f64), number >= 0, limit.is_finite(), float < limit
  claim is_worth(float, nearest(number)) and number < exact(limit) and nearest(number) >= 0

  floats.is_wide_float(limit)
  floats.exact_keeps_order(float, limit)
  rounding.rounding_is_nearest(number, 1 << 52)
  if number >= exact(limit) { rounding.rounding_keeps_order(exact(limit), number, 1 << 52) }
}

// A count that's too large to be an exact F64 is too large to fit.
proof fn count_is_whole(count: Int) {
  spec whole = exact(F64(count)) / one()

  require floats_are_standard(), 0 <= count <= Int.max_value()

  claim is_worth(F64(count), whole * one()) and min(whole, 1 << 48) == min(count, 1 << 48)

  floats.converting(count)
  floats.few_bits_are_exact(min(count, 1 << 48), 1126)
  floats.few_bits_are_exact(1, 1126 + 63)
  mul_monotonic(min(count, 1 << 48), count, one())
  mul_monotonic(count, 1 << 63, one())
  mul_nonnegative(min(count, 1 << 48), one())
  rounding.rounding_keeps_order(min(count, 1 << 48) * one(), count * one(), 1 << 52)
  rounding.rounding_keeps_order(count * one(), (1 << 63) * one(), 1 << 52)
  rounding.product_is_multiple(count, one())
  rounding.rounded_is_multiple(count * one(), one(), 1 << 52)
  rounding.multiple_is_product(exact(F64(count)), one())
  scaling_keeps_order(whole, min(count, 1 << 48), one())
}

proof fn terms_are_below(a: F64, b: F64, c: F64, limit: F64) {
  require a.abs() + b.abs() + c < limit, not c < 0.0
  claim a.is_finite() and b.is_finite() and 0.0 <= a.abs() + b.abs() < limit and 0.0 <= c < limit
}

// The test of `fits` is itself rounded, but by too little to matter.
proof fn terms_fit(value: F64, start: F64, count: Int, increment: F64) {
  spec finer = finer_of(start, increment)
  spec bias = finer * bias_ratio
  spec place = finest_place(start, increment)

  require floats_are_standard(),
    start.is_finite(),
    increment.is_finite(),
    0 <= count <= Int.max_value()
  require value.abs() + start.abs() + F64(count) * increment.abs() < bias / 4.0
  require bias < F64.max_value() / 2.0

  claim value.is_finite() and bias.is_finite() and is_worth(F64(count), count * one())
  claim is_bias(exact(bias), place, exact(value), exact(start), count * exact(increment))

  ends = value.abs() + start.abs()
  travel = F64(count) * increment.abs()
  whole = exact(F64(count)) / one()
  terms_are_below(value, start, travel, bias / 4.0)
  prove increment != 0.0
  inputs_are_whole(start, increment)
  bias_is_exact(finer, place)
  floats.exact_has_sign(increment)
  count_is_whole(count)
  adds(value.abs(), start.abs())
  is_below(ends, exact(value).abs() + exact(start).abs(), bias / 4.0)
  multiplies(F64(count), whole, increment.abs(), 0.0)
  is_below(travel, whole * exact(increment.abs()), bias / 4.0)
  scaling_keeps_order(whole, 1 << 48, exact(increment.abs()))
  prove whole == count
  adds(ends, travel)
  is_below(ends + travel, exact(ends) + exact(travel), bias / 4.0)
  coarser(place, 48)
  error_is_small(exact(value).abs() + exact(start).abs(), (1 << 48) * place)
  error_is_small(whole * exact(increment.abs()), (1 << 48) * place)
}

proof fn split_rounds_once(
  value: F64,
  start: F64,
  count: Int,
  increment: F64,
  bias: F64,
  place: Int,
) {
  spec product = count * exact(increment)
  spec first = bias + value
  spec second = first - start
  spec third = F64(count).mul_add(-increment, second)
  spec lost_from_value = value - (first - bias)
  spec lost_from_start = (first - second) - start
  spec lost_from_product = F64(count).mul_add(-increment, second - third)
  spec lost = lost_from_value + lost_from_start + lost_from_product

  require floats_are_standard(), value.is_finite(), start.is_finite(), increment.is_finite()
  require 0 <= count <= Int.max_value(), is_worth(F64(count), count * one()), bias.is_finite()
  require is_bias(exact(bias), place, exact(value), exact(start), product)
  require is_multiple(exact(value), place), is_multiple(exact(start), place)
  require is_multiple(exact(increment), place)

  claim is_rounding((third - bias) + lost, exact(value) - exact(start) - product, :f64)

  adds(bias, value)
  loss_is_recovered(exact(bias), exact(value), place)
  prove is_worth(first, nearest(exact(bias) + exact(value)))
  adds(first, bias)
  adds(value, first - bias)
  prove is_worth(lost_from_value, exact(bias) + exact(value) - exact(first))

  adds(first, start)
  rounding.multiples_add(exact(start), exact(start), place)
  loss_is_recovered(exact(first), -exact(start), place)
  prove is_worth(second, nearest(exact(first) - exact(start)))
  adds(first, second)
  adds(first - second, start)
  prove is_worth(lost_from_start, exact(first) - exact(start) - exact(second))

  prove count * exact(-increment) == -product
  multiplies(F64(count), count, -increment, second)
  scales_multiple(-count, exact(increment), place)
  loss_is_recovered(exact(second), -product, place)
  prove is_worth(third, nearest(exact(second) - product))
  adds(second, third)
  multiplies(F64(count), count, -increment, second - third)
  prove is_worth(lost_from_product, exact(second) - product - exact(third))

  coarser(place, 49)
  adds_exactly(third, bias, (1 << 49) * place)
  adds_exactly(lost_from_value, lost_from_start, place)
  adds_exactly(lost_from_value + lost_from_start, lost_from_product, place)
  adds(third - bias, lost)
}

proof fn adds_exactly(a: F64, b: F64, place: Int) {
  spec sum = exact(a) + exact(b)
  spec difference = exact(a) - exact(b)

  require floats_are_standard(), a.is_finite(), b.is_finite(), is_power(place)
  require is_multiple(exact(a), place),
    is_multiple(exact(b), place),
    (1 << 53) * place < range_of(:f64)

  claim if sum.abs() <= (1 << 53) * place { is_worth(a + b, sum) and is_multiple(sum, place) }
  claim if difference.abs() <= (1 << 53) * place { is_worth(a - b, difference) }

  adds(a, b)
  rounding.multiples_add(exact(a), exact(b), place)
  if sum.abs() <= (1 << 53) * place { rounding.stays_exact(sum, place, 1 << 52) }
  if difference.abs() <= (1 << 53) * place { rounding.stays_exact(difference, place, 1 << 52) }
}
