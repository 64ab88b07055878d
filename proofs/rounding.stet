// What follows from the definition of rounding.

part of rounding

pub spec fn is_power(number: Int) -> Bool {
  opaque

  claim if result { number >= 1 }

  number == 1 or (number > 1 and number % 2 == 0 and is_power(number / 2))
}

pub spec fn is_multiple(number: Int, place: Int) -> Bool {
  opaque

  place >= 1 and number % place == 0
}

pub proof fn product_is_multiple(count: Int, place: Int) {
  require place >= 1
  claim is_multiple(count * place, place) and count * place / place == count
}

pub proof fn multiple_is_product(number: Int, place: Int) {
  require is_multiple(number, place)
  claim place >= 1 and number == number / place * place
}

pub proof fn multiples_add(a: Int, b: Int, place: Int) {
  require is_multiple(a, place), is_multiple(b, place)
  claim is_multiple(a + b, place) and is_multiple(a - b, place) and is_multiple(-a, place)
  claim if a < b { a + place <= b }
}

pub proof fn multiple_of_multiple(number: Int, coarse: Int, fine: Int) {
  require is_multiple(number, coarse), is_multiple(coarse, fine)
  claim is_multiple(number, fine)
}

pub proof fn powers_multiply(a: Int, b: Int) {
  require is_power(a), is_power(b)
  decreases a
  claim is_power(a * b)

  if a > 1 { powers_multiply(a / 2, b) }
}

pub proof fn powers_divide(fine: Int, coarse: Int) {
  require is_power(fine), is_power(coarse), fine <= coarse
  decreases fine
  claim is_multiple(coarse, fine) and (fine == coarse or 2 * fine <= coarse)

  if fine > 1 { powers_divide(fine / 2, coarse / 2) }
}

pub proof fn two_to_is_power(exponent: Int) {
  require exponent >= 0
  decreases exponent
  claim is_power(two_to(exponent)) and two_to(exponent) == 1 << exponent

  if exponent > 0 { two_to_is_power(exponent - 1) }
}

pub proof fn exponents_add(a: Int, b: Int) {
  require a >= 0, b >= 0
  claim two_to(a + b) == two_to(a) * two_to(b)

  two_to_is_power(a)
}

pub proof fn two_to_grows(low: Int, high: Int) {
  require 0 <= low <= high
  claim two_to(low) <= two_to(high) and (low == high or 2 * two_to(low) <= two_to(high))
}

pub spec fn is_size(size: Int) -> Bool { size >= 2 and size % 2 == 0 }

// Whether the floats around a magnitude are this far apart.
pub spec fn has_place(magnitude: Int, place: Int, size: Int) -> Bool {
  is_power(place) and (place == 1 or size * place <= magnitude) and magnitude <= 2 * size * place
}

// Whether this many places are as near to a number as any, and win a tie.
pub spec fn is_nearest(count: Int, place: Int, number: Int) -> Bool {
  error = 2 * (number - count * place).abs()
  error < place or (error == place and count % 2 == 0)
}

proof fn place_fits(magnitude: Int, size: Int) {
  require is_size(size), magnitude >= 0
  decreases magnitude

  spec place = place_of(magnitude, size)

  claim has_place(magnitude, place, size) and magnitude < 2 * size * place

  if magnitude >= 2 * size { place_fits(magnitude / 2, size) }
}

// Gives a number's place, and the count of those that it's rounded to.
pub spec fn spacing(number: Int, size: Int) -> Int { place_of(number.abs(), max(size, 1)) }

pub spec fn count_in(number: Int, size: Int) -> Int {
  opaque

  count = nearest_count(number.abs(), spacing(number, size))
  if number < 0 { -count } else { count }
}

pub proof fn rounding_is_nearest(number: Int, size: Int) {
  require is_size(size)

  spec place = spacing(number, size)
  spec count = count_in(number, size)

  claim has_place(number.abs(), place, size) and number.abs() < 2 * size * place
  claim rounded(number, size) == count * place and is_nearest(count, place, number)
  claim count.abs() <= 2 * size and (place == 1 or count.abs() >= size)
  claim if number < 0 { count <= 0 } else { count >= 0 }

  place_fits(number.abs(), size)
}

proof fn nearest_is_unique(a: Int, b: Int, place: Int, number: Int) {
  require place >= 1, is_nearest(a, place, number), is_nearest(b, place, number)
  claim a == b
}

pub proof fn rounds_to(number: Int, size: Int, count: Int, place: Int) {
  require is_size(size), has_place(number.abs(), place, size), is_nearest(count, place, number)
  claim rounded(number, size) == count * place

  rounding_is_nearest(number, size)
  own = spacing(number, size)
  if own == place {
    nearest_is_unique(count, count_in(number, size), place, number)
  } else if own < place {
    powers_divide(own, place)
  } else {
    // The number is the power of two at the top of the given place's range.
    powers_divide(place, own)
    edge = if number < 0 { -size } else { size }
    nearest_is_unique(edge, count_in(number, size), own, number)
  }
}

// A number isn't changed if it's few enough of some power of two.
pub proof fn stays_exact(number: Int, place: Int, size: Int) {
  require is_size(size), is_power(place), is_multiple(number, place)
  require number.abs() <= 2 * size * place
  claim rounded(number, size) == number

  rounding_is_nearest(number, size)
  own = spacing(number, size)
  if own <= place {
    powers_divide(own, place)
    multiple_is_product(number, own)
    rounds_to(number, size, number / own, own)
  } else {
    rounds_to(number, size, number / place, place)
  }
}

pub proof fn rounded_is_float(number: Int, size: Int) {
  require is_size(size)
  claim rounded(rounded(number, size), size) == rounded(number, size)

  rounding_is_nearest(number, size)
  place = spacing(number, size)
  stays_exact(rounded(number, size), place, size)
}

// A result is a whole number of places if the number was, or if it's too large for anything finer.
pub proof fn rounded_is_multiple(number: Int, place: Int, size: Int) {
  require is_size(size), is_power(place), is_multiple(number, place) or number.abs() >= size * place
  claim is_multiple(rounded(number, size), place)

  rounding_is_nearest(number, size)
  own = spacing(number, size)
  if place <= own {
    powers_divide(place, own)
  } else {
    powers_divide(own, place)
    stays_exact(number, place, size)
  }
}

pub proof fn rounding_is_symmetric(number: Int, size: Int) {
  require is_size(size)
  claim rounded(-number, size) == -rounded(number, size)
}

// No float is nearer, and the error is at most the distance from the result to any other float.
pub proof fn no_float_is_nearer(number: Int, float: Int, size: Int) {
  require is_size(size), rounded(float, size) == float

  spec error = (rounded(number, size) - number).abs()

  claim error <= (float - number).abs()
  claim rounded(number, size) == float or error <= (float - rounded(number, size)).abs()

  rounding_is_nearest(number, size)
  place = spacing(number, size)
  count = count_in(number, size)
  if place > 1 {
    half = place / 2
    multiply_both_sides(place, 2 * half, size)
    mul_monotonic(size, count.abs(), place)
    mul_monotonic(2, size, half)
    if float.abs() >= size * half {
      rounded_is_multiple(float, half, size)
      multiples_add(float, count * place, half)
      multiples_add(count * place, float, half)
    }

    if float.abs() >= size * place {
      rounded_is_multiple(float, place, size)
      multiples_add(float, count * place, place)
      multiples_add(count * place, float, place)
    }
  }
}

pub proof fn rounding_keeps_order(low: Int, high: Int, size: Int) {
  require is_size(size), low <= high
  claim rounded(low, size) <= rounded(high, size)

  rounded_is_float(low, size)
  no_float_is_nearer(low, rounded(high, size), size)
  no_float_is_nearer(high, rounded(low, size), size)
}
