// Rounding to nearest with ties to even, in exact integers. The proofs use this as the meaning of a
// float's rounding, and standard.stet says how real floats are taken to follow it.
//
// `size` is how many floats there are from one power of two up to the next.

part proofs/rounding

pub spec fn two_to(exponent: Int) -> Int {
  opaque

  claim result >= 1

  1 << max(exponent, 0)
}

// The distance between the floats around a magnitude.
spec fn place_of(magnitude: Int, size: Int) -> Int {
  opaque

  require size >= 1
  claim result >= 1

  if magnitude < 2 * size { 1 } else { 2 * place_of(magnitude / 2, size) }
}

// The nearest whole number of places, or the even one if two are as near.
pub spec fn nearest_count(magnitude: Int, place: Int) -> Int {
  opaque

  require magnitude >= 0, place >= 1

  count = magnitude / place
  rest = magnitude % place
  if 2 * rest < place or (2 * rest == place and count % 2 == 0) { count } else { count + 1 }
}

// The nearest float, if there were no limit on exponents.
pub spec fn rounded(number: Int, size: Int) -> Int {
  opaque

  require size >= 1

  place = place_of(number.abs(), size)
  magnitude = nearest_count(number.abs(), place) * place
  if number < 0 { -magnitude } else { magnitude }
}
