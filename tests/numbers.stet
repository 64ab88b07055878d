// Numbers that the tests and the test programs share.

pub const sixtieth = 1.0 / 60.0

// The frames in 30 days, at 60 a second.
pub const month = 30 * 24 * 60 * 60 * 60

pub const infinity = F64.infinity()

// The smallest subnormal F64.
pub const smallest = F64.from_bits(1)
