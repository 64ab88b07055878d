// Checks the stretch from every finite 16-bit float, with every finite increment. A timer is a
// chain of stretches with one real addition between each and the next, so this covers every leap
// that a 16-bit timer can make.
import ../tests/stretches { Stretch }
import ../widths

const float_count = 1 << 16

fn float(bits: Int) -> F32 { F32.from_half_bits(u16(bits)) }

// Returns whether a stretch's first step is a real addition, and the rest of it is the
// stretch from there. Both are evenly spaced, so it's enough to compare their ends. As this
// holds for every start, every step of every stretch is a real addition, by induction.
fn is_right(start: F32, increment: F32) -> Bool {
  next = F64(F32.from_half_bits((start + increment).half_bits()))
  stretch = Stretch.new(start, increment, :f16)
  if widths.add(:f16, start, increment).bits() != next.bits() { return false }
  if stretch.value_after(0).bits() != F64(start).bits() { return false }
  if stretch.steps == 0 { return true }
  if stretch.value_after(1).bits() != next.bits() { return false }
  if stretch.steps == 1 { return true }
  if stretch.steps == 2 { return stretch.last() == widths.add(:f16, next, increment) }

  rest = Stretch.new(next, increment, :f16)
  rest.steps == stretch.steps - 1 and rest.last() == stretch.last()
}

fn main() {
  floats = List.filled_by(float_count, float).filter(value => value.is_finite())
  for increment in floats {
    for start in floats {
      if not is_right(start, increment) {
        panic("the stretch from {start} by {increment} is wrong")
      }
    }
  }

  Console.print("All {(floats.size * floats.size).with_commas()} stretches are right.")
}
