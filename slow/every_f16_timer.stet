// Checks the timer from every finite 16-bit float, with every finite increment, against the timer
// from one real addition later. By induction, that makes every 16-bit freeze the loop's own.
import floattimer { Timer }
import parallel

const float_count = 1 << 16

fn float(bits: Int) -> F32 { F32.from_half_bits(u16(bits)) }

fn is_right(start: F32, increment: F32) -> Bool {
  timer = Timer.new(start, increment, :f16)
  next = F32.from_half_bits((start + increment).half_bits())
  if timer.value_after(1).bits() != F64(next).bits() { return false }
  if next.bits() == start.bits() or not next.is_finite() {
    return timer.freeze.frame == Int(next.bits() != start.bits())
      and timer.freeze.value == F64(next)
  }

  rest = Timer.new(next, increment, :f16)
  if timer.freeze.frame != rest.freeze.frame + 1 { return false }
  if timer.freeze.value.bits() != rest.freeze.value.bits() { return false }

  // A value and its crossing are checked on one frame, which differs from timer to timer.
  frame = 1 + Int(start.half_bits()) * 7919 % timer.freeze.frame
  value = timer.value_after(frame)
  crossing = timer.crossing(if increment > 0.0 { :at_least(value) } else { :at_most(value) })
  value.bits() == rest.value_after(frame - 1).bits()
    and (increment == 0.0 or crossing == :at(frame))
}

fn main() {
  floats = List.filled_by(float_count, float).filter(value => value.is_finite())
  wrong_starts = parallel.map(floats, increment => {
    floats.find_where(start => not is_right(start, increment))
  })

  for index, wrong_start in wrong_starts {
    if wrong_start is some(at) {
      panic("the timer from {floats[at]} by {floats[index]} is wrong")
    }
  }

  Console.print("All {(floats.size * floats.size).with_commas()} timers are right.")
}
