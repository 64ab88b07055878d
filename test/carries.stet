// Runs real 32-bit repeating loops until well after their laps have come round, and compares the
// package with them.
import floattimer { RepeatingTimer }
import ../tests/numbers { month, sixtieth }

// A question can take a tenth of a millisecond, so they're only asked this many frames apart.
const interval = 100_003

fn compare(start: F32, increment: F32, period: F32, is_strict: Bool) {
  timer = RepeatingTimer.new(start, increment, period, :f32, :carry, is_strict)
  if timer.freeze is not none { panic("a timer that goes on firing shouldn't freeze") }

  var value = start, firings = 0, last_fired = 0
  for frame in 1..=month {
    value += increment
    (short, end) = if increment > 0.0 { (value, period) } else { (F32(0.0), value) }
    if short > end or (short == end and not is_strict) {
      value = if increment > 0.0 { value - period } else { value + period }
      firings += 1
      last_fired = frame
    }

    if frame % interval != 0 { continue }
    if timer.value_after(frame).bits() != F64(value).bits() {
      panic("the value on frame {frame} should be {value}")
    }

    if timer.firings_after(frame) != firings { panic("frame {frame} should count {firings}") }
    if firings > 0 and timer.firing(firings) != :at(last_fired) {
      panic("firing {firings} should be on frame {last_fired}")
    }
  }

  Console.print("adding {increment} fired {firings.with_commas()} times, and left {value}")
}

fn main() {
  compare(0.0, F32(sixtieth), 1.0, is_strict: false)
  compare(400_000.0, F32(-sixtieth), 0.7, is_strict: true)

  // These have the most laps in a cycle.
  compare(0.0, -16_777_213.0, 16_777_215.0, is_strict: false)
  compare(0.0, -16_777_215.0, 16_777_218.0, is_strict: true)
  compare(0.0, 8_388_607.0, 16_777_215.0, is_strict: true)

  // This has the longest laps, and this has subnormal ones.
  compare(0.0, -0.51, 16_777_215.0, is_strict: true)
  compare(0.0, F32.from_bits(3_000_001), F32.from_bits(8_388_607), is_strict: false)
}
