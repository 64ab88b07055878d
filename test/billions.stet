// Runs real loops at full size, and compares the package with them.
import floattimer { Timer }
import ../tests/numbers { month, sixtieth }

// Every `interval` frames, compares the loop's value, and the frame on which it first held it.
fn compare(timer: Timer, start: F64, frames: Int, interval: Int, next: fn(F64) -> F64) {
  is_rising = next(start) > start
  var value = start
  for frame in interval..=frames by interval {
    for _ in 0..interval { value = next(value) }
    if timer.value_after(frame).bits() != value.bits() {
      panic("the value on frame {frame} should be {value}")
    }

    crossing = timer.crossing(if is_rising { :at_least(value) } else { :at_most(value) })
    if crossing != :at(min(frame, timer.freeze.frame)) { panic("the crossing of {value} is wrong") }
  }

  Console.print("{start} became {value} in {frames.with_commas()} frames")
}

// Looks at the drift on every frame. Each that's the worst so far is where the one before it is
// crossed, and this asks about one in every `interval` of those.
fn compare_drifts(timer: Timer, frames: Int, interval: Int) {
  var worst = timer.drift_after(0).abs(), records = 0
  for frame in 1..=frames {
    size = timer.drift_after(frame).abs()
    if size <= worst { continue }

    // The first record after a lull is always asked about.
    is_sampled = records % interval == 0 or timer.drift_after(frame - 1).abs() < worst
    if is_sampled and timer.drift_crossing(worst) != :at(frame) {
      panic("the drift should cross {worst} on frame {frame}")
    }

    (worst, records) = (size, records + 1)
  }

  Console.print("the drift was at most {worst} in {frames.with_commas()} frames")
}

fn compare_f32(start: F32, increment: F32, frames: Int, interval: Int) {
  timer = Timer.new(start, increment, :f32)
  compare(timer, start, frames, interval, value => F64(F32(value) + increment))
}

fn compare_f64(start: F64, increment: F64, frames: Int, interval: Int) {
  compare(Timer.new(start, increment, :f64), start, frames, interval, value => value + increment)
}

fn main() {
  compare_f32(0.0, F32(sixtieth), month, interval: 1)
  compare_f32(500_000.0, F32(-sixtieth), 50_000_000, interval: 1)
  compare_f32(-16_777_215.0, 1.5, 40_000_000, interval: 1)
  compare_f64(0.0, sixtieth, month, interval: 1)
  compare_f64(40_000_000.0, -sixtieth, 5_000_000_000, interval: 1000)
  compare_drifts(Timer.new(0.0, sixtieth, :f32), month, interval: 1000)
  compare_drifts(Timer.new(500_000.0, -sixtieth, :f32), 50_000_000, interval: 1000)
  compare_drifts(Timer.new(0.0, sixtieth, :f64), month, interval: 1000)
}
