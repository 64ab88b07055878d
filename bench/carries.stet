// Looks for the 32-bit carries that are slowest to make, and to ask about, at each length of lap.
import floattimer { RepeatingTimer, Width }
import random

const timers_per_length = 12
const questions_per_timer = 100

fn main() {
  started = Clock.monotonic()
  longest = RepeatingTimer.new(0.0, -16_777_213.0, 16_777_215.0, :f32, :carry)
  Console.print("a cycle of 2^24 laps: {Clock.monotonic() - started} to make")
  Console.print("its largest frame: {time_to_ask(longest, Int.max_value())} to ask")

  var rng = random.new(1)
  for doublings in 0..25 {
    var making = 0s, asking = 0s
    for _ in 0..timers_per_length {
      // The most floats are below a period that's just under a power of two.
      period = Width.f32.round(2.0 - rng.float().powi(4)).ldexp([0, -126, 100][rng.below(3)])
      size = period / (1.001 + 0.999 * rng.float()).ldexp(doublings)
      increment = if rng.chance(0.5) { size } else { -size }
      if Width.f32.round(increment) == 0.0 { continue }

      began = Clock.monotonic()
      timer = RepeatingTimer.new(0.0, increment, period, :f32, :carry, rng.chance(0.5))
      making = max(making, Clock.monotonic() - began)
      for _ in 0..questions_per_timer {
        asking = max(asking, time_to_ask(timer, rng.below(Int.max_value())))
      }
    }

    Console.print("laps of 2^{doublings} frames: {making} to make, {asking} to ask")
  }
}

// Takes the best of three tries, since one of them may be interrupted.
fn time_to_ask(timer: RepeatingTimer, frames: Int) -> Duration {
  var best = 1h
  for _ in 0..3 {
    began = Clock.monotonic()
    if timer.drift_after(frames).is_nan() { panic("a drift should be a number") }
    best = min(best, Clock.monotonic() - began)
  }

  best
}
