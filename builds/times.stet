// Holds the slowest carries that we know to their promised times, in the build that runs this.
import floattimer { RepeatingTimer }
import random

const most_to_make = 1s
const most_to_ask = 1ms

// A busy machine can interrupt any one try.
const tries = 5

fn expect_within(limit: Duration, what: Str, work: fn() -> Bool) {
  var best = 1h
  for _ in 0..tries {
    began = Clock.monotonic()
    if not work() { panic("a timed call gave a wrong answer") }
    best = min(best, Clock.monotonic() - began)
    if best < limit { return }
  }

  Console.print("{what} took at least {best}, and should take under {limit}")
  panic("a promised time was missed")
}

fn carry(increment: F64, period: F64) -> RepeatingTimer {
  RepeatingTimer.new(0.0, increment, period, :f32, :carry) catch _ { panic("it was refused") }
}

fn time_carry(increment: F64, period: F64) {
  name = "a carry that adds {increment}"
  expect_within(most_to_make, "making {name}", () => carry(increment, period).freeze is none)

  timer = carry(increment, period)
  var rng = random.new(1)
  for frame in [155_520_000] + List.filled_by(100, _ => 1 + rng.below(Int.max_value())) {
    expect_within(most_to_ask, "a value of {name}", () => timer.value_after(frame) <= period)
    expect_within(most_to_ask, "a count of {name}", () => timer.firings_after(frame) <= frame)
    expect_within(most_to_ask, "a drift of {name}", () => timer.drift_after(frame).is_finite())
    expect_within(most_to_ask, "a firing of {name}", () => timer.firing(frame) != :freezes_first)
  }
}

fn main() {
  // The first has about the most laps that are too long to add up. The second has 2^24 short ones.
  time_carry(-500_009.0, 16_777_213.0)
  time_carry(-16_777_213.0, 16_777_215.0)

  // Longer laps are slower to ask about. The second is the README's spawner.
  time_carry(-1021.0, 16_777_213.0)
  time_carry(1.0 / 60.0, 1.0)
}
