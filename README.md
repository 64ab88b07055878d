# floattimer
What will `timer += 1.0f / 60` hold after a month? This Stet package gives the frame-by-frame loop's answer, bit for bit, in a fraction of a microsecond. It also finds when the timer crosses a threshold, when it freezes, and how far it has drifted.

Add it to your project with `stet add PATH/TO/THIS/FOLDER games/floattimer`.

```stet
import games/floattimer { Timer }

fn main() {
  timer = Timer.new(0.0, 1.0 / 60.0, :f32)
  hour = 60 * 60 * 60

  Console.print("{timer.value_after(hour)}")            // 3597.206787109375
  Console.print("{timer.drift_after(hour)}")            // -2.7932128906249503
  Console.print("{timer.value_after(30 * 24 * hour)}")  // 524288
  Console.print("{timer.freeze.frame}")                 // 24986955

  match timer.crossing(:at_least(3600.0)) {
    :at(frame) => Console.print("{frame}")              // 216169
    :freezes_short => Console.print("it sticks at {timer.freeze.value}")
    :moves_away => Console.print("it runs the other way")
  }
}
```

demo/main.stet prints a report on that clock at each width. To run it: `stet build demo/main.stet -o tmp/demo && tmp/demo`.

## Calls
| Call | What it gives |
|-|-|
| `Timer.new(start, increment, width)` | A timer of width `:f16`, `:f32` or `:f64`. Either number may be negative. Both are rounded to the width, and it fails if one isn't then finite. |
| `timer.value_after(frames)` | The value after that many additions, from 0 to the largest Int. |
| `timer.crossing(threshold)` | `:at(frame)` for the first frame that's `:at_least(x)`, `:above(x)`, `:at_most(x)` or `:below(x)`, where the start is frame 0. If there's none, `:freezes_short` or `:moves_away`. It fails if x is a NaN. |
| `timer.freeze` | The timer's final `value`, and the first `frame` that has it. Every timer freezes, and one that overflows does so at an infinity. |
| `timer.drift_after(frames)` | The value minus the exact `start + frames × increment`, for the F64s that you gave, rounded once. |
| `width.round(x)` | The float of that width that's nearest to x. |

Values of every width are passed as F64s, which hold them exactly. A threshold isn't rounded, so for a game's `timer >= 0.7f`, pass `:at_least(Width.f32.round(0.7))`.

The loop that's matched adds two floats of the same width, and rounds to nearest with ties to even, as IEEE 754 does by default. In C, that's `timer += 1.0f / 60` for a float. Without the `f`, C adds a double, which can round differently.

## How it works
Between neighboring powers of two, floats are evenly spaced, so a timer's values there lie on a straight line. One integer division says how many steps fit, and where the next line starts. `Timer.new` leaps like that to the freeze (charting.stet), and keeps one number for each line. A question finds its line from an exponent, with no search (course.stet). The few frames around zero, and the first on each line, are reached by real additions.

These are the best times from bench/main.stet, on one core of a Xeon server:

| Width | `Timer.new` | `value_after` | `crossing` | `drift_after` |
|-|-:|-:|-:|-:|
| f16 | 70 ns | 7 ns | 9 ns | 10 ns |
| f32 | 100 ns | 7 ns | 9 ns | 10 ns |
| f64 | 200 ns | 7 ns | 9 ns | 9 ns |

A question that needs real additions takes up to about 30 ns, and one about a timer with a subnormal increment up to about 250 ns. A timer takes 96 bytes, and 8 more for each power of two that it passes.

bench/survey.stet makes four million timers and asks 78 million questions, in a little over a second and under 4 MB.

## What's proved
- `Timer.new` and `crossing` refuse just the inputs that the table above names.
- A threshold is called unreachable exactly when neither the timer's start nor its reported final value meets it. It's `:moves_away` only if the timer ends farther from the limit than it began, and `:freezes_short` only if it ends between its start and the limit. The four comparisons, finding that final value, and that a timer never turns back are only tested.
- `value_after` and `crossing` don't allocate.
- In an integer model of rounding, two equal steps go on repeating (steadiness.stet). That real floats and the package's lines follow this model is only tested.
- In the plain version that the tests use (stretches.stet), a leap's number of steps is the most that stay strictly between the powers of two. The package's own leaps are only tested.

## What's only tested
That values, crossing frames and freezes match the loop is tested and not proved. laws.stet states the first two as claims.
- Generated timers of each width, which lean toward ties, zero, subnormals and overflow, are compared with a plain loop for their first 300 frames. Beyond that, single additions are checked in every stretch up to the freeze.
- Every answer is compared with a plain version's (leaping.tests), at both ends of every stretch and inside it, for generated timers and for games' clocks.
- test/billions.stet compares every frame of a month at 32 and 64 bits, and every thousandth of a five-billion-frame countdown through zero.
- For all four billion pairs of a 16-bit start and increment, slow/every_f16_timer.stet checks the freeze, and a value and a crossing on one frame. slow/every_f16.stet checks the plain version's leap. Build them like the demo. Each takes over a minute.
- Drift is compared with exact fractions, big integers and a fused multiply-add.

Indexes and integer overflow are checked at run time where the compiler can't rule them out. That each call ends, and after few leaps or additions, is only tested.
