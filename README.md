# floattimer
What will `timer += 1.0f / 60` hold after a month? This Stet package is for game modders who need to know. It gives the frame-by-frame loop's answer, bit for bit, without running the loop. It also finds when the timer crosses a threshold, when it freezes, how far it has drifted, and when that's first more than you can tolerate.

It follows two kinds of timer. A [plain timer](#plain-timers) just counts, and a [repeating timer](#repeating-timers) fires and starts again. Before you rely on an answer, check that yours isn't one of the [games that get other values](#games-that-get-other-values).

Add it to your project with `stet add PATH/TO/THIS/FOLDER games/floattimer`. That command can take two minutes or so, and your first `stet prove` takes about half a minute more than it would, to check the package's guards.

## Plain timers
Make a timer from its start, its increment and the width of its float, and then ask it questions.

```stet
import games/floattimer { Timer }

fn main() {
  timer = Timer.new(0.0, 1.0 / 60.0, :f32)
  hour = 60 * 60 * 60

  Console.print("{timer.value_after(hour)}")            // 3597.206787109375
  Console.print("{timer.drift_after(hour)}")            // -2.7932128906249503
  Console.print("{timer.value_after(30 * 24 * hour)}")  // 524288
  Console.print("{timer.freeze.frame}")                 // 24986955

  match timer.crossing(:at_least(3600.0)) {
    :at(frame) => Console.print("{frame}")              // 216169
    :freezes_short => Console.print("it sticks at {timer.freeze.value}")
    :moves_away => Console.print("it runs the other way")
  }

  // How long can a session last before the clock is more than a second off?
  match timer.drift_crossing(1.0) {
    :at(frame) => Console.print("{frame}")              // 82623
    :stays_within => Console.print("as long as an Int can count")
  }
}
```

demo/main.stet prints a report on that clock at each width. To see it, run `stet build demo/main.stet -o tmp/demo && tmp/demo`.

| Call | What it gives |
|-|-|
| `Timer.new(start, increment, width)` | A timer of width `:f16`, `:f32` or `:f64`. Either number may be negative. Both are rounded to the width, and it fails with an `InputError` if one isn't then finite. |
| `timer.value_after(frames)` | The value after that many additions, from 0 to the largest Int. A negative number of frames is a panic, here and in `drift_after`. |
| `timer.crossing(threshold)` | `:at(frame)` for the first frame that's `:at_least(x)`, `:above(x)`, `:at_most(x)` or `:below(x)`, where the start is frame 0, even if the timer then moves away. If there's none, `:freezes_short` or `:moves_away`. It fails with an `InputError` if x is a NaN, but x may be infinite. |
| `timer.freeze` | The timer's final `value`, and the first `frame` that has it. Every timer freezes, and one that overflows does so at an infinity. |
| `timer.drift_after(frames)` | The value minus the exact `start + frames × increment`, for the F64s that you gave, rounded once, so it includes what's lost by storing them at the width. It's infinite if the timer has overflowed, or if the drift is too large for an F64. |
| `timer.drift_crossing(tolerance)` | `:at(frame)` for the first frame whose `drift_after` is greater in size than the tolerance, ahead or behind. Equal is still within, an infinite drift never is, and frame 0 counts. If there's none up to and including the largest Int, `:stays_within`. It fails with a `ToleranceError` if the tolerance is negative, infinite or a NaN. Either zero is allowed. |
| `width.round(x)` | The float of that width that's nearest to x. |

Values of every width are passed as F64s, which hold them exactly. A threshold isn't rounded, so for a game's `timer >= 0.7f`, pass `:at_least(Width.f32.round(0.7))`. A tolerance isn't rounded either.

A drift can turn back, so it may be within the tolerance again after its crossing. The clock above is more than a second ahead on frame 82,623, back within a second on frame 157,737, and more than a second behind on frame 188,457.

## Repeating timers
A spawner adds a sixtieth on every frame, and on reaching 1 it fires and starts again.

```stet
import games/floattimer { RepeatingTimer }

fn main() {
  spawner = RepeatingTimer.new(0.0, 1.0 / 60.0, 1.0, :f32, :carry)
  month = 30 * 24 * 60 * 60 * 60

  Console.print("{spawner.value_after(month)}")    // 0.3820187747478485
  Console.print("{spawner.firings_after(month)}")  // 2591999
  Console.print("{spawner.drift_after(month)}")    // -0.6179812252161803

  match spawner.firing(1_000_000) {
    :at(frame) => Console.print("{frame}")         // 60000015
    :freezes_first => Console.print("it sticks before then")
    :after_largest_frame => Console.print("no Int can count that many frames")
  }
}
```

The start, the increment and the period are first rounded to the width. Frame 0 is the start, and never fires. Each later frame adds the increment, and then tests once:

| Increment | It fires if | Or if strict | `:reset` then does | `:carry` then does |
|-|-|-|-|-|
| positive | `timer >= period` | `timer > period` | `timer = 0.0` | `timer -= period` |
| negative | `timer <= 0.0` | `timer < 0.0` | `timer = period` | `timer += period` |

A carry is rounded to the width, like any sum. A start far from firing just makes a longer first lap. An overflow fires, and a carry leaves it infinite. As with a plain timer, [some games get other values](#games-that-get-other-values).

| Call | What it gives |
|-|-|
| `RepeatingTimer.new(start, increment, period, width, restart)` | A timer whose restart is `:reset` or `:carry`. For a strict test, add `is_strict: true`. |
| `timer.value_after(frames)` | What's held at the end of that frame, after any reset or carry. Frames go from 0 to the largest Int, and a negative number is a panic, here and in the next two. |
| `timer.firings_after(frames)` | How many times it has fired, including on that frame. |
| `timer.drift_after(frames)` | The value, plus a period for each firing (minus, when counting down), less the exact `start + frames × increment`. That's for the three F64s that you gave, rounded once, so it includes what a reset throws away. It's infinite while the value is, or if it's too large for an F64. |
| `timer.firing(k)` | `:at(frame)` for the kth firing, or else `:freezes_first` or `:after_largest_frame`. A k below 1 is a panic. |
| `timer.freeze` | Its final `value`, and the first `frame` after which it never changes or fires. It's `none` for a timer that goes on firing, even if its value stays the same. |

After rounding, `RepeatingTimer.new` fails with the first `RepeatingError` that applies:
1. `:start_not_finite`, `:increment_not_finite` or `:period_not_finite`.
2. `:period_not_above_zero`.
3. `:increment_is_zero`, or `:increment_too_large` if it's at least as large in size as the period.
4. `:start_past_firing`, for a start above the period when counting up, or below zero when counting down.
5. `:carry_at_64_bits`. **A carry is only followed at 16 and 32 bits,** since at 64 its pattern can take too long to come round. A reset works at every width.

## Games that get other values
The loop that's matched adds two floats of the same width, and rounds to nearest with ties to even, as IEEE 754 does by default. In C, that's `timer += 1.0f / 60` for a float. Without the `f`, C adds a double, which this package doesn't follow. A float that adds `0.02` reaches `0.1f` on frame 5, while one that adds `0.02f` takes 6, and 6 is the answer here.

Two more kinds of game aren't followed, and that goes for repeating timers too. The package can't tell from your numbers which kind you have, so it answers for the loop above, with no warning.

**A game that keeps extra bits.** The x87 is the floating-point unit that many older 32-bit PC games were built for. Its registers are wider than a float or a double, so a timer that stays in one isn't rounded to its width. After an hour (216,000 frames) of adding `1.0f / 60` from 0, such a game can hold 3600.000187754631, where the package says 3597.206787109375. So it doesn't have that drift of nearly three seconds. If its timer resets on reaching 1, it fires 3,600 times in that hour, where the package says 3,540.

A 32-bit timer does match on the x87 if the game stores it after each addition, and goes on from what it stored. A 64-bit one can still differ in its last bits, since each sum is then rounded twice.

**A game that flushes subnormals to zero.** Subnormals are the floats nearest to zero. Some games have the processor turn them into 0 for speed, as building with `-ffast-math` can. The package says that a 32-bit timer from 0 that adds 1e-40 is at least 1e-38 on frame 101, but in such a game it stays at 0 for ever.

Flushing only matters to a timer where a number that its loop adds or produces is subnormal at the timer's width. That means the start, the increment, a carry's period or any sum, such as one that passes close to zero. So it doesn't affect the 32-bit timer from 0 that adds 1/60. A game that flushes the numbers that it compares will also read a subnormal threshold as 0.

| Width | A subnormal isn't 0, and is smaller in size than |
|-|-|
| `:f16` | 2^-14 (about 6.1e-5) |
| `:f32` | 2^-126 (about 1.2e-38) |
| `:f64` | 2^-1022 (about 2.2e-308) |

## How long it takes
**In native and Wasm builds, a carry takes up to a second to make, whatever its numbers, and each question then takes under a millisecond.** Those two limits aren't for a script for Node (`--js`), which gives the same answers more slowly. There, expect the slowest carries to take 2 to 3 s to make, and up to about 5 ms for a question. A carry may also take a few megabytes, so make it once, and keep it.

Only those two limits are promised, and the other times here are what we measured. All of these times and limits leave out two things:
- **Compiling on first use.** Node compiles each function when it's first called, even in Wasm. With that, a program's first `drift_after` usually takes 0.4 to 1.2 ms as Wasm, and 2 to 4 ms as a script.
- **Builds that aren't optimized.** A development build, which `stet run` makes, takes two or three times as long. One for a debugger took 1.7 s for the first carry in the table below.

### Plain timers and resets
These times are from a native build on one core of a Xeon server. The table has the best from bench/main.stet.

| Width | `Timer.new` | `value_after` | `crossing` | `drift_after` |
|-|-:|-:|-:|-:|
| f16 | 70 ns | 7 ns | 9 ns | 10 ns |
| f32 | 100 ns | 7 ns | 9 ns | 10 ns |
| f64 | 200 ns | 7 ns | 9 ns | 9 ns |

A question that needs real additions takes up to about 30 ns, and one about a timer with a subnormal increment up to about 250 ns. A drift whose terms are far apart in size, as with a start of 1e-17, needs big integers and takes about 500 ns. `drift_crossing` takes 1 to 2 µs for a game's clock, and the slowest that a random search found took 50 µs. A plain timer takes 96 bytes, and 8 more for each power of two that it passes. bench/survey.stet makes four million of them and asks 78 million questions, in a little over a second and under 4 MB.

A timer that resets takes under a microsecond to make, and so does a typical question about it. In a script for Node, each takes tens of microseconds.

### Carries
These are the slowest 32-bit carries that we know, to make and to ask, and the spawner above. All start from 0, and aren't strict. The question is the slowest `drift_after` on 400 late frames, after a program's first. Each time is the median of seven runs of a release on an AMD EPYC server, with Node 22 running both the Wasm and the script.

| Increment | Period | To make: native | Wasm | Node | To ask: native | Wasm | Node |
|-:|-:|-:|-:|-:|-:|-:|-:|
| -500,009 | 16,777,213 | 0.2 s | 0.4 s | 2.0 s | 0.11 ms | 0.21 ms | 4.0 ms |
| -16,777,213 | 16,777,215 | 0.2 s | 0.4 s | 0.6 s | 0.01 ms | 0.04 ms | 0.7 ms |
| -1,021 | 16,777,213 | 0.5 ms | 2 ms | 37 ms | 0.14 ms | 0.34 ms | 3.8 ms |
| 1/60 | 1 | 0.04 s | 0.07 s | 0.4 s | 0.10 ms | 0.19 ms | 1.4 ms |

To search for slow carries on your own machine, run `stet run --release bench/carries.stet`, and add `--wasm` or `--js` for those builds. Natively on the Xeon, the slowest that it found took 0.3 s and 2 MB to make, and 0.2 ms for a question.

## What's proved
The proofs are about the code that runs, and hold for every timer that you can make and every question that you can ask of it. games.stet and repeating_games.stet define the loops that the answers are compared with.

The prover doesn't know how a float operation rounds, so this first list **assumes that each single operation gives IEEE 754's answer**. That includes the package's own rounding to 16 and 32 bits, both of your numbers and of each sum. standard.stet says exactly what's assumed, and the assumption itself is only tested.
- A value is the frame-by-frame loop's, bit for bit, and so is a count of firings.
- A timer changes or fires on every frame up to the reported freeze, and from then on holds the reported value without firing. A repeating timer with no freeze changes or fires on every frame.
- The drift is the exact error, rounded once, or the timer's own infinity after an overflow.
- A threshold's crossing is the first frame on which the loop meets the threshold, and the loop never meets one that's called unreachable.
- A timer that `:moves_away` never takes a step toward the limit, and ends farther from it than it began. One that `:freezes_short` never takes a step away from the limit, or past it.
- A drift's crossing is the first frame on which `drift_after` is beyond the tolerance. A timer that `:stays_within` is within it on every frame up to the largest. Finding that out takes at most 10,000 drifts, however late the crossing is.
- The kth firing is on the first frame by which k are counted. It's `:freezes_first` only if the timer freezes with fewer, and `:after_largest_frame` only if it never freezes and has fewer on that frame.
- No call of a plain timer's gives up with a `panic` of the package's own. Passing a negative number of frames is still a panic, in your code.

These assume nothing about rounding:
- `Timer.new`, `crossing`, `drift_crossing` and `RepeatingTimer.new` refuse just the inputs that are named above, where "rounded" is what `width.round` gives.
- No call runs for ever.
- `Timer.new` takes at most 106 [leaps](#how-it-works) from one power of two to the next, and 5 real additions. Given the size of a step, a leap takes every step that stays between its powers of two, and no more.
- A plain timer's value or drift takes at most 64 real additions, and a threshold's crossing takes at most 128. A question about a repeating timer follows at most 512 laps, and then part of one.
- No index, overflow or division in the package's own code can panic. That doesn't cover the libraries that it calls, `half` and `big`.
- A plain timer's `value_after` and `crossing` don't allocate. That's checked for this project's native build, and not for an importer's or for JavaScript.

## What's only tested
- **The assumption about floats is only tested.** If any part of it were false, the proofs that rest on it would still pass, and say nothing. standard.tests checks each part against exact integers, on generated floats that lean toward ties, zero, subnormals and overflow. It covers F64 arithmetic, converting an Int, the package's 16- and 32-bit arithmetic, and the libraries' rounding of an i128 or a big integer for a drift.
- **So is rounding your numbers to the width.** The assumption leaves out any number with bits finer than the width's smallest float, such as 1/60 at 16 bits. widths.tests tries numbers between every two 16-bit floats, and between 32-bit floats of every size.
- **It isn't proved that a repeating timer's calls answer without giving up.** It would be a panic if a timer neither froze nor repeated within 2^27 laps, or within the largest frame. repeating.stet argues that one always does. The tests count the laps of generated resets and 16-bit carries, and test/carries.stet makes 32-bit carries with millions of laps in a cycle.
- **The meaning of a threshold's four comparisons is only tested.** The claims take it from `Threshold.is_met_by`, and the tests have their own reading.
- **Only the tests check which reason a refusal gives.**
- **Only the tests check that every build gives the same answers.** test/builds.sh compares generated timers of both kinds natively, as Wasm and under Node.
- **Speed and memory are tested or measured,** since the proved limits are loose. test/builds.sh holds the four carries above to both promised times, natively and as Wasm, and allows each call five tries. Other tests check that a question is at most 16 frames from a line, that `drift_crossing` takes few frames singly between lines, that nine in ten of a game's frames need no second try, and that a game's drift needs only F64s. The rest is measured by hand.

The proved answers are tested too, with nothing assumed:
- Generated timers of each width are compared with a frame-by-frame loop, for a plain timer's first 300 frames and within a repeating timer's first 10,000. Below 64 bits, that loop adds real F32s. Beyond those frames, single steps are checked in every stretch up to the freeze, at the ends of cycles, and on drawn frames up to the largest.
- Real loops are run at full size. test/billions.stet compares every frame of a month at 32 and 64 bits, and every thousandth of a five-billion-frame countdown through zero. test/carries.stet runs 32-bit carries for a month, and compares about one frame in 100,000.
- Every answer of a plain timer is compared with a slow reference timer's, at both ends of every stretch and inside it, for generated timers and for games' clocks. For a drift's crossing, the tolerances are the drifts there on four of each timer's stretches.
- For all four billion pairs of a 16-bit start and increment, slow/every_f16_timer.stet checks the freeze, and a value and a crossing on one frame. slow/every_f16.stet checks the reference timer's stretches. Build them like the demo. Each takes over a minute.
- A plain timer's drift is compared with exact fractions, big integers and a fused multiply-add. A repeating timer's is compared with known answers, and with a plain timer's until the first firing.
- A drift's crossing is compared with a frame-by-frame search of `drift_after`: for generated timers' first 300 frames, for some 16-bit timers' whole lives, and for a sample of tolerances over a month at 32 and 64 bits.

## How it works
Between neighboring powers of two, floats are evenly spaced, so a timer crosses them in a *stretch* of equal steps. One integer division says how many steps fit, which lets `Timer.new` *leap* from each stretch to the next until the timer freezes. It keeps a *line* for each, which is the formula for its values. A question finds its line from an exponent, with no search. The few frames around zero, and the first on each line, are reached by real additions. levels.stet explains this in full.

Along a stretch, and after the freeze, the drift only goes one way. So `drift_crossing` looks at both ends of each stretch in order, and searches by halves where it first finds a drift that's beyond the tolerance.

Each *lap* of a repeating timer, from one firing to the next, is a plain timer that depends only on the value that it starts from. So `RepeatingTimer.new` follows laps until one freezes or a firing leaves a value that it has seen before, and marks every 512th. A question skips whole cycles by a division, and goes on from the nearest mark.

AGENTS.md has a map of the files, and says how to check a change.
