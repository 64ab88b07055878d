// Checks what the package tells its users, where a wrong or missing word would mislead them.

import random
import ./floattimer { RepeatingTimer, Timer, Width }
import ./tests/helpers { repeating_timer_for, timer_for }
import ./tests/loops { Loop, RepeatingLoop, awkward_loops, awkward_repeating_loop }
import ./tests/numbers { sixtieth }

const readme: Str = embed "README.md"
const notes: Str = embed "NOTES.md"
const front_door: Str = embed "floattimer.stet"
const plain_calls: Str = embed "plain_timer.stet"
const drift_calls: Str = embed "drift_crossing.stet"
const repeating_calls: Str = embed "repeating.stet"

const hour = 216_000

// Whether one paragraph or list item of the README has all of these.
fn says(phrases: [Text]) -> Bool {
  readme.lines().any(line => phrases.all(phrase => line.contains(phrase)))
}

// F64s hold these sums exactly, as the x87's registers do.
test "the README shows how far off a game that keeps extra bits is" {
  increment = F64(F32(sixtieth))
  answer = Timer.new(0.0, sixtieth, :f32).value_after(hour)
  held = Loop { start: 0.0, increment, width: :f64 }.values(hour)[hour]
  expect answer == 3597.206787109375 and held == 3600.000187754631
  expect says(["x87", "{answer}", "{held}"])

  counted = RepeatingTimer.new(0.0, sixtieth, 1.0, :f32, :reset).firings_after(hour)
  spawner = RepeatingLoop {
    start: 0.0,
    increment,
    period: 1.0,
    width: :f64,
    carries: false,
    is_strict: false,
  }

  fired = spawner.states(hour)[hour].firings
  expect counted == 3540 and fired == 3600
  expect says(["x87", counted.with_commas(), fired.with_commas()])
}

test "the README shows how far off a game that flushes subnormals is" {
  expect Timer.new(0.0, 1e-40, :f32).crossing(:at_least(1e-38)) == :at(101)
  expect says(["flushes subnormals", "1e-40", "1e-38", "frame 101", "stays at 0"])
}

// The size below which the README says that flushing can matter.
fn warned_size(width: Width) -> F64 {
  row = readme.lines().filter_map(line => line.strip_prefix("| `:{width.name}` | 2^")).first()
  power = row else panic("the README should give the subnormals' size for {width.name}")
  F64(1.0).ldexp(power.cut(' ').0.to_int() else panic("a size should be a power of two"))
}

// Turns a float whose exponent bits are all 0 into a zero of the same sign.
fn flushed(number: F64, width: Width) -> F64 {
  is_tiny = match width {
    :f16 => F32(number).half_bits() & 0x7c00 == 0
    :f32 => F32(number).bits() & 0x7f80_0000 == 0
    :f64 => number.bits() & (0x7ff << 52) == 0
  }

  if is_tiny { 0.0 * number } else { number }
}

// A game that flushes subnormals. `is_warned` once it has met a number that the README warns of.
type FlushingGame { width: Width, warned_size: F64, is_warned: Bool = false }

fn FlushingGame.new(width: Width) -> FlushingGame {
  FlushingGame { width, warned_size: warned_size(width) }
}

fn FlushingGame.flush(edit self, number: F64) -> F64 {
  if 0.0 < number.abs() < @warned_size { @is_warned = true }
  flushed(number, @width)
}

fn FlushingGame.add(edit self, value: F64, increment: F64) -> F64 {
  step = Loop { start: @flush(value), increment: @flush(increment), width: @width }
  @flush(step.next(step.start))
}

test "the README's sizes are where flushing begins" {
  width = each(Width.all)
  size = warned_size(width)
  below = width.round(size * 0.999)
  expect flushed(size, width) == size and below > 0.0 and flushed(below, width) == 0.0
}

test "a game that flushes matches until it meets a number that the README warns of" (seed: u64) {
  for game in awkward_loops(seed) {
    timer = timer_for(game)
    var flushing = FlushingGame.new(game.width), value = game.start
    for frame in 1..=300 {
      value = flushing.add(value, game.increment)
      expect flushing.is_warned or value.bits() == timer.value_after(frame).bits()
    }
  }
}

// Only 16-bit timers carry here, since a 32-bit carry can have millions of laps.
test "a repeating game that flushes also matches until then" (seed: u64, width: Width) {
  var rng = random.new(seed)
  game = awkward_repeating_loop(edit rng, width, carries: width is :f16 and seed % 2 == 0)
  RepeatingLoop { start, increment, period, carries, is_strict, .. } = game
  timer = repeating_timer_for(game)
  (end, back, fresh) = if increment > 0.0 { (period, -period, 0.0) } else { (0.0, period, period) }
  var flushing = FlushingGame.new(width), value = start
  for frame in 1..=100 {
    value = flushing.add(value, increment)
    is_past = if increment > 0.0 { value > end } else { value < end }
    if is_past or (value == end and not is_strict) {
      value = if carries { flushing.add(value, back) } else { fresh }
    }

    expect flushing.is_warned or value.bits() == timer.value_after(frame).bits()
  }
}

test "flushing doesn't affect a 32-bit timer that adds a sixtieth" {
  var flushing = FlushingGame.new(:f32), value = 0.0
  for _ in 0..hour { value = flushing.add(value, F64(F32(sixtieth))) }
  expect value == 3597.206787109375 and not flushing.is_warned
}

// Returns the first line of each passage that gives a time, but not the build that it's for.
fn times_without_builds(text: Str, separator: Str) -> List<Text> {
  times = ["up to a second", "millisecond", "microsecond", " ms", " µs", " ns"]
  var found = List<Text>()
  for wrapped in text.split_text(separator) {
    passage = wrapped.replace("\n// ", " ")
    if times.any(time => passage.contains(time))
        and not ["native", "Wasm", "Node"].any(build => passage.contains(build)) {
      found.push(wrapped.cut('\n').0)
    }
  }

  found
}

test "whatever gives a user a time says which builds it's for" {
  found = times_without_builds(readme, "\n#")
    + times_without_builds(notes, "\n")
    + times_without_builds(front_door, "\n\n")
    + times_without_builds(plain_calls, "\n\n")
    + times_without_builds(drift_calls, "\n\n")
    + times_without_builds(repeating_calls, "\n\n")
  expect found == []
}
