// The frame-by-frame loops that the package has to match, and timers to try it on. Nothing here
// calls the package's code.

import random { Rng }
import ../widths { Width }

// To run a loop, its start and its increment have to be floats of the width.
pub data Loop { start: F64, increment: F64, width: Width }

pub fn Loop.next(self, value: F64) -> F64 {
  match @width {
    :f16 => F64(F32.from_half_bits((F32(value) + F32(@increment)).half_bits()))
    :f32 => F64(F32(value) + F32(@increment))
    :f64 => value + @increment
  }
}

// Returns the value on each frame from 0 to `frames`.
pub fn Loop.values(self, frames: Int) -> List<F64> {
  var values: List<F64> = [@start]
  for frame in 0..frames { values.push(@next(values[frame])) }
  values
}

type Layout { fraction_bits: Int, max_exponent: Int }

table layout(width: Width) -> Layout {
  :f16 => Layout { fraction_bits: 10, max_exponent: 30 }
  :f32 => Layout { fraction_bits: 23, max_exponent: 254 }
  :f64 => Layout { fraction_bits: 52, max_exponent: 2046 }
}

// Returns loops of every width. Two floats picked evenly are nearly always too far apart to be
// interesting, so these lean toward ties, powers of two, zero, subnormals and overflow.
pub fn awkward_loops(seed: u64) -> List<Loop> {
  var rng = random.new(seed), loops = List<Loop>()
  for width in Width.all {
    for _ in 0..8 { loops.push(awkward_loop(edit rng, width)) }
  }

  loops
}

// Returns just one of those, for a test that's too slow to try them all.
pub fn pick_awkward_loop(seed: u64, chosen: u64) -> Loop {
  loops = awkward_loops(seed)
  loops[Int(chosen % u64(loops.size))]
}

fn awkward_loop(edit rng: Rng, width: Width) -> Loop {
  Layout { fraction_bits, max_exponent } = layout(width)
  exponent = match rng.below(6) {
    0 => rng.below(3)
    1 => max_exponent - rng.below(2)
    else => rng.below(max_exponent + 1)
  }

  // The increment is about 2^gap times smaller than the start.
  gap = match rng.below(3) {
    0 => rng.below(10) - 2
    1 => fraction_bits + 2 - rng.below(7)
    else => rng.below(2 * fraction_bits) - fraction_bits
  }

  start = awkward_float(edit rng, width, exponent)
  increment = awkward_float(edit rng, width, (exponent - gap).clamp(0, max_exponent))
  Loop { start, increment, width }
}

fn awkward_float(edit rng: Rng, width: Width, exponent: Int) -> F64 {
  size = 1 << layout(width).fraction_bits
  fraction = match rng.below(5) {
    0 => rng.below(100)
    1 => size - 1 - rng.below(100)
    2 => rng.below(8) * (size / 8)
    3 => rng.below(size).round_down(1 << rng.below(layout(width).fraction_bits))
    else => rng.below(size)
  }

  bits = exponent * size + fraction
  magnitude = match width {
    :f16 => F64(F32.from_half_bits(u16(bits)))
    :f32 => F64(F32.from_bits(u32(bits)))
    :f64 => F64.from_bits(u64(bits))
  }

  if rng.chance(0.5) { -magnitude } else { magnitude }
}

// Returns a game's clock, which counts up or down at up to 360 frames a second. Its numbers aren't
// yet rounded to the width.
pub fn game_clock(edit rng: Rng, width: Width) -> Loop {
  start = [0.0, 1.0, 60.0, 7200.0][rng.below(4)] * rng.float()
  increment = [1.0, -1.0][rng.below(2)] / F64(1 + rng.below(360))
  Loop { start, increment, width }
}

// All three numbers are floats of the width.
pub data RepeatingLoop {
  start: F64,
  increment: F64,
  period: F64,
  width: Width,
  carries: Bool,
  is_strict: Bool,
}

// What a repeating loop holds, and how many times it has fired.
pub data State { value: F64, firings: Int }

pub fn RepeatingLoop.next(self, state: State) -> State {
  var value = sum_at(@width, state.value, @increment), firings = state.firings
  if @increment > 0.0 and (value > @period or (value == @period and not @is_strict)) {
    value = if @carries { sum_at(@width, value, -@period) } else { 0.0 }
    firings += 1
  } else if @increment < 0.0 and (value < 0.0 or (value == 0.0 and not @is_strict)) {
    value = if @carries { sum_at(@width, value, @period) } else { @period }
    firings += 1
  }

  State { value, firings }
}

// Returns the state on each frame from 0 to `frames`.
pub fn RepeatingLoop.states(self, frames: Int) -> List<State> {
  var states: List<State> = [State { value: @start, firings: 0 }]
  for frame in 0..frames { states.push(@next(states[frame])) }
  states
}

fn sum_at(width: Width, a: F64, b: F64) -> F64 { Loop { start: a, increment: b, width }.next(a) }

// Returns a loop that the package has to accept. These lean the same way as `awkward_loops`, and
// toward laps of one frame, laps that freeze, and starts on the edge of firing.
pub fn awkward_repeating_loop(edit rng: Rng, width: Width, carries: Bool) -> RepeatingLoop {
  Layout { fraction_bits, max_exponent } = layout(width)
  loop {
    exponent = [rng.below(3), max_exponent, rng.below(max_exponent + 1)][min(rng.below(5), 2)]
    gap = [rng.below(3), rng.below(9), fraction_bits + 2 - rng.below(5)][rng.below(3)]
    period = awkward_float(edit rng, width, exponent).abs()
    increment = awkward_float(edit rng, width, max(exponent - gap, 0))
    other = awkward_float(edit rng, width, (exponent + 4 - rng.below(16)).clamp(0, max_exponent))
    start = [0.0, -0.0, period, sum_at(width, period, -increment), other, other][rng.below(6)]
    is_short_of_firing = if increment > 0.0 { start <= period } else { start >= 0.0 }
    if 0.0 < increment.abs() < period and start.is_finite() and is_short_of_firing {
      return RepeatingLoop { start, increment, period, width, carries, is_strict: rng.chance(0.5) }
    }
  }
}
