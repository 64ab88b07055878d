import random
import ./tests/helpers { timer_for }
import ./tests/loops { Loop, awkward_loops, game_clock, pick_awkward_loop }
import ./tests/numbers { infinity, month, sixtieth, smallest }
import ./tests/reference { ReferenceTimer }

fn expect_to_match(game: Loop, frames: Int) {
  timer = timer_for(game)
  for frame, value in game.values(frames) {
    expect timer.value_after(frame).bits() == value.bits()
    expect (frame >= timer.freeze.frame) == (game.next(value).bits() == value.bits())
  }
}

test "the values and the freeze match the loop" (seed: u64) {
  for game in awkward_loops(seed) { expect_to_match(game, 300) }
}

// No loop could get this far, so this tries the step of an induction instead.
test "a frame in the far future is one addition after the frame before it" (seed: u64) {
  var rng = random.new(seed)
  for game in awkward_loops(seed) {
    timer = timer_for(game)
    for (began, stretch) in ReferenceTimer.new(game.start, game.increment, game.width).stretches {
      steps = stretch.steps
      for offset in [0, rng.below(steps + 1), max(steps - 1, 0), steps] {
        value = timer.value_after(began + offset)
        next = timer.value_after(began + offset + 1)
        expect next.bits() == game.next(value).bits() and next.bits() != value.bits()
      }
    }

    expect game.next(timer.freeze.value).bits() == timer.freeze.value.bits()
  }
}

test "any two F64s are either followed or refused" (start: F64, increment: F64) {
  game = Loop { start, increment, width: :f64 }
  if start.is_finite() and increment.is_finite() {
    expect_to_match(game, 100)
  } else {
    expect timer_for(game) fails _
  }
}

test "a 16-bit timer matches the loop for its whole life, with ties and through zero" {
  sign = each(1.0, -1.0)
  start = each(0.0, -2047.0, -2046.0, 1025.0)
  increment = each(0.5, 1.0, 1.375, 1.5, 2.5, 100.0)
  game = Loop { start: sign * start, increment: sign * increment, width: :f16 }
  expect_to_match(game, timer_for(game).freeze.frame + 2)
}

test "a 32-bit timer that adds a sixtieth freezes long before a month is up" {
  timer = Timer.new(0.0, sixtieth, :f32)
  expect timer.freeze == Freeze { frame: 24_986_955, value: 524_288.0 }
  expect timer.value_after(each(month, Int.max_value())) == 524_288.0
}

test "counting by ones stops where the whole numbers do" {
  expect Timer.new(0.0, 1.0, :f16).freeze.frame == 1 << 11
  expect Timer.new(0.0, 1.0, :f32).freeze.frame == 1 << 24
  expect Timer.new(0.0, 1.0, :f64).freeze.frame == 1 << 53
  expect Timer.new(F64(1 << 53), -1.0, :f64).freeze.frame == 1 << 54
  expect Timer.new(0.0, smallest, :f64).freeze.frame == 1 << 53
}

test "zero has the sign that the loop gives it" {
  start = each(0.0, -0.0, 8.0, -8.0)
  increment = each(0.0, -0.0, 1.0, -1.0)
  expect_to_match(Loop { start, increment, width: each(Width.all) }, 10)
}

test "subnormals count through zero" {
  sign = each(1.0, -1.0)
  increment = sign * each(1.0, 3.0, 7.0) * smallest
  expect_to_match(Loop { start: -sign * 30.0 * smallest, increment, width: :f64 }, 60)
}

test "a timer that overflows freezes at infinity" {
  expect Timer.new(0.0, 32.0, :f16).freeze == Freeze { frame: 2048, value: infinity }
  expect Timer.new(0.0, -1e38, :f32).freeze == Freeze { frame: 4, value: -infinity }
  expect Timer.new(0.0, F64.max_value(), :f64).freeze == Freeze { frame: 2, value: infinity }
}

test "the inputs are rounded to the width" {
  timer = Timer.new(0.1, 0.7, :f32)
  expect timer.value_after(0) == F64(F32(0.1))
  expect timer.value_after(1) == F64(F32(0.1) + F32(0.7))
  expect Timer.new(2048.0, 1.0001, :f16).freeze.frame == 0
}

test "an input that isn't finite at the width is refused" {
  bad = each(F64.nan(), infinity, -infinity, 65_520.0)
  expect Timer.new(bad, 1.0, :f16) fails :start_not_finite
  expect Timer.new(1.0, bad, :f16) fails :increment_not_finite
}

// Returns every kind of threshold, at a value and at the F64s on each side of it.
fn thresholds_near(value: F64) -> List<Threshold> {
  var near = List<Threshold>()
  for limit in [value.nextafter(-infinity), value, value.nextafter(infinity)] {
    near.extend([Threshold.at_least(limit), :above(limit), :at_most(limit), :below(limit)])
  }

  near
}

// The tests' own reading of a threshold, so that a slip in `is_met_by` doesn't fool them too.
fn falls_short(value: F64, threshold: Threshold) -> Bool {
  match threshold {
    :at_least(limit) => value < limit
    :above(limit) => value <= limit
    :at_most(limit) => value > limit
    :below(limit) => value >= limit
  }
}

test "a crossing is where the loop first meets the threshold" (seed: u64, sampled: u8) {
  for game in awkward_loops(seed) {
    timer = timer_for(game)
    values = game.values(300)
    for threshold in thresholds_near(values[sampled]) + thresholds_near(0.0) {
      crossing = timer.crossing(threshold)
      if values.find_where(value => not falls_short(value, threshold)) is some(frame) {
        expect crossing == :at(frame)
      } else if crossing is :at(frame) {
        expect frame >= values.size
      }
    }
  }
}

test "a distant threshold is crossed on time, or is truly out of reach" (seed: u64) {
  var rng = random.new(seed)
  for game in awkward_loops(seed) {
    timer = timer_for(game)
    end = timer.freeze.value
    second = game.next(game.start)
    limits = [game.start, timer.value_after(rng.below(timer.freeze.frame + 1)), end, -end, infinity]
    for threshold in limits.flat_map(thresholds_near) {
      needs_to_rise = threshold is :at_least(_) | :above(_)
      heads_away = if needs_to_rise { second < game.start } else { second > game.start }
      match timer.crossing(threshold) {
        :at(frame) => {
          expect not falls_short(timer.value_after(frame), threshold)
          expect frame == 0 or falls_short(timer.value_after(frame - 1), threshold)
          expect frame == 0 or falls_short(game.start, threshold)
        }
        :freezes_short => expect not heads_away and falls_short(end, threshold)
        :moves_away => expect heads_away and falls_short(game.start, threshold)
      }
    }
  }
}

test "a 32-bit timer is late for an hour and a day, and never gets to a week" {
  timer = Timer.new(0.0, sixtieth, :f32)
  expect timer.crossing(:at_least(3600.0)) == :at(216_169)
  expect timer.crossing(:at_least(86_400.0)) == :at(5_350_732)
  expect timer.crossing(:at_least(524_288.0)) == :at(timer.freeze.frame)
  expect timer.crossing(:above(524_288.0)) == :freezes_short
  expect timer.crossing(:at_least(604_800.0)) == :freezes_short
  expect timer.crossing(:at_most(0.0)) == :at(0)
  expect timer.crossing(:below(0.0)) == :moves_away
}

test "a countdown reaches either zero one frame before it's below it" {
  timer = Timer.new(100.0, -0.25, each(Width.all))
  zero = each(0.0, -0.0)
  expect timer.crossing(:at_most(zero)) == :at(400)
  expect timer.crossing(:below(zero)) == :at(401)
}

test "a limit isn't rounded to the timer's width" {
  timer = Timer.new(0.0, 0.7, :f32)
  expect timer.crossing(:at_least(0.7)) == :at(2)
  expect timer.crossing(:at_least(Width.f32.round(0.7))) == :at(1)
}

test "a timer that never moves freezes short on both sides" {
  timer = Timer.new(1e9, each(1.0, 0.0, -1.0), :f32)
  expect timer.crossing(each(Threshold.above(1e9), :below(1e9))) == :freezes_short
}

test "only an overflow meets an infinite threshold" {
  expect Timer.new(0.0, 32.0, :f16).crossing(:at_least(infinity)) == :at(2048)
  expect Timer.new(0.0, 32.0, :f16).crossing(:above(infinity)) == :freezes_short
  expect Timer.new(0.0, 1.0, :f16).crossing(:at_least(infinity)) == :freezes_short
}

test "a NaN threshold is refused" {
  expect Timer.new(0.0, 1.0, :f32).crossing(:below(F64.nan())) fails :threshold_is_nan
}

// These were worked out with Python's exact fractions, from the values of a frame-by-frame loop.
test "the drift is the true error, rounded once" {
  expect Timer.new(0.0, sixtieth, :f32).drift_after(216_000) == -2.7932128906249503
  expect Timer.new(0.0, sixtieth, :f32).drift_after(month) == -2067712.0
  expect Timer.new(0.0, sixtieth, :f64).drift_after(month) == -0.004141246398329912
  expect Timer.new(0.0, 0.1, :f64).drift_after(10) == -1.6653345369377348e-16
  expect Timer.new(99.9, -0.1, :f64).drift_after(5000) == -2.103273111231374e-11
  expect Timer.new(1e-300, 1.0, :f64).drift_after(1000) == -1e-300
  expect Timer.new(0.3, 0.7, :f16).drift_after(Int.max_value()) == -6.456360425798341e18
}

// From a start of zero, one fused multiply-add gives the drift with a single rounding too.
test "the drift from zero agrees with a fused multiply-add" (seed: u64) {
  var rng = random.new(seed)
  for game in awkward_loops(seed) {
    timer = Timer.new(0.0, game.increment, game.width)
    frames = rng.below(1 << rng.below(54))
    expect timer.drift_after(frames)
      == F64(-frames).mul_add(game.increment, timer.value_after(frames))
  }
}

test "the drift includes the rounding of the inputs, unless they're rounded first" {
  stored = Width.f32.round(0.1)
  expect Timer.new(0.1, 1.0, :f32).drift_after(0) == stored - 0.1
  expect Timer.new(0.0, 0.1, :f32).drift_after(1) == stored - 0.1
  expect Timer.new(0.0, stored, :f32).drift_after(1) == 0.0
}

test "a timer that has overflowed has an infinite drift" {
  expect Timer.new(0.0, -32.0, :f16).drift_after(2047) == 0.0
  expect Timer.new(0.0, -32.0, :f16).drift_after(2048) == -infinity
}

test "a refusal's message names the input" {
  expect "{InputError.start_not_finite}".starts_with("the start ")
  expect "{InputError.increment_not_finite}".starts_with("the increment ")
  expect "{InputError.threshold_is_nan}".starts_with("the threshold ")
}

// Compares every answer on the frames around each end of each of the reference timer's stretches,
// which is where a leap can go wrong, and on one frame inside it.
fn expect_reference_answers(game: Loop, edit rng: random.Rng) {
  timer = timer_for(game)
  reference = ReferenceTimer.new(game.start, game.increment, game.width)
  expect timer.freeze.frame == reference.freeze.frame
  expect timer.freeze.value.bits() == reference.freeze.value.bits()

  var frames: List<Frames> = [0, reference.freeze.frame, Int(rng.next() >> (1 + rng.below(63)))]
  for (began, stretch) in reference.stretches {
    steps = stretch.steps
    frames.extend([0, 1, rng.below(steps + 1), steps].map(offset => began + offset))
  }

  for frame in frames {
    value = reference.value_after(frame)
    expect timer.value_after(frame).bits() == value.bits()
    expect timer.drift_after(frame).bits() == reference.drift_after(frame).bits()
    for threshold in thresholds_near(value) {
      expect timer.crossing(threshold) == reference.crossing(threshold)
    }
  }
}

test "an awkward timer gives the reference timer's answers" (seed: u64, chosen: u8) {
  var rng = random.new(seed)
  expect_reference_answers(pick_awkward_loop(seed, chosen), edit rng)
}

test "a game's clock gives the reference timer's answers" (seed: u64, width: Width) {
  var rng = random.new(seed)
  game = game_clock(edit rng, width)
  expect_reference_answers(game, edit rng)
}

// Such a start leaves zero by real additions, and may have finer bits than the increment.
test "a start near zero gives the reference timer's answers" (seed: u64, chosen: u8) {
  var rng = random.new(seed)
  Loop { increment, width, .. } = pick_awkward_loop(seed, chosen)
  multiple = if rng.chance(0.5) { F64(rng.below(13) - 8) } else { 12.0 * rng.float() - 8.0 }
  if not width.round(multiple * increment).is_finite() { return }
  expect_reference_answers(Loop { start: multiple * increment, increment, width }, edit rng)
}
