import random
import ./floattimer { Frames, Timer, ToleranceError, Width }
import ./tests/helpers { timer_for }
import ./tests/loops { Loop, awkward_loops, game_clock, pick_awkward_loop }
import ./tests/numbers { infinity, sixtieth, smallest }
import ./tests/reference { ReferenceTimer }

test "a clock that counts exactly has no drift until it freezes" {
  timer = Timer.new(0.0, 1.0 / 64.0, :f32)
  expect timer.drift_crossing(0.0) == :at(16_777_217)
  expect timer.drift_crossing(1.0) == :at(16_777_281)
  expect timer.drift_after(16_777_281) == -1.015625
  expect timer.drift_after(16_777_280) == -1.0
}

test "a 32-bit clock is a week off long after it freezes" {
  expect Timer.new(0.0, sixtieth, :f32).drift_crossing(604_800.0) == :at(67_745_281)
}

test "a countdown that never moves drifts the other way" {
  timer = Timer.new(1_000_000.0, -sixtieth, :f32)
  expect timer.drift_crossing(0.5) == :at(31)
  expect timer.drift_after(31) == 0.5166666666666666
}

test "a drift that equals the tolerance is still within it" {
  timer = Timer.new(0.0, 1.0, :f16)
  expect timer.drift_crossing(9.5) == :at(2058)
  expect timer.drift_crossing(10.0) == :at(2059)
}

test "storing the start can lose more than the tolerance" {
  timer = Timer.new(0.1, 0.0, :f32)
  expect timer.drift_crossing(1e-9) == :at(0)
  expect timer.drift_crossing(1e-8) == :stays_within
}

test "an infinite drift is beyond every tolerance" {
  tolerance = each(1e300, F64.max_value())
  expect Timer.new(60_000.0, 1024.0, :f16).drift_crossing(tolerance) == :at(6)
}

test "a drift that's too large for an F64 is beyond the largest tolerance" {
  timer = Timer.new(1e308, 1e291, :f64)
  :at(frame) = timer.drift_crossing(F64.max_value()) else panic("it should cross")
  expect timer.drift_after(frame) == -infinity and timer.value_after(frame) == 1e308
  expect timer.drift_after(frame - 1) == -F64.max_value()
}

test "a drift is followed up to the largest frame" {
  timer = Timer.new(1.0, 1e-30, :f64)
  expect timer.drift_crossing(1e-12) == :at(999_999_999_999_999_998)
  expect timer.drift_crossing(1.0) == :stays_within
  expect timer.drift_crossing(-timer.drift_after(Int.max_value())) == :stays_within
}

test "a tolerance may be either zero, but not negative, infinite or a NaN" {
  timer = Timer.new(0.0, 1.0, :f16)
  expect timer.drift_crossing(each(0.0, -0.0)) == :at(2049)
  expect timer.drift_crossing(each(-1.0, -smallest)) fails :tolerance_is_negative
  expect timer.drift_crossing(each(infinity, -infinity, F64.nan())) fails :tolerance_not_finite
}

test "a tolerance isn't rounded to the timer's width" {
  expect Timer.new(0.0, 1.0, :f16).drift_crossing(9.9999) == :at(2058)
}

// A loop in Python gave these frames. The clock gets a second ahead, comes back, and is a
// second behind before the hour is up.
test "a drift that comes back within the tolerance crosses it the first time" {
  timer = Timer.new(0.0, sixtieth, :f32)
  expect timer.drift_crossing(1.0) == :at(82_623)
  expect timer.drift_after(157_737).abs() < 1.0 and timer.drift_after(188_457) < -1.0
  expect timer.drift_crossing(3.0) == :at(117_731)
}

// Returns the tolerances that are allowed among a drift's size and the F64s on each side of it.
fn tolerances_near(drift: F64) -> List<F64> {
  size = drift.abs()
  [size.nextafter(-infinity), size, size.nextafter(infinity)].filter(near => 0.0 <= near < infinity)
}

// Moves a game's numbers a little, so that storing them at the width may lose something.
fn unstored(game: Loop, edit rng: random.Rng) -> Loop {
  scales = [1.0, 1.0 - rng.float() / 4096.0, 1.0 - rng.float() / 1e8]
  start = game.start * scales[rng.below(3)]
  Loop { start, increment: game.increment * scales[rng.below(3)], width: game.width }
}

test "a drift's crossing is where a frame-by-frame search finds it" (seed: u64, sampled: u8) {
  var rng = random.new(seed)
  for game in awkward_loops(seed) {
    timer = timer_for(unstored(game, edit rng))
    drifts = List.filled_by(300, frame => timer.drift_after(frame))
    for tolerance in tolerances_near(drifts[sampled]) + [0.0] {
      crossing = timer.drift_crossing(tolerance)
      if drifts.find_where(drift => drift > tolerance or drift < -tolerance) is some(frame) {
        expect crossing == :at(frame)
      } else if crossing is :at(frame) {
        expect frame >= drifts.size
      }
    }
  }
}

test "each of a 16-bit timer's worst drifts so far is a crossing, for its whole life" {
  sign = each(1.0, -1.0)
  start = each(0.0, -2047.0, -30.3, 1025.0)
  increment = each(sixtieth, 0.1, 0.7, 1.5, 2.5, 100.1)
  timer = Timer.new(sign * start, sign * increment, :f16)
  var worst = 0.0
  for frame in 0..timer.freeze.frame + 100 {
    size = timer.drift_after(frame).abs()
    if size <= worst { continue }

    expect timer.drift_crossing(worst) == :at(frame)
    expect timer.drift_crossing(size.nextafter(0.0)) == :at(frame)
    if size == infinity { break }
    worst = size
  }
}

// A drift turns back at the end of a stretch, so a tolerance near that drift is the easiest to
// miss.
fn expect_reference_drift_crossings(game: Loop, edit rng: random.Rng) {
  timer = timer_for(game)
  reference = ReferenceTimer.new(game.start, game.increment, game.width)
  var frames: List<Frames> = [reference.freeze.frame, Int(rng.next() >> 1), Int.max_value()]
  for _ in 0..4 {
    (began, stretch) = rng.choice(reference.stretches) else break
    steps = stretch.steps
    frames.extend([0, rng.below(steps + 1), steps].map(offset => began + offset))
  }

  for frame in frames {
    for tolerance in tolerances_near(reference.drift_after(frame)) {
      expect timer.drift_crossing(tolerance) == reference.drift_crossing(tolerance)
    }
  }
}

test "an awkward timer's drift crosses where the reference timer's does" (seed: u64, chosen: u8) {
  var rng = random.new(seed)
  game = unstored(pick_awkward_loop(seed, chosen), edit rng)
  expect_reference_drift_crossings(game, edit rng)
}

test "a game clock's drift crosses where the reference timer's does" (seed: u64, width: Width) {
  var rng = random.new(seed)
  game = game_clock(edit rng, width)
  expect_reference_drift_crossings(game, edit rng)
}

test "a refusal's message names the tolerance" {
  expect "{each(ToleranceError.all)}".starts_with("the tolerance ")
}
