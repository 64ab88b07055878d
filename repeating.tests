import random { Rng }
import ./tests/helpers { repeating_timer_for }
import ./tests/loops { RepeatingLoop, State, awkward_repeating_loop }
import ./tests/numbers { infinity, month, sixtieth }

const largest = Int.max_value()

// A 32-bit carry can have millions of laps, which is too many for code that isn't optimized. So its
// numbers keep only 12 bits here, and test/carries.stet tries full ones.
fn quick_loop(edit rng: Rng, width: Width) -> RepeatingLoop {
  carries = width is not :f64 and rng.chance(0.7)
  loop {
    game = awkward_repeating_loop(edit rng, width, carries)
    if not (carries and width is :f32) { return game }

    (increment, period) = (coarse(game.increment), coarse(game.period))
    if increment.abs() < period {
      return RepeatingLoop { ..game, start: coarse(game.start), increment, period }
    }
  }
}

fn coarse(number: F64) -> F64 { F64.from_bits((number.bits() >> 41) << 41) }

fn RepeatingTimer.state_on(self, frame: Frames) -> State {
  State { value: @value_after(frame), firings: @firings_after(frame) }
}

fn is_same(a: State, b: State) -> Bool {
  a.value.bits() == b.value.bits() and a.firings == b.firings
}

// Compares the answers about one frame with the loop's state on it.
fn expect_state(timer: RepeatingTimer, game: RepeatingLoop, frame: Frames, state: State) {
  expect is_same(timer.state_on(frame), state)

  is_frozen = is_same(game.next(state), state)
  expect is_frozen == (timer.freeze is some(freeze) and frame >= freeze.frame)
  if is_frozen and timer.freeze is some(freeze) { expect freeze.value.bits() == state.value.bits() }
}

test "the values, the firings and the freeze match the loop" (seed: u64, width: Width) {
  var rng = random.new(seed)
  game = quick_loop(edit rng, width)
  timer = repeating_timer_for(game)
  states = game.states(10_000)
  for frame in 0..100 { expect_state(timer, game, frame, states[frame]) }
  for _ in 0..40 {
    frame = rng.below(states.size)
    expect_state(timer, game, frame, states[frame])
  }
}

// The frames that end a cycle, a mark's laps or a timer's life, and some others of every size.
fn awkward_frames(timer: RepeatingTimer, edit rng: Rng) -> List<Frames> {
  var frames: List<Frames> = [largest, timer.marks[rng.below(timer.marks.size)].frame]
  for _ in 0..4 { frames.push(Int(rng.next() >> (1 + rng.below(63)))) }
  if timer.freeze is some(freeze) { frames.extend([freeze.frame, freeze.frame + 1]) }
  if timer.cycle is some(cycle) {
    most = (largest - cycle.from.frame) / cycle.frames
    for rounds in [0, 1, 2, most] { frames.push(cycle.from.frame + rounds * cycle.frames) }
  }

  frames.filter(frame => frame > 0)
}

// No loop could get this far, so this tries the step of an induction instead.
test "a frame in the far future is one step of the loop after the frame before it" (
  seed: u64,
  width: Width,
) {
  var rng = random.new(seed)
  game = quick_loop(edit rng, width)
  timer = repeating_timer_for(game)
  for frame in awkward_frames(timer, edit rng) {
    before = timer.state_on(frame - 1)
    expect_state(timer, game, frame - 1, before)
    expect is_same(timer.state_on(frame), game.next(before))
  }
}

test "the kth firing is on the first frame by which k are counted" (seed: u64, width: Width) {
  var rng = random.new(seed)
  timer = repeating_timer_for(quick_loop(edit rng, width))
  total = timer.firings_after(largest)
  var ordinals: List<Int> = [1, 2, 3, laps_per_mark, timer.followed + 1, largest]
  for frame in awkward_frames(timer, edit rng) { ordinals.push(timer.firings_after(frame)) }
  if total < largest { ordinals.push(total + 1) }

  for k in ordinals.filter(k => k >= 1) {
    match timer.firing(k) {
      :at(frame) => expect timer.firings_after(frame) == k == timer.firings_after(frame - 1) + 1
      :freezes_first => expect k > total and timer.freeze is not none
      :after_largest_frame => expect k > total and timer.freeze is none
    }
  }
}

test "a 32-bit spawner that resets takes 61 frames a lap" {
  timer = RepeatingTimer.new(0.0, sixtieth, 1.0, :f32, :reset)
  expect timer.state_on(60) == State { value: 0.9999997019767761, firings: 0 }
  expect timer.state_on(month) == State { value: 0.20000000298023224, firings: 2_549_508 }
  expect timer.drift_after(month) == -42491.79999999698
  expect [1, 2, 1_000_000].map(k => timer.firing(k)) == [:at(61), :at(122), :at(61_000_000)]
  expect timer.freeze is none
}

test "a 32-bit spawner that carries nearly keeps time" {
  timer = RepeatingTimer.new(0.0, sixtieth, 1.0, :f32, :carry)
  expect timer.state_on(61) == State { value: 0.016666412353515625, firings: 1 }
  expect timer.state_on(month) == State { value: 0.3820187747478485, firings: 2_591_999 }
  expect timer.drift_after(month) == -0.6179812252161803
  expect [1, 2, 1_000_000].map(k => timer.firing(k)) == [:at(61), :at(121), :at(60_000_015)]
  expect timer.state_on(largest)
    == State { value: 0.16458334028720856, firings: 153_722_830_630_499_123 }
}

test "a countdown carries after a long first lap" {
  timer = RepeatingTimer.new(5.0, -sixtieth, 0.7, :f32, :carry)
  expect timer.state_on(300) == State { value: 0.6999899744987488, firings: 1 }
  expect timer.state_on(month) == State { value: 0.6833333373069763, firings: 3_702_851 }
  expect timer.drift_after(month) == -0.01666666256455529
  expect [1, 2, 1_000_000].map(k => timer.firing(k)) == [:at(300), :at(342), :at(42_000_257)]
}

test "a strict test doesn't fire on the period itself" {
  inclusive = RepeatingTimer.new(0.0, 0.25, 1.0, :f32, each(Restart.all))
  expect inclusive.firing(1) == :at(4) and inclusive.firing(2) == :at(8)

  resetting = RepeatingTimer.new(0.0, 0.25, 1.0, :f32, :reset, is_strict: true)
  expect resetting.state_on(10) == State { value: 0.0, firings: 2 }
  expect resetting.drift_after(10) == -0.5
  expect resetting.firing(1) == :at(5) and resetting.firing(2) == :at(10)

  carrying = RepeatingTimer.new(0.0, 0.25, 1.0, :f32, :carry, is_strict: true)
  expect carrying.state_on(10) == State { value: 0.5, firings: 2 }
  expect carrying.drift_after(10).bits() == 0
  expect carrying.firing(1) == :at(5) and carrying.firing(2) == :at(9)
}

test "a timer can fire once and then freeze" {
  timer = RepeatingTimer.new(2050.0, 1.0, 2052.0, :f16, each(Restart.all))
  expect timer.freeze == Freeze { frame: 2049, value: 2048.0 }
  expect timer.state_on(each(5000, largest)) == State { value: 2048.0, firings: 1 }
  expect timer.drift_after(5000) == -2950.0
  expect timer.firing(1) == :at(1) and timer.firing(each(2, largest)) == :freezes_first
}

test "a 64-bit day that resets is followed to the largest frame" {
  timer = RepeatingTimer.new(0.0, sixtieth, 86_400.0, :f64, :reset)
  expect timer.state_on(largest) == State { value: 29730.116666318187, firings: 1_779_199_852_788 }
  expect timer.drift_after(largest) == 2.1333329848532836
  expect timer.firing(1) == :at(5_184_000)
  expect timer.firing(1_000_000_000_000) == :at(5_184_000_000_000_000_000)
  expect timer.firing(each(2_000_000_000_000, largest)) == :after_largest_frame
}

test "an overflow fires, and a carry leaves it infinite" {
  resetting = RepeatingTimer.new(0.0, 40_000.0, 60_000.0, :f16, :reset)
  expect resetting.state_on(10) == State { value: 0.0, firings: 5 }
  expect resetting.drift_after(10) == -100_000.0
  for k in 1..=5 { expect resetting.firing(k) == :at(2 * k) }

  carrying = RepeatingTimer.new(0.0, 40_000.0, 60_000.0, :f16, :carry)
  expect carrying.state_on(2) == State { value: infinity, firings: 1 }
  expect carrying.state_on(10) == State { value: infinity, firings: 9 }
  expect carrying.state_on(largest) == State { value: infinity, firings: largest - 1 }
  expect carrying.drift_after(1) == 0.0 and carrying.drift_after(each(2, 10)) == infinity
  expect carrying.firing(largest - 1) == :at(largest)
  expect carrying.firing(largest) == :after_largest_frame
  expect carrying.freeze is none
}

// 2046 + 2045 is a tie, which rounds up to twice the period.
test "a timer that fires on every frame doesn't freeze, though its value stays the same" {
  timer = RepeatingTimer.new(2046.0, 2045.0, 2046.0, :f16, :carry)
  expect timer.state_on(largest) == State { value: 2046.0, firings: largest }
  expect timer.firing(largest) == :at(largest)
  expect timer.freeze is none
}

test "a start on the edge doesn't fire on frame 0, and fires on frame 1 even if it can't move" {
  rising = RepeatingTimer.new(4096.0, 1.0, 4096.0, :f16, :reset)
  expect rising.state_on(0) == State { value: 4096.0, firings: 0 }
  expect rising.state_on(1) == State { value: 0.0, firings: 1 }

  stuck = RepeatingTimer.new(4096.0, 1.0, 4096.0, :f16, :reset, is_strict: true)
  expect stuck.freeze == Freeze { frame: 0, value: 4096.0 }

  falling = RepeatingTimer.new(each(0.0, -0.0), -1.0, 8192.0, :f16, each(Restart.all))
  expect falling.freeze == Freeze { frame: 1, value: 8192.0 }
}

test "a reset is followed for only two laps" (seed: u64, width: Width) {
  var rng = random.new(seed)
  expect repeating_timer_for(awkward_repeating_loop(edit rng, width, carries: false)).followed <= 2
}

// This is the bound that `most_laps` relies on, at the width where it's cheap to reach.
test "a carry comes round within three laps for each half place of its period" (seed: u64) {
  var rng = random.new(seed)
  expect repeating_timer_for(awkward_repeating_loop(edit rng, :f16, carries: true)).followed
    <= 3 << 12
}

test "the drift counts all three numbers as they were given" {
  timer = RepeatingTimer.new(1e-300, 0.25, 1.0001, :f16, :reset)
  expect timer.drift_after(3) == -1e-300
  expect timer.drift_after(4) == 1.0001 - 1.0
  expect RepeatingTimer.new(1.0, -0.25, 1.0001, :f16, :reset).drift_after(4) == 1.0 - 1.0001
  expect RepeatingTimer.new(0.0, 0.2501, 1.0, :f16, :reset).drift_after(4) == 1.0 - 4.0 * 0.2501
}

test "a drift that's too large for an F64 is infinite" {
  timer = RepeatingTimer.new(0.0, 1e308, 1.5e308, :f64, :reset)
  expect timer.drift_after(2) == 1.5e308 - 1e308 - 1e308
  expect timer.drift_after(largest) == -infinity
}

test "until it fires, a repeating timer drifts as a plain one does" (seed: u64, width: Width) {
  var rng = random.new(seed)
  game = quick_loop(edit rng, width)
  timer = repeating_timer_for(game)
  frame = rng.below(if timer.firing(1) is :at(first) { first } else { largest })
  expect timer.drift_after(frame).bits()
    == plain_timer.Timer.new(game.start, game.increment, width).drift_after(frame).bits()
}

test "the numbers are rounded before they're refused" {
  expect RepeatingTimer.new(0.0, 1.0, 70_000.0, :f16, :reset) fails :period_not_finite
  expect RepeatingTimer.new(0.0, 1.0, 1e-9, :f16, :reset) fails :period_not_above_zero
  expect RepeatingTimer.new(0.0, 1e-9, 1.0, :f16, :reset) fails :increment_is_zero
  expect RepeatingTimer.new(0.0, 0.9999, 1.0, :f16, :reset) fails :increment_too_large
  expect RepeatingTimer.new(1.5, sixtieth, 1.0, :f32, :reset) fails :start_past_firing
  expect RepeatingTimer.new(0.0, sixtieth, 1.0, :f64, :carry) fails :carry_at_64_bits
  expect RepeatingTimer.new(1.0001, 0.25, 1.0, :f16, :reset).value_after(0) == 1.0
  expect RepeatingTimer.new(-1e-9, -0.25, 1.0, :f16, :reset).value_after(0).bits() == 1 << 63
}

test "the first refusal that applies is the one that's given" {
  bad = each(F64.nan(), infinity, -infinity)
  expect RepeatingTimer.new(bad, bad, bad, :f64, :carry) fails :start_not_finite
  expect RepeatingTimer.new(9.0, bad, bad, :f64, :carry) fails :increment_not_finite
  expect RepeatingTimer.new(9.0, 0.0, bad, :f64, :carry) fails :period_not_finite
  expect RepeatingTimer.new(9.0, 0.0, each(0.0, -1.0), :f64, :carry) fails :period_not_above_zero
  expect RepeatingTimer.new(9.0, each(0.0, -0.0), 1.0, :f64, :carry) fails :increment_is_zero
  expect RepeatingTimer.new(9.0, 1.0, 1.0, :f64, :carry) fails :increment_too_large
  expect RepeatingTimer.new(-9.0, -1.0, 1.0, :f64, :carry) fails :increment_too_large
  expect RepeatingTimer.new(9.0, 0.5, 1.0, :f64, :carry) fails :start_past_firing
  expect RepeatingTimer.new(-9.0, -0.5, 1.0, :f64, :carry) fails :start_past_firing
}

test "each refusal has its own message, which names the input" {
  for reason in RepeatingError.all { expect "{reason}".contains(reason.name.cut('_').0) }
  expect Set.of(RepeatingError.all.map(reason => "{reason}")).size == RepeatingError.all.size
}
