// Checks some known answers, and prints a checksum of many more, for test/builds.sh to compare
// between builds.
import floattimer { RepeatingTimer, Restart, Timer, Width }
import random { Rng }
import ../tests/numbers { month, sixtieth }

fn check_carry(increment: F64, period: F64, value: F64, firings: Int, drift: F64) {
  timer = RepeatingTimer.new(0.0, increment, period, :f32, :carry)
  answers = (timer.value_after(month), timer.firings_after(month), timer.drift_after(month))
  if answers != (value, firings, drift) { panic("a carry gave a wrong answer") }
}

fn check_known_answers() {
  if Timer.new(0.0, sixtieth, :f32).value_after(216_000) != 3597.206787109375 {
    panic("an hour of sixtieths should come to 3597.206787109375")
  }

  if Timer.new(0.0, 1e-40, :f32).crossing(:at_least(1e-38)) != :at(101) {
    panic("adding 1e-40 should reach 1e-38 on frame 101")
  }

  check_carry(-500_009.0, 16_777_213.0, value: 9_496_646.0, firings: 4_634_942, drift: 0.0)
  check_carry(
    sixtieth,
    1.0,
    value: 0.3820187747478485,
    firings: 2_591_999,
    drift: -0.6179812252161803,
  )
}

type Checksum { total: u64 = 0 }

fn Checksum.add(edit self, answer: Str) {
  for byte in answer.bytes { @total = @total *% 31 +% u64(byte) }
}

// Asks a plain timer and a repeating one each kind of question, with numbers of about 2^exponent.
fn ask_timers(edit rng: Rng, width: Width, exponent: Int, edit checksum: Checksum) {
  period = (1.0 + rng.float()).ldexp(exponent)
  start = period * rng.float() * 0.9
  increment = (period * (rng.float() - 0.5)).ldexp(-rng.below(12))
  frame = Int(rng.next() >> (1 + rng.below(63)))

  timer = Timer.new(start, increment, width)
  checksum.add("{timer.value_after(frame).bits()} {timer.drift_after(frame).bits()}")
  checksum.add("{timer.freeze} {timer.crossing(:above(period))} {timer.drift_crossing(period)}")
  if width.round(increment) == 0.0 { return }

  // Other 32-bit carries would be slow to make.
  restart: Restart = if width is :f16 and rng.chance(0.5) { :carry } else { :reset }
  repeating = RepeatingTimer.new(start, increment, period, width, restart, rng.chance(0.5))
  checksum.add("{repeating.value_after(frame).bits()} {repeating.drift_after(frame).bits()}")
  checksum.add("{repeating.firings_after(frame)} {repeating.firing(max(frame, 1))}")
}

// These lead to subnormals, to a game's numbers and to overflow.
table exponents(width: Width) -> [Int; 3] {
  :f16 => [-14, 0, 14]
  :f32 => [-126, 0, 126]
  :f64 => [-1022, 0, 1022]
}

fn main() {
  check_known_answers()

  var rng = random.new(1), checksum = Checksum {}
  for width in Width.all {
    for exponent in exponents(width) {
      for _ in 0..200 { ask_timers(edit rng, width, exponent, edit checksum) }
    }
  }

  Console.print(checksum.total.hex(16))
}
