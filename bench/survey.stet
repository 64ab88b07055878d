// A modder's survey: makes four million timers and asks each a few questions, and then keeps
// 10,000 of them and asks those 30 million more. The checksums cover every bit of every answer.
import floattimer { Crossing, Timer, Width }
import random

const lowest_rate = 24
const highest_rate = 360
const start_count = 2000
const latest_start = 7200.0
const seconds_in_month = 30 * 24 * 60 * 60
const periods = [60, 60 * 60, 24 * 60 * 60, seconds_in_month]

const kept_count = 10_000
const question_count = 30_000_000

// A game's clock, which counts up if `direction` is 1 and down if it's -1.
data GameClock { start: F64, rate: Int, direction: F64 }

fn GameClock.new(start_index: Int, rate: Int, direction: F64) -> GameClock {
  GameClock { start: latest_start * F64(start_index) / F64(start_count - 1), rate, direction }
}

fn GameClock.timer(self, width: Width) -> Timer {
  Timer.new(@start, @direction / F64(@rate), width)
}

// Finds when a timer reaches the time that's due after this many seconds.
fn GameClock.alarm(self, timer: Timer, seconds: F64) -> Crossing {
  due = @start + @direction * seconds
  timer.crossing(if @direction > 0.0 { :at_least(due) } else { :at_most(due) })
}

type Checksum { total: u64 = 0 }

fn Checksum.add(edit self, bits: u64) { @total = @total.rotate_left(1) +% bits }

fn Checksum.add_crossing(edit self, crossing: Crossing) {
  @add(match crossing {
    :at(frame) => u64(frame) + 2
    :freezes_short => 0
    :moves_away => 1
  })
}

fn survey_every_timer() -> u64 {
  var checksum = Checksum {}
  for width in Width.all {
    for rate in lowest_rate..=highest_rate {
      for start_index in 0..start_count {
        for direction in [1.0, -1.0] {
          survey(GameClock.new(start_index, rate, direction), width, edit checksum)
        }
      }
    }
  }

  checksum.total
}

fn survey(clock: GameClock, width: Width, edit checksum: Checksum) {
  timer = clock.timer(width)
  checksum.add(u64(timer.freeze.frame))
  checksum.add(timer.freeze.value.bits())
  for seconds in periods {
    checksum.add(timer.value_after(seconds * clock.rate).bits())
    checksum.add(timer.drift_after(seconds * clock.rate).bits())
    checksum.add_crossing(clock.alarm(timer, F64(seconds)))
  }
}

data Kept { clock: GameClock, timer: Timer }

fn any_timer(edit rng: random.Rng) -> Kept {
  rate = lowest_rate + rng.below(highest_rate - lowest_rate + 1)
  clock = GameClock.new(rng.below(start_count), rate, if rng.chance(0.5) { 1.0 } else { -1.0 })
  Kept { clock, timer: clock.timer(Width.all[rng.below(Width.all.size)]) }
}

fn question_kept_timers() -> u64 {
  var rng = random.new(1), checksum = Checksum {}
  kept = List.filled_by(kept_count, _ => any_timer(edit rng))
  for _ in 0..question_count / 3 {
    first = kept[rng.below(kept_count)]
    checksum.add(first.timer.value_after(rng.below(seconds_in_month * first.clock.rate)).bits())
    second = kept[rng.below(kept_count)]
    checksum.add(second.timer.drift_after(rng.below(seconds_in_month * second.clock.rate)).bits())
    third = kept[rng.below(kept_count)]
    checksum.add_crossing(third.clock.alarm(third.timer, rng.float() * F64(seconds_in_month)))
  }

  checksum.total
}

fn main() {
  began = Clock.monotonic()
  Console.print("every timer: {survey_every_timer().hex(16)}")
  surveyed = Clock.monotonic()
  Console.print("kept timers: {question_kept_timers().hex(16)}")
  Log.line("{(surveyed - began).ms()} ms and {(Clock.monotonic() - surveyed).ms()} ms")
}
