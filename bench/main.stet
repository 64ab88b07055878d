// Times each call, on clocks of 30 to 285 frames a second and up to a month of frames.
import floattimer { Timer, Width }
import random
import extra/timing

const seconds_in_month = 30 * 24 * 60 * 60

data Question { timer: Timer, increment: F64, frames: Int }

fn question(edit rng: random.Rng, rate: Int, width: Width) -> Question {
  increment = 1.0 / F64(rate)
  timer = Timer.new(0.0, increment, width)

  // A frame after the freeze would need no search.
  Question { timer, increment, frames: rng.below(min(seconds_in_month * rate, timer.freeze.frame)) }
}

fn main() {
  var rng = random.new(1)
  for width in Width.all {
    questions = timing.inputs(List.filled_by(256, index => question(edit rng, 30 + index, width)))
    report = timing.run((edit bench) => {
      bench.time("new", questions, asked => Timer.new(0.0, asked.increment, width).freeze)
      bench.time("value_after", questions, asked => asked.timer.value_after(asked.frames))
      bench.time("drift_after", questions, asked => asked.timer.drift_after(asked.frames))
      bench.time("crossing", questions, asked => {
        asked.timer.crossing(:at_least(F64(asked.frames) * asked.increment))
      })

      bench.time("drift_crossing", questions, asked => asked.timer.drift_crossing(1.0))
    })

    Console.print("{width.name}\n{report.text()}")
  }
}
