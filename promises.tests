// Checks what the package tells its users, where a wrong or missing word would mislead them.

import ./floattimer { RepeatingTimer, Timer }
import ./plain { Loop, RepeatingLoop }

const readme: Str = embed "README.md"

const sixtieth = 1.0 / 60.0
const hour = 216_000

// Whether one paragraph or list item of the README has all of these.
fn says(phrases: [Text]) -> Bool {
  readme.lines().any(line => phrases.all(phrase => line.contains(phrase)))
}

// F64s hold these sums exactly, as the x87's registers do.
test "the README shows how far off a game that keeps extra bits is" {
  increment = F64(F32(sixtieth))
  answer = Timer.new(0.0, sixtieth, :f32).value_after(hour)
  held = Loop { start: 0.0, increment, width: :f64 }.values(hour)[hour]
  expect answer == 3597.206787109375 and held == 3600.000187754631
  expect says(["x87", "{answer}", "{held}"])

  counted = RepeatingTimer.new(0.0, sixtieth, 1.0, :f32, :reset).firings_after(hour)
  spawner = RepeatingLoop {
    start: 0.0,
    increment,
    period: 1.0,
    width: :f64,
    carries: false,
    is_strict: false,
  }

  fired = spawner.states(hour)[hour].firings
  expect counted == 3540 and fired == 3600
  expect says(["x87", counted.with_commas(), fired.with_commas()])
}

test "the README shows how far off a game that flushes subnormals is" {
  expect Timer.new(0.0, 1e-40, :f32).crossing(:at_least(1e-38)) == :at(101)
  expect says(["flushes subnormals", "1e-40", "1e-38", "frame 101", "stays at 0"])
}
