import random
import ./tests/helpers { restart_of }
import ./tests/loops { awkward_repeating_loop }

test "a lap matches the loop until it fires or freezes" (seed: u64, width: Width, carries: Bool) {
  var rng = random.new(seed)
  for _ in 0..8 {
    game = awkward_repeating_loop(edit rng, width, carries)
    rule = Rule {
      increment: game.increment,
      period: game.period,
      width,
      restart: restart_of(game),
      is_strict: game.is_strict,
    }

    states = game.states(300)
    firing = states.find_where(state => state.firings == 1)
    for frame in 0..(firing else states.size) {
      expect rule.value_in_lap(game.start, frame).bits() == states[frame].value.bits()
    }

    match rule.lap(game.start) {
      :fires(frames, value) => if firing is some(frame) {
        expect frames == frame and value.bits() == states[frame].value.bits()
      } else {
        expect frames >= states.size
      }
      :freezes(freeze) => {
        expect firing is none
        for frame, state in states {
          expect (state.value.bits() == freeze.value.bits()) == (frame >= freeze.frame)
        }
      }
    }
  }
}

test "a lap from an infinity fires at once, and a carry leaves it infinite" {
  rule = Rule { increment: 1.0, period: 8.0, width: :f16, restart: :carry, is_strict: true }
  expect rule.lap(F64.infinity()) == :fires(1, F64.infinity())
  expect rule.value_in_lap(F64.infinity(), 0) == F64.infinity()
}
