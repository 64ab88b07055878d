import ./tests/loops { Loop, awkward_loops }
import ./tests/reference { ReferenceTimer }

// Only frames near zero, or at the edge of a level, are left to real additions. That's far fewer in
// a row than the `most_additions` that a question is proved to keep within.
const most_frames_off_line = 16

fn course_of(game: Loop) -> Course {
  Loop { start, increment, width } = game
  chart(game.next(start), increment, width, proof_only(Game { start, increment, width })).course
}

test "a timer's whole life takes no more lines than it's allowed leaps" (seed: u64) {
  for game in awkward_loops(seed) { expect course_of(game).intercepts.size <= most_leaps }
}

test "every frame is soon after the start, or after a frame that's on a line" (seed: u64) {
  halves = each(0, 1, 2)
  for game in awkward_loops(seed) {
    charted = course_of(game)
    for (began, stretch) in ReferenceTimer.new(game.start, game.increment, game.width).stretches {
      frame = began + stretch.steps * halves / 2
      expect frame <= most_frames_off_line
        or most_frames_off_line.any_below(
          back => charted.value_on_any_line(frame - back) is not none
        )
    }
  }
}

test "a passing that's left to real additions takes few of them" (seed: u64, is_inclusive: Bool) {
  for game in awkward_loops(seed) {
    charted = course_of(game)
    reference = ReferenceTimer.new(game.start, game.increment, game.width)
    for (began, stretch) in reference.stretches {
      passed_on = began + Int(not is_inclusive)
      if passed_on > 0 and charted.passing(stretch.first, is_inclusive) is :soon_after(frame) {
        expect frame < passed_on <= frame + most_frames_off_line
      }
    }
  }
}

// The proofs would hold if every question went the slow way. A miss is a frame that drift has put
// on the next level up or down.
test "nine in ten of a game's frames are on the likeliest line" {
  width = each(Width.f32, Width.f64)
  increment = width.round(each(1.0, -1.0) / 60.0)
  charted = course_of(Loop { start: each(0.0, 60.0, 7200.0), increment, width })
  frames = List.filled_by(1000, sample => (sample + 1) * 4999)
  expect frames.all(frame => charted.value_on_any_line(frame) is not none)
  expect frames.count(frame => charted.value_on_likely_line(frame) is not none) >= 900
}

test "a line's steps are equal, and few frames are left between lines" (seed: u64) {
  for game in awkward_loops(seed) {
    charted = course_of(game)
    reference = ReferenceTimer.new(game.start, game.increment, game.width)
    var frame = 1, stretch_count = 0
    while frame < reference.freeze.frame {
      steps = charted.steps_along_line(frame)
      if steps > 0 {
        first = reference.value_after(frame)
        expect reference.value_after(frame + steps)
          == first + F64(steps) * (game.next(first) - first)
      }

      frame += steps + 1
      stretch_count += 1
      expect stretch_count <= 3 * charted.intercepts.size + most_frames_off_line
    }
  }
}
