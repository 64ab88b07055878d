// Shows what becomes of a clock that adds a sixtieth of a second on every frame, at each width.
import floattimer { Frames, Timer, Width }

const frames_per_second = 60

table Period | seconds: Int {
  minute     | 60
  hour       | 3600
  day        | 86_400
  month      | 2_592_000
}

fn main() {
  for width in Width.all {
    timer = Timer.new(0.0, 1.0 / F64(frames_per_second), width)
    Console.print(
      "{width.name} freezes at {timer.freeze.value} on frame {timer.freeze.frame.with_commas()}."
    )
    print_row("after one", "it reads", "drift", "an alarm for then is")
    for period in Period.all { print_period(timer, period) }
    Console.print("")
  }
}

fn print_period(timer: Timer, period: Period) {
  frames = period.seconds * frames_per_second
  alarm = match timer.crossing(:at_least(F64(period.seconds))) {
    :at(frame) => lateness(frame, frames)
    :freezes_short | :moves_away => "never reached"
  }

  print_row(
    period.name,
    timer.value_after(frames).to_fixed(6),
    timer.drift_after(frames).to_fixed(6),
    alarm,
  )
}

fn lateness(frame: Frames, due: Frames) -> Text {
  if frame == due { return "on time" }
  "{(frame - due).abs().with_noun("frame")} {if frame > due { "late" } else { "early" }}"
}

fn print_row(period: Str, value: Str, drift: Str, alarm: Str) {
  Console.print("  {period.pad_end(9)} {value.pad_start(14)} {drift.pad_start(16)}  {alarm}")
}
