import system { FakeLog, FakeStdout }

test "the demo reports the 32-bit timer's freeze and its first hour" {
  var stdout = FakeStdout.new()
  code = with Console = edit stdout, Log = FakeLog.new() { main() }
  printed = stdout.out.utf8_lossy()
  expect code == 0
  expect printed.contains("f32 freezes at 524288 on frame 24,986,955.\n")
  expect printed.contains("  hour         3597.206787        -2.793213  169 frames late\n")
}
