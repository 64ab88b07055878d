// The owner's own cases, asked by the names that users import.

import ./tests/numbers { month, sixtieth }

test "a 32-bit countdown passes zero, drifts and freezes" {
  timer = Timer.new(90.0, -1.0 / 144.0, :f32)
  expect timer.crossing(:at_most(0.0)) == :at(12_962)
  expect timer.value_after(12_962) == -0.0005664760246872902
  expect timer.drift_crossing(0.01) == :at(5899)
  expect timer.freeze == Freeze { frame: 17_084_595, value: -131_072.0 }
}

test "a 64-bit clock takes days to be a thousandth off, and over a year to be a second off" {
  timer = Timer.new(0.0, sixtieth, :f64)
  expect timer.drift_crossing(0.001) == :at(51_714_711)
  expect timer.drift_crossing(1.0) == :at(2_427_761_799)
}

test "a 16-bit timer counts through zero in subnormals" {
  timer = Timer.new(-1e-5, 1e-7, :f16)
  expect timer.value_after(84).bits() == 0
  expect timer.crossing(:at_least(0.0)) == :at(84)
  expect timer.crossing(:above(0.0)) == :at(85)
  expect timer.freeze == Freeze { frame: 2132, value: 0.000244140625 }
}

test "a strict countdown doesn't fire on zero itself" {
  resetting = RepeatingTimer.new(1.0, -0.25, 1.0, :f32, :reset, is_strict: true)
  expect resetting.value_after(4) == 0.0 and resetting.firings_after(4) == 0
  expect resetting.firing(1) == :at(5) and resetting.firing(2) == :at(10)
  expect resetting.value_after(10) == 1.0 and resetting.drift_after(10) == 0.5

  carrying = RepeatingTimer.new(1.0, -0.25, 1.0, :f32, :carry, is_strict: true)
  expect carrying.value_after(4) == 0.0 and carrying.firings_after(4) == 0
  expect carrying.firing(1) == :at(5) and carrying.firing(2) == :at(9)
  expect carrying.value_after(10) == 0.5 and carrying.drift_after(10) == 0.0
}

test "a 32-bit carry that starts below zero has a longer first lap" {
  timer = RepeatingTimer.new(-2.5, sixtieth, 1.0, :f32, :carry)
  expect timer.firing(1) == :at(211) and timer.firing(2) == :at(271)
  expect timer.value_after(month) == 0.8820175528526306
  expect timer.firings_after(month) == 2_591_996
  expect timer.drift_after(month) == -0.6179824471113982
}

test "a 16-bit carry is followed to the largest frame" {
  timer = RepeatingTimer.new(0.0, sixtieth, 1.0, :f16, :carry)
  expect timer.firing(1_000_000) == :at(60_176_471)
  expect timer.value_after(month) == 0.82666015625
  expect timer.firings_after(month) == 2_584_398
  expect timer.value_after(Int.max_value()) == 0.1165771484375
  expect timer.firings_after(Int.max_value()) == 153_272_067_083_608_200
}

test "a weekly 32-bit timer freezes before it ever fires" {
  timer = RepeatingTimer.new(0.0, sixtieth, 604_800.0, :f32, each(Restart.all))
  expect timer.freeze == Freeze { frame: 24_986_955, value: 524_288.0 }
  expect timer.firing(1) == :freezes_first
  expect timer.firings_after(month) == 0
  expect timer.drift_after(month) == -2_067_712.0
}

test "a 64-bit countdown of six sixtieths takes seven frames a lap" {
  timer = RepeatingTimer.new(0.1, -sixtieth, 0.1, :f64, :reset)
  expect timer.firings_after(6) == 0
  expect timer.firing(1) == :at(7) and timer.firing(2) == :at(14)
  expect timer.value_after(month) == 2.0816681711721685e-17
  expect timer.firings_after(month) == 22_217_142
  expect timer.drift_after(month) == 370285.69999999984
}
