test "a run ends on the last step of its last lap" {
  var run = Run(Gearing { ring: 96, wheel: 36 })
  expect not run.is_over() and run.whole_laps() == 0
  run.roll(575)
  expect not run.is_over() and run.whole_laps() == 2
  run.roll(1000)
  expect run.is_over() and run.whole_laps() == 3 and run.steps == 576
}

test "how a run is cut into frames makes no difference" (gearing: Gearing, frames: List<u16>) {
  var run = Run(gearing)
  for steps in frames { run.roll(steps) }
  laps = gearing.wheel / gearing.ring.gcd(gearing.wheel)
  expect run.steps == min(frames.sum(steps => Int(steps)), laps * gearing.ring * 2)
}
