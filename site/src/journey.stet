// A pass that's being drawn, and what the page shows of it.
import ./paths
import ./pattern { Pattern }
import ./run { Run }
import ./sheet { Pass }

// The run counts the laps of this pass's own two gears.
pub type Journey { pub readonly pass: Pass, pub readonly run: Run }
  claim @run.gearing == @pass.pattern.gearing()

pub fn Journey.new(pass: Pass) -> Journey {
  claim result.pass == pass and result.run.steps == 0

  Journey { pass, run: Run(pass.pattern.gearing()) }
}

pub fn Journey.roll(edit self, steps: Size) {
  claim @pass == old @pass
  claim @run.steps == min(old @run.steps + steps, @pass.pattern.gearing().steps())

  @run.roll(steps)
}

// How many of a pass's laps are on the paper in full.
pub fn dry_laps(pass: Pass, journey: Journey?) -> Size {
  spec gearing = pass.pattern.gearing()
  claim if journey is some(it) and it.pass == pass {
    result == it.run.steps / gearing.steps_per_lap()
      and (result == gearing.laps()) == it.run.is_over()
  } else {
    result == gearing.laps()
  }

  claim result <= gearing.laps()

  if journey is some(it) and it.pass == pass {
    it.run.whole_laps()
  } else {
    pass.pattern.gearing().laps()
  }
}

// The rest of the line, from the end of the dry laps to the pen.
pub fn Journey.wet_ink(self) -> Text {
  claim result == paths.ink(
    @pass.pattern,
    dry_laps(@pass, self) * @pass.pattern.gearing().steps_per_lap(),
    @run.steps,
  )

  paths.ink(@pass.pattern, @run.whole_laps() * @run.gearing.steps_per_lap(), @run.steps)
}

// The wheel that's on the paper, and the run that the counter reads.
pub type OnShow { pub readonly pattern: Pattern, pub readonly run: Run }
  claim @run.gearing == @pattern.gearing()

// While there's a journey it's that pass's wheel, whichever one is set out for the next.
pub fn OnShow.of(journey: Journey?, set_out: Pattern?) -> OnShow? {
  claim if journey is some(it) {
    result?.pattern == it.pass.pattern and result?.run == it.run
  } else {
    result?.pattern == set_out and (result?.run.steps else 0) == 0
  }

  if journey is some(it) { return OnShow { pattern: it.pass.pattern, run: it.run } }
  pattern = try set_out
  OnShow { pattern, run: Run(pattern.gearing()) }
}
