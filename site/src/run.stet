// One journey of the wheel, from the moment that the pen goes down until it's home.
import ./gearing { Gearing, home }

// No run goes past its last lap, whoever turns the wheel and however fast.
pub type Run { pub readonly gearing: Gearing, pub readonly steps: Size }
  claim @steps <= @gearing.steps()

pub fn Run.new(gearing: Gearing) -> Run {
  claim result.gearing == gearing and result.steps == 0

  Run { gearing, steps: 0 }
}

pub fn Run.steps_left(self) -> Size { @gearing.steps() - @steps }

pub fn Run.roll(edit self, steps: Size) {
  claim @gearing == old @gearing
  claim @steps == min(old @steps + steps, @gearing.laps() * @gearing.steps_per_lap())

  @steps += min(steps, @steps_left())
}

pub fn Run.is_over(self) -> Bool {
  claim result == (@steps == @gearing.laps() * @gearing.steps_per_lap())

  // The pen never stops with its line left open, and never goes on to draw over it again.
  claim result == (@steps > 0 and @gearing.contact_after(@steps) == home)

  proof gearing.is_away_until_the_end(@gearing, @steps)
  @steps_left() == 0
}

pub fn Run.whole_laps(self) -> Int {
  claim 0 <= result <= @gearing.laps()
  claim result * 2 * @gearing.ring <= @steps < (result + 1) * 2 * @gearing.ring
  claim (result == @gearing.laps()) == @is_over()

  @steps / @gearing.steps_per_lap()
}

pub table Speed | label: Str | steps_per_second: F64 {
  slow          | "Slow"     | 90.0
  brisk         | "Brisk"    | 520.0
  fast          | "Fast"     | 2600.0
}

// In steps a second. The wheel sets off gently, so that it can be seen to mesh, and slows for home.
pub fn Run.pace(self, speed: Speed) -> F64 {
  effort = min(F64(@steps) / 600.0, F64(@steps_left()) / 200.0)
  min(speed.steps_per_second, 60.0 + speed.steps_per_second * effort)
}
