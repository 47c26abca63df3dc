// The bar below the paper, which starts and stops the wheel and counts its laps.
import icons { Icon }
import ./bench
import ./rolling
import ./run { Run, Speed }
import ./sheet { most_passes }
import ./studio

live is_repeat = bench.pattern is some(pattern) and studio.sheet.ends_with(pattern, bench.pen)
live can_roll = bench.pattern is not none and (@is_repeat or not studio.sheet.is_full())

// Rolls, pauses or resumes, whichever comes next.
pub fn go() {
  if rolling.is_rolling and not rolling.is_paused { return rolling.set_paused(true) }
  bench.set_gears_lifted(false)
  if rolling.is_rolling { return rolling.set_paused(false) }
  studio.roll(bench.pattern else return, bench.pen)
}

fn status(run: Run) -> Text {
  laps = run.gearing.laps().with_noun("lap", "laps")
  if rolling.is_rolling { return "Lap {run.whole_laps() + 1} of {run.gearing.laps()}" }
  if not @can_roll { return "A sheet holds {most_passes} passes" }
  if run.is_over() { "Home after {laps}" } else { "{laps} to come home" }
}

// If there's a wheel and Roll is off, the page says why.
tested claim if bench.on_show is some(wheel) and not rolling.is_rolling and not @can_roll {
  status(wheel.run) == "A sheet holds 16 passes"
}

pub view Transport() {
  <div class="transport">
    <button
      class="primary go"
      disabled={not rolling.is_rolling and not @can_roll}
      data-tip="Roll or pause"
      data-tip-keys="R"
      on.click={go()}
    >
      if rolling.is_rolling and not rolling.is_paused {
        <Icon name={icons.pause}/>"Pause"
      } else {
        <Icon name={icons.play}/>
        if rolling.is_rolling { "Resume" } else if @is_repeat { "Replay" } else { "Roll" }
      }
    </button>
    <button
      class="icon"
      aria-label="Finish now"
      data-tip="Finish now"
      data-tip-keys="F"
      disabled={not rolling.is_rolling}
      on.click={rolling.finish()}
    >
      <Icon name={icons.skip_forward}/>
    </button>
    if bench.on_show is some(wheel) {
      <Progress run={wheel.run}/>
    } else {
      <p class="progress">"No wheel fits this loop."</p>
    }
    <div class="segmented" role="group" aria-label="Speed">
      for speed in Speed.all {
        <button aria-pressed={rolling.speed == speed} on.click={rolling.set_speed(speed)}>
          {speed.label}
        </button>
      }
    </div>
  </div>
}

view Progress(run: Run) {
  gearing = run.gearing

  <div class="progress">
    <strong id="laps" role="status" aria-busy={rolling.is_rolling}>{status(run)}</strong>
    <small id="gearing">
      "{gearing.wheel} teeth on {gearing.ring} make {gearing.petals().with_noun("petal", "petals")}"
    </small>
    <progress aria-label="Laps" max={gearing.steps()} value={run.steps}></progress>
  </div>
}
