// The pass that's being drawn. It's on the sheet in full from the moment that the pen goes down,
// and this only says how much of it shows. So no interruption can leave a line half drawn.
import ./journey { Journey }
import ./run { Speed }
import ./sheet { Pass }

pub var journey: Journey? = none
pub var is_paused = false
pub var speed = Speed.brisk

pub live is_rolling = @journey is some(it) and not it.run.is_over()

pub fn start(pass: Pass) {
  @journey = Journey(pass)
  @is_paused = false
}

pub fn roll(steps: Size) {
  if edit @journey is some(it) { it.roll(steps) }
}

pub fn finish() { roll(@journey?.run.steps_left() else 0) }

// Shows the whole pass, and forgets it.
pub fn put_away() { @journey = none }

pub fn set_paused(is_paused: Bool) { @is_paused = is_paused }
pub fn set_speed(speed: Speed) { @speed = speed }

task turn_the_wheel {
  run while @is_rolling and not @is_paused

  var last_frame = await Window.next_frame(), steps_due = 0.0
  loop {
    now = await Window.next_frame()

    // A hidden tab gets no frames, so a long gap counts as a short one.
    seconds = min(now - last_frame, 250.0) / 1000.0
    last_frame = now
    steps_due += seconds * (@journey?.run.pace(@speed) else return)
    roll(steps_due.floor().to_int_clamped(0, 10_000))
    steps_due -= steps_due.floor()
  }
}
