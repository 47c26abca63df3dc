// The controls for the wheel. They only ever offer one that fits.
import ./bench
import ./choice { Density }
import ./fit { Side }
import ./gearing { largest_wheel, smallest_wheel }
import ./lace { Inked, Laps }
import ./pattern { Pattern }
import ./pens { Pen }
import ./studio

table label(side: Side) -> Str {
  :inside  => "Inside"
  :outside => "Outside"
}

// Why the wheels on one side stop where they do.
fn limit(side: Side) -> Text {
  largest = studio.ring.wheels(side).last()
    else return "No wheel fits {side.name}, since the loop is too pinched. Try more smoothing."
  if largest == largest_wheel { return "Every wheel fits {side.name}." }
  "Up to {largest} teeth fit {side.name}. The dashed circle marks the tightest spot."
}

pub view WheelPanel() {
  <section class="panel" aria-labelledby="wheel-title">
    <header>
      <h2 id="wheel-title">"Wheel"</h2>
      <div class="segmented" role="group" aria-label="Side of the loop">
        for side in Side.all {
          <button
            aria-pressed={bench.pattern?.setup.side == side}
            disabled={studio.ring.wheels(side).is_empty()}
            on.click={bench.set_side(side)}
          >
            {label(side)}
          </button>
        }
      </div>
    </header>
    if bench.pattern is some(pattern) {
      <div class="suggestions" role="group" aria-label="Suggested wheels">
        for density in Density.all { <Suggestion density={density}/> }
      </div>
      <Sliders pattern={pattern}/>
    }
    for side in Side.all {
      if side == bench.side or studio.ring.wheels(side).is_empty() {
        <p class="hint limit">{limit(side)}</p>
      }
    }
  </section>
}

view Suggestion(density: Density) {
  live pattern = bench.suggested(density)

  <button
    class="plain suggestion"
    aria-label="{density.label} lace"
    aria-describedby="wheel-{density.name}"
    aria-pressed={@pattern is not none and @pattern?.setup.wheel == bench.pattern?.setup.wheel}
    disabled={@pattern is none}
    on.click={bench.set_wheel(:suggested(density))}
  >
    <span class="swatch" style.background-color={studio.sheet.paper.color}>
      if @pattern is some(pattern) { <Swatch pattern={pattern}/> }
    </span>
    <strong>{density.label}</strong>
    <small id="wheel-{density.name}">
      if @pattern is some(pattern) {
        "{pattern.setup.wheel} teeth"
        <br/>
        {pattern.gearing().laps().with_noun("lap", "laps")}
      } else {
        "None fits"
      }
    </small>
  </button>
}

// A close look at the lace where the wheel starts.
view Swatch(pattern: Pattern) {
  live half = max(55.0, 1.15 * max(pattern.wheel_radius(), pattern.hole_radius()))
  live hub = pattern.pose(0).hub

  <svg
    viewBox="{@hub.x - @half} {@hub.y - @half} {2.0 * @half} {2.0 * @half}"
    preserveAspectRatio="xMidYMid slice"
    aria-hidden="true"
  >
    <Inked pen={Pen { ink: bench.pen.ink }} paper={studio.sheet.paper}>
      <Laps pattern={pattern}/>
    </Inked>
  </svg>
}

view Sliders(pattern: Pattern) {
  live setup = pattern.setup
  live spacing = pattern.gearing().petal_spacing()

  <label class="slider">
    <span>"Teeth"</span>
    <input
      type="range"
      aria-label="Teeth"
      min={smallest_wheel}
      max={pattern.ring.wheels(@setup.side).last()}
      value={@setup.wheel}
      on.input={bench.set_wheel(:exactly(value))}
    />
    <span class="reading">{@setup.wheel}</span>
  </label>
  <label class="slider">
    <span>"Pen hole"</span>
    <input
      type="range"
      aria-label="Pen hole"
      data-tip="Past 100%, the pen reaches over the rim and draws loops"
      min="20"
      max="150"
      value={@setup.hole}
      on.input={bench.set_hole(value)}
    />
    <span class="reading">"{@setup.hole}%"</span>
  </label>
  <label class="slider">
    <span>"Shift"</span>
    <input
      type="range"
      aria-label="Shift"
      data-tip="Start some teeth along, to weave between an earlier pass"
      min="0"
      max={@spacing - 1}
      disabled={@spacing == 1}
      value={@setup.shift}
      on.input={bench.set_shift(value)}
    />
    <span class="reading">{@setup.shift}</span>
  </label>
}
