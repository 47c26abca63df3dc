// The controls for the ring's shape.
import ./cutter { smoothing_step }
import ./paths
import ./shapes { Shape }
import ./studio

pub view LoopPanel() {
  live format = studio.sheet.card.format()

  <section class="panel" aria-labelledby="loop-title">
    <header>
      <h2 id="loop-title">"Loop"</h2>
      <span id="ring-teeth">"{studio.ring.teeth} teeth"</span>
    </header>
    <p class="hint">"Draw one on the paper, or borrow a shape."</p>
    <div class="shapes">
      for shape in Shape.all {
        <button
          aria-label={shape.label}
          data-tip={shape.label}
          on.click={studio.borrow(shape.sketch(format: @format))}
        >
          <svg viewBox="-400 -400 800 800" aria-hidden="true">
            <path d={paths.closed_curve(shape.sketch(format: @format))}/>
          </svg>
        </button>
      }
    </div>
    <label class="slider">
      <span>"Smoothing"</span>
      <input
        type="range"
        aria-label="Smoothing"
        min="14"
        max="60"
        step={smoothing_step}
        value={studio.sheet.loop.smoothing}
        on.input={studio.set_smoothing(value)}
      />
      <span id="smoothing" class="reading">{studio.sheet.loop.smoothing}</span>
    </label>
  </section>
}
