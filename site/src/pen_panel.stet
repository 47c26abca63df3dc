// The controls for the ink, the nib and the paper.
import ./bench
import ./pens { Ink, Nib, Paper }
import ./studio

pub view PenPanel() {
  <section class="panel" aria-labelledby="pen-title">
    <header>
      <h2 id="pen-title">"Pen"</h2>
      <div class="segmented" role="group" aria-label="Nib">
        for nib in Nib.all {
          <button aria-pressed={bench.pen.nib == nib} on.click={bench.set_nib(nib)}>
            {nib.label}
          </button>
        }
      </div>
    </header>
    <div
      class="inks"
      role="group"
      aria-label="Ink"
      style.background-color={studio.sheet.paper.color}
    >
      for ink in Ink.all {
        <button
          class="plain"
          aria-label="{ink.label} ink"
          data-tip={ink.label}
          aria-pressed={bench.pen.ink == ink}
          style.color={ink.on(studio.sheet.paper)}
          on.click={bench.set_ink(ink)}
        ></button>
      }
    </div>
    <div class="paper">
      <span id="paper-title">"Paper"</span>
      <div class="segmented" role="group" aria-labelledby="paper-title">
        for paper in Paper.all {
          <button aria-pressed={studio.sheet.paper == paper} on.click={studio.set_paper(paper)}>
            {paper.label}
          </button>
        }
      </div>
    </div>
  </section>
}
