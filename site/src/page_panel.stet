// The controls for the page that the lace is printed on.
import ./card { Orientation, PageSize }
import ./studio

pub view PagePanel() {
  live card = studio.sheet.card
  live is_free = @card.size == :free

  <section class="panel" aria-labelledby="page-title">
    <header>
      <h2 id="page-title">"Page"</h2>
      <div class="segmented" role="group" aria-label="Orientation">
        for orientation in Orientation.all {
          <button
            aria-pressed={not @is_free and @card.orientation == orientation}
            disabled={@is_free}
            on.click={studio.set_orientation(orientation)}
          >
            {orientation.label}
          </button>
        }
      </div>
    </header>
    <div class="segmented sizes" role="group" aria-label="Page size">
      for size in PageSize.all {
        <button aria-pressed={@card.size == size} on.click={studio.set_page_size(size)}>
          {size.label}
        </button>
      }
    </div>
    <label class="slider">
      <span>"Margin"</span>
      <input
        type="range"
        aria-label="Margin"
        min="5"
        max="25"
        disabled={@is_free}
        value={@card.margin}
        on.input={studio.set_margin(value)}
      />
      <span id="margin" class="reading">"{@card.margin} mm"</span>
    </label>
  </section>
}
