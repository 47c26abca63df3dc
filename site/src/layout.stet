// How the sheet that's on the table lies on its page.
import ./footprint { Footprint }
import ./placement { Placement }
import ./studio

// Measuring the ink is the slow part, so it's only done on a page, and only when the passes change.
live visible = studio.sheet.visible()
live footprint = Footprint.of(@visible)

// This is none on Free.
pub live placement: Placement? =
  studio.sheet.card.format().map(format => Placement.of(studio.sheet, @footprint, format))
