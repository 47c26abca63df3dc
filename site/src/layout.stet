// How the sheet that's on the table lies on its page.
import ./block { Block }
import ./footprint { Footprint }
import ./lettering { Lettering }
import ./placement { Placement }
import ./studio
import ./typeface

// Measuring the ink is the slow part, so it's only done on a page, and only when the passes change.
live visible = studio.sheet.visible()
live footprint = Footprint.of(@visible)

// This is none on Free.
pub live placement: Placement? =
  studio.sheet.card.format().map(format => Placement.of(studio.sheet, @footprint, format))

var block: Block? = none

task measure_words {
  restart on studio.sheet.card.words, studio.sheet.card.size

  @block = typeface.measure(studio.sheet.card)
}

pub live lettering: Lettering? = if @placement is some(placement) {
  Lettering.of(@block, placement, @footprint)
} else {
  none
}
