// How the sheet that's on the table lies on its page.
import ./block { Block }
import ./footprint { Footprint }
import ./lettering { Lettering }
import ./placement { Placement }
import ./studio
import ./typeface

// Measuring the ink is the slow part, so it's only done on a page, and only when the passes change.
live visible = studio.sheet.visible()
live footprint = Footprint.of(@visible)

// This is none on Free.
pub live placement: Placement? =
  studio.sheet.card.format().map(format => Placement.of(studio.sheet, @footprint, format))

var block: Block? = none

task measure_words {
  restart on studio.sheet.card.words, studio.sheet.card.size

  @block = typeface.measure(studio.sheet.card)
}

// This is none unless there are words, a page, some ink, and room.
pub live lettering = set_words()

fn set_words() -> Lettering? {
  Lettering.largest(try @block, try @placement, try @footprint)
}
