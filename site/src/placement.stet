// Where a page lies on the paper. The lace stays as it is, and the page is sized to suit it.
import ./card { Format }
import ./footprint { Footprint }
import ./sheet { Sheet }
import ./vector { Bounds, Vector }

// The ink stops this many millimetres short of the margin, so that the soft edge of a line in the
// PNG stays out of it too.
const spare = 0.1

pub data Placement { format: Format, middle: Vector, units_per_mm: F64 }

// With no visible ink, the page is fitted round the ring.
pub fn Placement.of(sheet: Sheet, ink: Footprint?, format: Format) -> Placement {
  Placement.around(ink?.bounds else Bounds.of(sheet.loop.ring.points()), format)
}

// The page on which this ink is centered, and as large as the margins allow.
fn Placement.around(ink: Bounds, format: Format) -> Placement {
  spec left = result.mm_across(ink.low.x)
  spec right = format.width - result.mm_across(ink.high.x)
  spec top = result.mm_down(ink.low.y)
  spec bottom = format.height - result.mm_down(ink.high.y)
  claim identical(result.format, format)

  // No ink is in the margin.
  claim if is_ordinary(ink) {
    min(left, right) >= format.margin and min(top, bottom) >= format.margin
  }

  // It's centered, and reaches the margins one way or the other.
  claim if is_ordinary(ink) {
    (left - right).abs() <= 0.001 and (top - bottom).abs() <= 0.001
  }

  claim if is_ordinary(ink) { min(left, top) <= format.margin + 0.11 }

  room = format.room()
  Placement {
    format,
    middle: ink.middle(),
    units_per_mm: max(ink.size().x / (room.x - 2.0 * spare), ink.size().y / (room.y - 2.0 * spare)),
  }
}

// Any ink is at least a nib across, and no ring or wheel takes it nearly this far.
spec fn is_ordinary(ink: Bounds) -> Bool {
  -1e4 <= ink.low.x
    and ink.low.x + 0.5 <= ink.high.x <= 1e4
    and -1e4 <= ink.low.y
    and ink.low.y + 0.5 <= ink.high.y <= 1e4
}

// How far a place on the paper is from the page's left edge, and from its top.
spec fn Placement.mm_across(self, x: F64) -> F64 {
  @format.width / 2.0 + (x - @middle.x) / @units_per_mm
}

spec fn Placement.mm_down(self, y: F64) -> F64 {
  @format.height / 2.0 + (y - @middle.y) / @units_per_mm
}

// A rectangle of this size in millimetres, on the page's middle.
pub fn Placement.centered(self, size: Vector) -> Bounds {
  half = size * (@units_per_mm / 2.0)
  Bounds { low: @middle - half, high: @middle + half }
}

pub fn Placement.edge(self) -> Bounds { @centered(Vector { x: @format.width, y: @format.height }) }
pub fn Placement.within_margins(self) -> Bounds { @centered(@format.room()) }
