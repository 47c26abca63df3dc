// Where a page lies on the paper. The lace stays as it is, and the page is sized to suit it.
import ./card { Format }
import ./footprint { Footprint }
import ./sheet { Sheet }
import ./vector { Bounds, Vector }

// The ink stops this many millimetres short of the margin, so that the soft edge of a line in the
// PNG stays out of it too.
const spare = 0.1

pub data Placement { format: Format, middle: Vector, units_per_mm: F64 }

// With no visible ink, the page is fitted round the ring.
pub fn Placement.of(sheet: Sheet, ink: Footprint?, format: Format) -> Placement {
  Placement.around(ink?.bounds else Bounds.of(sheet.shape.ring.points()), format)
}

// The page on which this ink is centered, and as large as the margins allow.
fn Placement.around(ink: Bounds, format: Format) -> Placement {
  room = format.room()
  Placement {
    format,
    middle: ink.middle(),
    units_per_mm: max(ink.size().x / (room.x - 2.0 * spare), ink.size().y / (room.y - 2.0 * spare)),
  }
}

// A rectangle of this size in millimetres, on the page's middle.
pub fn Placement.centered(self, size: Vector) -> Bounds {
  half = size * (@units_per_mm / 2.0)
  Bounds { low: @middle - half, high: @middle + half }
}

pub fn Placement.edge(self) -> Bounds { @centered(Vector { x: @format.width, y: @format.height }) }
pub fn Placement.within_margins(self) -> Bounds { @centered(@format.room()) }
