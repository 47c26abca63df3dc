// Sets the words as large as the lace and the margins allow.
import ./block { Block }
import ./card { mm_per_inch }
import ./footprint { Footprint }
import ./placement { Placement }

pub type Points = Int where 8 <= it <= 48

const mm_per_point = mm_per_inch / 72.0
const clearance_mm = 3.0

pub type Lettering {
  pub readonly block: Block,
  pub readonly size: Points,
  pub readonly placement: Placement,
}

// Returns none unless there are words, some ink, and room.
pub fn Lettering.of(block: Block?, placement: Placement, ink: Footprint?) -> Lettering? {
  claim if block is none or ink is none { result is none }
  claim if block is some(words) and ink is some(lace) and result is some(set) {
    identical(set.block, words)
      and identical(set.placement, placement)
      and has_room(words, set.size, placement, lace)
  }

  // No larger size would do, and the words are only left out if none would.
  claim if block is some(words) and ink is some(lace) {
    every size: Points {
      if has_room(words, size, placement, lace) { result is some(set) and set.size >= size }
    }
  }

  Lettering.largest(try block, placement, try ink)
}

spec fn has_room(block: Block, size: Points, placement: Placement, ink: Footprint) -> Bool {
  box = placement.centered(block.box * (F64(size) * (25.4 / 72.0)))
  margins = placement.within_margins()
  margins.low.x <= box.low.x
    and box.high.x <= margins.high.x
    and margins.low.y <= box.low.y
    and box.high.y <= margins.high.y
    and not ink.comes_within(3.0 * placement.units_per_mm, box)
}

fn Lettering.largest(block: Block, placement: Placement, ink: Footprint) -> Lettering? {
  for size in reverse 8..=48 {
    if fits(block, size, placement, ink) { return Lettering { block, size, placement } }
  }

  none
}

fn fits(block: Block, size: Points, placement: Placement, ink: Footprint) -> Bool {
  box = placement.centered(block.box * (F64(size) * mm_per_point))
  placement.within_margins().holds(box)
    and not ink.comes_within(clearance_mm * placement.units_per_mm, box)
}

pub fn Lettering.units_per_point(self) -> F64 { @placement.units_per_mm * mm_per_point }

// With this SVG transform, lengths are in points from the page's middle.
pub fn Lettering.transform(self) -> Text {
  middle = @placement.middle
  "translate({middle.x.round_to(4)} {middle.y.round_to(4)}) scale({@units_per_point().round_to(6)})"
}

// One of the block's lengths, in points.
pub fn Lettering.in_points(self, length: F64) -> F64 { (length * F64(@size)).round_to(3) }
