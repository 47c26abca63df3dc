// How much of the paper the table shows, and so which place on the paper a pointer means.
import ./bench
import ./layout
import ./studio
import ./vector { Vector }

// Where a pointer is on the table. It runs from -1 at one edge to 1 at the other, each way,
// whatever part of the paper shows there.
pub data Spot { across: F64, down: F64 }

// The place on the paper that shows under a spot.
pub fn place_shown_at(spot: Spot) -> Vector { place_at(spot, @shown_half_width) }

// The place that a spot stands for in a loop that's being drawn, which isn't always the one shown.
pub fn place_in_loop(spot: Spot) -> Vector { place_at(spot, @loop_half_width) }

fn place_at(spot: Spot, half_width: F64) -> Vector {
  Vector { x: spot.across, y: spot.down } * half_width
}

live ink_reach = studio.sheet.reach()
live reach_on_free = max(@ink_reach, bench.pattern?.wheel_bounds().reach() else 0.0)

// The example's tip would otherwise lie over the foot of its page.
live page_reach = (layout.placement?.edge().reach() else 0.0)
  * if studio.is_example { 1.18 } else { 1.0 }

pub live shown_half_width = half_width_for(max(@reach_on_free, @page_reach))

// A loop has to line up with someone's own lace. If none shows, it's measured as on Free, since
// the room that a page takes would only make its ring larger and its wheels smaller.
live loop_half_width = if studio.is_example or studio.sheet.visible().is_empty() {
  half_width_for(@reach_on_free)
} else {
  @shown_half_width
}

// The view draws back, a notch at a time, whenever something would run off its edge.
fn half_width_for(reach: F64) -> F64 { max(500.0, ((reach + 20.0) / 50.0).ceil() * 50.0) }
