// How much of the paper the table shows. A spot on the table is measured from its middle, and is
// from -1 to 1 each way, so it's a place on the paper once it's multiplied by a half width.
import ./bench
import ./layout
import ./studio

live ink_reach = studio.sheet.reach()
live reach_on_free = max(@ink_reach, bench.pattern?.wheel_bounds().reach() else 0.0)

// The example's tip would otherwise lie over the foot of its page.
live page_reach = (layout.placement?.edge().reach() else 0.0)
  * if studio.is_example { 1.18 } else { 1.0 }

pub live half_width = half_width_for(max(@reach_on_free, @page_reach))

// A stroke has to line up with someone's own lace. If none shows, it's measured as on Free, since
// the room that a page takes would only make its ring larger and its wheels smaller.
pub live stroke_half_width = if studio.is_example or studio.sheet.visible().is_empty() {
  half_width_for(@reach_on_free)
} else {
  @half_width
}

// The view draws back, a notch at a time, whenever something would run off its edge.
fn half_width_for(reach: F64) -> F64 { max(500.0, ((reach + 20.0) / 50.0).ceil() * 50.0) }
