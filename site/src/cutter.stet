// Turns a freehand stroke into a ring.
import ./gearing { largest_ring, smallest_ring, steps_per_tooth }
import ./outline
import ./ring { Ring, radius_per_tooth, teeth_multiple, tooth_pitch }
import ./smoothing { smoothed }
import ./vector { Bounds, Vector }

// A stroke is too small for teeth if, once it's closed, its perimeter or its area is under these.
const least_perimeter = 200.0
const least_area = 4000.0

// A stroke with this perimeter could have held seven times the least area. So if it holds too
// little, the advice is to make it wider, and not bigger.
const ample_perimeter = 3.0 * least_perimeter

// A saved sketch can be anything, so its area is checked again when it's cut. That check is looser,
// since rounding a sketch's points can take it a little under `least_area`.
const least_sketch_area = least_area / 2.0

// How many units apart a sketch's points are.
const sketch_spacing = 8.0

// A loop's ends may be this share of its drawn length apart.
const widest_gap = 0.75

// No ring reaches further than this from the middle of the paper.
const furthest_reach = 800.0

// The size in teeth of a wheel that would about match the tightest bend that's left.
pub type Smoothing = Int where 14 <= it <= 60

pub const usual_smoothing: Smoothing = 28

// The slider's settings are the multiples of this.
pub const smoothing_step = 2

// A ring is faithful to a sketch that is nowhere further than this from its rim.
const faithful_distance = 150.0

pub table Flaw | advice: Str {
  too_open     | "That's a line, not a loop. Bring it back toward where it began."
  too_small    | "That loop is too small for teeth. Draw a bigger one."
  too_thin     | "That loop is too thin for a ring. Give it more room inside."
  tangled      | "That loop is too tangled to cut. Try a simpler one."
}

// The stroke as a closed loop that doesn't cross itself. Its points are on whole units, which are
// finer than a hand can draw, and short to save.
pub fn closed(stroke: [Vector]) -> List<Vector> {
  if is_a_line(stroke) { fail Flaw.too_open }
  perimeter = outline.perimeter(stroke)
  if perimeter < least_perimeter { fail Flaw.too_small }
  sketch = outline.untangled(outline.spaced(stroke, sketch_spacing))
  if outline.area(sketch).abs() < least_area {
    fail if perimeter < ample_perimeter { Flaw.too_small } else { Flaw.too_thin }
  }

  sketch.map(point => Vector { x: point.x.round(), y: point.y.round() })
}

fn is_a_line(stroke: [Vector]) -> Bool {
  if stroke.is_empty() { return false }
  stroke[0].distance_to(stroke[stroke.size - 1]) > widest_gap * drawn_length(stroke)
}

// Unlike the perimeter, this leaves out the gap from the stroke's end back to its start.
fn drawn_length(stroke: [Vector]) -> F64 {
  var length = 0.0
  for index in 1..stroke.size { length += stroke[index - 1].distance_to(stroke[index]) }
  length
}

pub fn cut(sketch: [Vector], smoothing: Smoothing) -> Ring { ring_on(rim_for(sketch, smoothing)) }

// The ring that `cut` gives, if it gives one and that's faithful.
fn faithful_ring(sketch: [Vector], smoothing: Smoothing) -> Ring? {
  rim = rim_for(sketch, smoothing) catch _ { return none }
  ring = ring_on(rim) catch _ { return none }
  is_faithful = outline.passes_near(ring.points(), sketch, faithful_distance)
    or outline.passes_near(left_in_place(rim), sketch, faithful_distance)
  if is_faithful { ring } else { none }
}

// The faithful ring with the most smoothing, out of the present setting and the slider's lower
// ones.
pub fn cut_faithfully(sketch: [Vector], present: Smoothing) -> (Smoothing, Ring)? {
  claim if result is some((smoothing, ring)) {
    is_on_offer(smoothing, present) and faithful_ring(sketch, smoothing) == ring
  }

  claim every other: Smoothing {
    if is_on_offer(other, present) and faithful_ring(sketch, other) is not none {
      result is some((smoothing, _)) and smoothing >= other
    }
  }

  // Less smoothing isn't always more faithful, so no setting can be skipped.
  for smoothing in reverse 14..=present {
    if smoothing != present and smoothing % smoothing_step != 0 { continue }
    if faithful_ring(sketch, smoothing) is some(ring) { return (smoothing, ring) }
  }

  none
}

spec fn is_on_offer(smoothing: Smoothing, present: Smoothing) -> Bool {
  smoothing == present or (smoothing < present and smoothing % 2 == 0)
}

fn rim_for(sketch: [Vector], smoothing: Smoothing) -> List<Vector> {
  if outline.area(sketch).abs() < least_sketch_area { fail Flaw.too_thin }
  outline.clockwise(smoothed(sketch, F64(smoothing) * radius_per_tooth))
}

fn ring_on(rim: [Vector]) -> Ring {
  teeth = teeth_for(rim)
  points = from_the_top(outline.divided(on_the_paper(sized(rim, teeth)), teeth * steps_per_tooth))
  Ring.through(points) else fail Flaw.tangled
}

fn sized(rim: [Vector], teeth: Size) -> List<Vector> {
  outline.scaled(rim, F64(teeth) * tooth_pitch / outline.perimeter(rim))
}

// Where the ring would lie, if no loop had to be moved, or resized by more than half a dozen teeth.
fn left_in_place(rim: [Vector]) -> List<Vector> {
  teeth = teeth_for(rim)
  is_resized = (outline.perimeter(rim) / tooth_pitch - F64(teeth)).abs() > F64(teeth_multiple) / 2.0
  outline.divided(if is_resized { rim } else { sized(rim, teeth) }, teeth * steps_per_tooth)
}

// The count that changes the rim's size the least, unless it has to shrink to fit the paper.
fn teeth_for(rim: [Vector]) -> Size {
  bounds = Bounds.of(rim)
  half_size = bounds.high - bounds.middle()
  shrink = min(1.0, 0.9 * furthest_reach / max(half_size.x, half_size.y))
  dozens = outline.perimeter(rim) * shrink / tooth_pitch / F64(teeth_multiple)
  teeth_multiple
    * dozens.round().to_int_clamped(smallest_ring / teeth_multiple, largest_ring / teeth_multiple)
}

fn on_the_paper(rim: [Vector]) -> List<Vector> {
  bounds = Bounds.of(rim)
  if bounds.reach() <= furthest_reach { rim } else { rim.map(point => point - bounds.middle()) }
}

// The wheel waits at the ring's first point, which is easiest to find at the top.
fn from_the_top(points: [Vector]) -> List<Vector> {
  var top = 0
  for index, point in points {
    if point.y < points[top].y { top = index }
  }

  points[top..] + points[..top]
}
