// Turns a freehand stroke into a ring.
import ./gearing { largest_ring, smallest_ring, steps_per_tooth }
import ./outline
import ./ring { Ring, radius_per_tooth, teeth_multiple, tooth_pitch }
import ./smoothing { smoothed }
import ./vector { Bounds, Vector }

const shortest_stroke = 200.0
const least_area = 4000.0

// No ring reaches further than this from the middle of the paper.
const furthest_reach = 800.0

// The size in teeth of a wheel that would about match the tightest bend that's left.
pub type Smoothing = Int where 14 <= it <= 60

pub const usual_smoothing: Smoothing = 28

pub table Flaw | advice: Str {
  too_small    | "That loop is too small for teeth. Draw a bigger one."
  too_thin     | "That loop is too thin for a ring. Give it more room inside."
  tangled      | "That loop is too tangled to cut. Try a simpler one."
}

// The stroke as a closed loop that doesn't cross itself. Its points are on whole units, which are
// finer than a hand can draw, and short to save.
pub fn closed(stroke: [Vector]) -> List<Vector> {
  if outline.perimeter(stroke) < shortest_stroke { fail Flaw.too_small }
  sketch = outline.untangled(outline.spaced(stroke, 8.0))
  if outline.area(sketch).abs() < least_area {
    fail if outline.perimeter(stroke) < 3.0 * shortest_stroke {
      Flaw.too_small
    } else {
      Flaw.too_thin
    }
  }

  sketch.map(point => Vector { x: point.x.round(), y: point.y.round() })
}

pub fn cut(sketch: [Vector], smoothing: Smoothing) -> Ring {
  if outline.area(sketch).abs() < least_area / 2.0 { fail Flaw.too_thin }
  rim = outline.clockwise(smoothed(sketch, F64(smoothing) * radius_per_tooth))
  teeth = teeth_for(rim)
  sized = outline.scaled(rim, F64(teeth) * tooth_pitch / outline.perimeter(rim))
  points = from_the_top(outline.divided(on_the_paper(sized), teeth * steps_per_tooth))
  Ring.through(points) else fail Flaw.tangled
}

// The count that changes the rim's size the least, unless it has to shrink to fit the paper.
fn teeth_for(rim: [Vector]) -> Size {
  bounds = Bounds.of(rim)
  half_size = bounds.high - bounds.middle()
  shrink = min(1.0, 0.9 * furthest_reach / max(half_size.x, half_size.y))
  dozens = outline.perimeter(rim) * shrink / tooth_pitch / F64(teeth_multiple)
  teeth_multiple
    * dozens.round().to_int_clamped(smallest_ring / teeth_multiple, largest_ring / teeth_multiple)
}

fn on_the_paper(rim: [Vector]) -> List<Vector> {
  bounds = Bounds.of(rim)
  if bounds.reach() <= furthest_reach { rim } else { rim.map(point => point - bounds.middle()) }
}

// The wheel waits at the ring's first point, which is easiest to find at the top.
fn from_the_top(points: [Vector]) -> List<Vector> {
  var top = 0
  for index, point in points {
    if point.y < points[top].y { top = index }
  }

  points[top..] + points[..top]
}
