// The line from one of the pen's places to the next, which is a cubic Bézier curve. It can bulge
// well past its ends, so the places alone don't say where the ink is. `paths` writes these curves
// and `footprint` measures them, both from the points and the handles that are worked out here.
import ./gearing
import ./pattern { Pattern }
import ./vector { Bounds, Vector }

// Curves are measured to within this many units, and any error is on the safe side.
const tolerance = 0.01

pub data Curve { from: Vector, leaving: Vector, arriving: Vector, to: Vector }

// The pen's places from one step to another, with one more at each end to steer the line's ends.
pub fn pen_places(pattern: Pattern, from: Size, to: Size) -> List<Vector> {
  require from <= to <= pattern.gearing().steps()
  claim result.size == to - from + 3
  claim every step in from..=to { identical(result[step - from + 1], pattern.pose(step).pen) }

  // The line repeats, so the step before the first is the one before the last.
  before = from + pattern.gearing().steps() - 1
  points = List.filled_by(to - from + 3, index => pattern.pose(before + index).pen)
  prove every step in from..=to { identical(points[step - from + 1], pattern.pose(step).pen) } by {
    gearing.repeats(pattern.gearing(), step)
  }

  points
}

// At each point the line runs parallel to the way from the point before to the point after, as a
// Catmull-Rom spline does. So a point's two handles mirror each other.
fn lean(points: [Vector], index: Int) -> Vector { (points[index + 1] - points[index - 1]) / 6.0 }

pub fn handle_before(points: [Vector], index: Int) -> Vector { points[index] - lean(points, index) }
pub fn handle_after(points: [Vector], index: Int) -> Vector { points[index] + lean(points, index) }

// The curves through all but the first and last points.
pub fn through(points: [Vector]) -> List<Curve> {
  List.filled_by(points.size - 3, index => Curve {
    from: points[index + 1],
    leaving: handle_after(points, index + 1),
    arriving: handle_before(points, index + 2),
    to: points[index + 2],
  })
}

// A curve never leaves the rectangle that holds its four points.
fn Curve.hull(self) -> Bounds {
  Bounds.between(@from, @to).joined(Bounds.between(@leaving, @arriving))
}

fn Curve.halves(self) -> (Curve, Curve) {
  leaving = @from.toward(@leaving, 0.5)
  between = @leaving.toward(@arriving, 0.5)
  arriving = @arriving.toward(@to, 0.5)
  (early, late) = (leaving.toward(between, 0.5), between.toward(arriving, 0.5))
  middle = early.toward(late, 0.5)
  (
    Curve { from: @from, leaving, arriving: early, to: middle },
    Curve { from: middle, leaving: late, arriving, to: @to },
  )
}

pub fn Curve.bounds(self) -> Bounds {
  hull = @hull()
  if Bounds.between(@from, @to).widened(tolerance).holds(hull) { return hull }
  (first, second) = @halves()
  first.bounds().joined(second.bounds())
}

pub fn Curve.comes_within(self, distance: F64, box: Bounds) -> Bool {
  hull = @hull()
  if hull.distance_to(box) >= distance { return false }
  if hull.size().length() <= tolerance { return true }
  (first, second) = @halves()
  first.comes_within(distance, box) or second.comes_within(distance, box)
}
