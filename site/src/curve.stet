// The line from one of the pen's places to the next, which is a cubic Bézier curve. It can bulge
// well past its ends, so the places alone don't say where the ink is.
import ./vector { Bounds, Vector }

// Curves are measured to within this many units, and any error is on the safe side.
const tolerance = 0.01

pub data Curve { from: Vector, leaving: Vector, arriving: Vector, to: Vector }

// The curves that `paths` writes through all but the first and last points.
pub fn through(points: [Vector]) -> List<Curve> {
  List.filled_by(points.size - 3, index => Curve {
    from: points[index + 1],
    leaving: points[index + 1] + (points[index + 2] - points[index]) / 6.0,
    arriving: points[index + 2] - (points[index + 3] - points[index + 1]) / 6.0,
    to: points[index + 2],
  })
}

// A curve never leaves the rectangle that holds its four points.
fn Curve.hull(self) -> Bounds {
  Bounds.between(@from, @to).joined(Bounds.between(@leaving, @arriving))
}

fn Curve.halves(self) -> (Curve, Curve) {
  leaving = @from.toward(@leaving, 0.5)
  between = @leaving.toward(@arriving, 0.5)
  arriving = @arriving.toward(@to, 0.5)
  (early, late) = (leaving.toward(between, 0.5), between.toward(arriving, 0.5))
  middle = early.toward(late, 0.5)
  (
    Curve { from: @from, leaving, arriving: early, to: middle },
    Curve { from: middle, leaving: late, arriving, to: @to },
  )
}

pub fn Curve.bounds(self) -> Bounds {
  hull = @hull()
  if Bounds.between(@from, @to).widened(tolerance).holds(hull) { return hull }
  (first, second) = @halves()
  first.bounds().joined(second.bounds())
}

pub fn Curve.comes_within(self, distance: F64, box: Bounds) -> Bool {
  hull = @hull()
  if hull.distance_to(box) >= distance { return false }
  if hull.size().length() <= tolerance { return true }
  (first, second) = @halves()
  first.comes_within(distance, box) or second.comes_within(distance, box)
}
