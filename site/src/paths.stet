// Writes lines as the `d` of an SVG path.
import ./pattern { Pattern }
import ./vector { Vector }

fn pair(point: Vector) -> Text { "{point.x.round_to(2)} {point.y.round_to(2)}" }

// A smooth curve through all but the first and last points, which only steer its ends.
fn curve(points: [Vector]) -> Text {
  var path = "M{pair(points[1])}"
  for index in 2..points.size - 1 {
    path.add(if index == 2 { "C{pair(points[1] + (points[2] - points[0]) / 6.0)} " } else { "S" })
    handle = points[index] - (points[index + 1] - points[index - 1]) / 6.0
    path.add("{pair(handle)} {pair(points[index])}")
  }

  path
}

pub fn closed_curve(points: [Vector]) -> Text {
  curve(points[points.size - 1..] + points + points[..2]) + "Z"
}

pub fn polyline(points: [Vector]) -> Text {
  if points.is_empty() { "" } else { "M{points.map(pair).join(" ")}" }
}

// What the pen draws from one step to another.
pub fn ink(pattern: Pattern, from: Size, to: Size) -> Text {
  // The line repeats, so the step before the first is the one before the last.
  before = from + pattern.gearing().steps() - 1
  curve(List.filled_by(to - from + 3, index => pattern.pose(before + index).pen))
}

// Each lap is a path of its own, so that the ink is darker where laps cross.
pub fn lap(pattern: Pattern, index: Size) -> Text {
  length = pattern.gearing().steps_per_lap()
  ink(pattern, index * length, (index + 1) * length)
}

pub fn laps(pattern: Pattern) -> List<Text> {
  List.filled_by(pattern.gearing().laps(), index => lap(pattern, index))
}
