// Writes lines as the `d` of an SVG path.
import ./curve { handle_after, handle_before, pen_places }
import ./pattern { Pattern }
import ./vector { Vector }

fn pair(point: Vector) -> Text { "{point.x.round_to(2)} {point.y.round_to(2)}" }

// A smooth curve through all but the first and last points, which only steer its ends. An S leaves
// out the handle after a point, since that mirrors the one before it.
fn smooth_line(points: [Vector]) -> Text {
  var path = "M{pair(points[1])}"
  for index in 2..points.size - 1 {
    path.add(if index == 2 { "C{pair(handle_after(points, 1))} " } else { "S" })
    path.add("{pair(handle_before(points, index))} {pair(points[index])}")
  }

  path
}

pub fn closed_curve(points: [Vector]) -> Text {
  smooth_line(points[points.size - 1..] + points + points[..2]) + "Z"
}

pub fn polyline(points: [Vector]) -> Text {
  if points.is_empty() { "" } else { "M{points.map(pair).join(" ")}" }
}

// What the pen draws from one step to another.
pub fn ink(pattern: Pattern, from: Size, to: Size) -> Text {
  require from <= to <= pattern.gearing().steps()

  // The curve is asked to pass through the pen's place at each of those steps, and no others.
  claim before smooth_line(points) {
    points.size == to - from + 3
      and every step in from..=to { identical(points[step - from + 1], pattern.pose(step).pen) }
  }

  smooth_line(pen_places(pattern, from, to))
}

// Each lap is a path of its own, so that the ink is darker where laps cross.
fn lap(pattern: Pattern, index: Size) -> Text {
  length = pattern.gearing().steps_per_lap()
  ink(pattern, index * length, (index + 1) * length)
}

// Each starts where the one before it ended, and the last ends on the step that's home.
pub fn laps(pattern: Pattern) -> List<Text> {
  spec length = 2 * pattern.ring.teeth
  claim result.size == pattern.gearing().laps()
    and result.size * length == pattern.gearing().steps()
  claim every index, path in result { path == ink(pattern, index * length, (index + 1) * length) }

  List.filled_by(pattern.gearing().laps(), index => lap(pattern, index))
}
