import math { pi }
import ./helpers { ellipse, polygon }

const oblong = polygon([(0, 0), (30, 0), (30, 10), (0, 10)])

test "an oblong is measured, whichever way it runs" {
  expect perimeter(oblong) == 80.0
  expect area(oblong) == 300.0
  expect area(oblong.reversed()) == -300.0
  expect clockwise(oblong.reversed()) == oblong
  expect scaled(oblong, 3.0) == polygon([(-30, -10), (60, -10), (60, 20), (-30, 20)])
}

test "an outline is divided evenly, even where the hand paused" {
  paused = polygon([(0, 0), (0, 0), (30, 0), (30, 0), (30, 10), (0, 10)])
  for index, point in divided(paused, 4) {
    expect point.distance_to(polygon([(0, 0), (20, 0), (30, 10), (10, 10)])[index]) < 1e-9
  }
}

expect curvature(ellipse(50.0, 50.0), 7).is_near(1.0 / 50.0, 1e-6)

test "the tails of a stroke that overshoots are trimmed" {
  stroke = polygon([(-10, 0), (100, 0), (100, 100), (0, 100), (0, -10)])
  expect area(untangled(stroke)).is_near(10_000.0, 1e-6)
}

test "a figure of eight keeps its larger half" {
  eight = polygon([(-10, -10), (30, 30), (30, -30), (-10, 10)])
  expect area(untangled(eight)).abs().is_near(900.0, 1e-6)
}

type Height = Int where 10 <= it <= 100

// The stroke waves out and back, through lobes that are each 100 wide and turn opposite ways.
test "a chain of loops keeps the largest, wherever it's begun" (heights: [Height; 4], begun: u8) {
  out = List.filled_by(80, step => {
    x = 5.0 * F64(step) + 2.5
    Vector { x, y: F64(heights[step / 20]) * (pi * x / 100.0).sin() }
  })

  chain = out + out.reversed().map(point => Vector { x: point.x, y: -point.y })
  start = Int(begun) % chain.size
  largest = 400.0 / pi * F64(heights.max() else 0)
  expect area(untangled(chain[start..] + chain[..start])).abs().is_near(largest, largest / 50.0)
}

test "a triangle never crosses itself, however finely it's divided" (corners: [(i8, i8); 3]) {
  triangle = polygon(corners.map(((x, y)) => (Int(x), Int(y))))
  if area(triangle) != 0.0 { expect not crosses_itself(divided(triangle, 200)) }
}

test "no scribble is left tangled" (corners: List<(i8, i8)>) {
  scribble = polygon(corners.map(((x, y)) => (Int(x), Int(y))))
  expect not crosses_itself(untangled(scribble))
}

test "an outline passes near a point by its sides as well as its corners, and no further" {
  box = polygon([(0, 0), (100, 0), (100, 0), (100, 100), (0, 100)])
  near = polygon([(50, -5), (-5, 50), (103, 104)])
  expect passes_near(box, near, 5.0) and not passes_near(box, near, 4.9)
  expect not passes_near(box, near + polygon([each((50, 50), (110, 0))]), 5.0)
}
