import ./helpers { pattern_on, points_on, polygon, round_ring }
import ./pattern { Setup }

expect polyline([]) == ""
expect polyline(polygon([(1, 2), (-3, 4)])) == "M1 2 -3 4"

expect closed_curve(polygon([(0, 0), (6, 0), (6, 6), (0, 6)]))
  == "M0 0C1 -1 5 -1 6 0S7 5 6 6S1 7 0 6S-1 1 0 0Z"

test "the laps pass through every place of the pen, join up, and end where they began" {
  pattern = pattern_on(round_ring(96), Setup { side: :inside, wheel: 36, hole: 75 })
  drawn = laps(pattern).map(path => points_on(path))
  expect drawn.size == 3
  for index, points in drawn {
    expect points.size == 193
    expect points.last() == drawn[(index + 1) % 3].first()
    for step, point in points {
      expect point.distance_to(pattern.pose(index * 192 + step).pen) < 0.01
    }
  }
}
