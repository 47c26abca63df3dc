import ./cutter
import ./helpers { pattern_on, round_ring }
import ./outline
import ./shapes { Shape }

test "inside a circle, the pen draws the textbook's hypotrochoid" {
  pattern = pattern_on(round_ring(96), Setup { side: :inside, wheel: 36, hole: 75 })
  for steps in 0..=576 {
    angle = tau * F64(steps) / 192.0
    expected = Vector.at_angle(angle) * 120.0 + Vector.at_angle(-angle * 60.0 / 36.0) * 54.0
    expect pattern.pose(steps).pen.distance_to(expected) < 0.1
  }
}

test "outside a circle, it draws the epitrochoid" {
  pattern = pattern_on(round_ring(96), Setup { side: :outside, wheel: 20, hole: 50 })
  for steps in 0..=960 {
    angle = tau * F64(steps) / 192.0
    expected = Vector.at_angle(angle) * 232.0 - Vector.at_angle(angle * 116.0 / 20.0) * 20.0
    expect pattern.pose(steps).pen.distance_to(expected) < 0.1
  }
}

test "a shift starts the wheel that many teeth along" {
  pattern = pattern_on(round_ring(96), Setup { side: :inside, wheel: 48, hole: 50, shift: 24 })
  expect pattern.pose(0).pen.distance_to(Vector { y: 144.0 }) < 0.1
}

test "a wheel that's too large makes no pattern" {
  expect Pattern.of(Frozen.of(round_ring(48)), Setup { side: :inside, wheel: 47, hole: 50 }) is none
}

// Where a wheel rolls, the spot that touches the ring is at rest. One that slid would move as fast
// as the wheel, which is over 12 units in two steps.
test "on a lumpy ring, the wheel rolls without slipping and the ink stays in its bounds" {
  ring = cutter.cut(Shape.puddle.sketch(), cutter.usual_smoothing)
  pattern = pattern_on(ring, Setup { side: each(Side.all), wheel: 23, hole: each(90, 150) })
  bounds = pattern.ink_bounds()
  for steps in 1..1000 {
    (before, now, after) = (pattern.pose(steps - 1), pattern.pose(steps), pattern.pose(steps + 1))
    touching = (ring.point(steps) - now.hub).angle() - now.angle
    was = before.hub + Vector.at_angle(before.angle + touching) * 46.0
    will_be = after.hub + Vector.at_angle(after.angle + touching) * 46.0
    expect was.distance_to(will_be) < 0.6
    expect bounds.low.x <= now.pen.x <= bounds.high.x and bounds.low.y <= now.pen.y <= bounds.high.y
  }
}

// Inside a circle, the tip of a petal is where the line comes nearest to the ring.
test "the line has as many petals as its gears say, evenly spaced" {
  (wheel, petals) = each((32, 3), (36, 8), (33, 32), (34, 48), (35, 96))
  pattern = pattern_on(round_ring(96), Setup { side: :inside, wheel, hole: 75 })
  line = List.filled_by(pattern.gearing().steps(), step => pattern.pose(step).pen)
  var teeth_at_tips = List<Int>()
  for step, point in line {
    (before, after) = (outline.at(line, step - 1), outline.at(line, step + 1))
    if point.length() > max(before.length(), after.length()) {
      teeth_at_tips.push((point.angle() * 96.0 / tau).round().to_int_clamped().floor_mod(96))
    }
  }

  expect pattern.gearing().petals() == petals
  expect teeth_at_tips.sorted()
    == List.filled_by(petals, petal => petal * pattern.gearing().petal_spacing())
}
