import ./helpers { ellipse, ring_like, round_ring }

test "a round ring takes wheels a little smaller than itself inside, and all of them outside" {
  ring = round_ring(48)
  expect ring.teeth == 48
  expect ring.wheels(:inside).first() == 8
  expect ring.wheels(:inside).last() == 45
  expect ring.wheels(:outside).size == 57
}

// An ellipse that's twice as wide as it's tall has a perimeter of 9.688 times its half height, and
// bends at its ends with a radius of half its half height. With 120 teeth, that's 38.9 teeth.
test "the ends of an ellipse limit the wheels inside it" {
  ring = ring_like(ellipse(2.0, 1.0, count: 8000), 120)
  expect ring.room(:inside).teeth == 38
  expect ring.wheels(:inside).last() == 36
  expect ring.point(ring.room(:inside).tightest).x.abs() > 309.0
  expect ring.wheels(:outside).last() == 64
}

test "a neck limits the wheels, though every bend is wider" {
  peanut = ellipse(1.0, 1.0, count: 8000)
    .map(point => Vector { x: 2.0 * point.x, y: point.y * (0.2 + 1.6 * point.x * point.x) })
  ring = ring_like(peanut, 204)
  neck =
    ring.points().filter(point => point.x.abs() < 4.0).map(point => point.y.abs()).min() else 0.0
  expect ring.room(:inside).teeth == (neck / 2.0).floor().to_int()
  expect ring.point(ring.room(:inside).tightest).x.abs() < 60.0
}

test "a wheel's hub is one radius from the rim, on its own side" {
  ring = round_ring(96)
  expect ring.hub(48, :inside, 30).distance_to(Vector { y: 132.0 }) < 0.05
  expect ring.hub(48, :outside, 30).distance_to(Vector { y: 252.0 }) < 0.05
}

test "points that don't make whole, even teeth are refused" {
  points = round_ring(96).points()
  expect Ring.through(points) == round_ring(96)
  expect Ring.through([]) is none
  expect Ring.through(points.reversed()) is none
  expect Ring.through(outline.divided(points, 193)) is none
  expect Ring.through(outline.scaled(points, 1.1)) is none
  expect Ring.through(points.map(point => point + Vector { x: 900.0 })) is none
}

// Saved text can hold such points. The spike's tip has no inside, so any wheel would fit there.
test "a rim that doubles back on itself is refused" {
  points = round_ring(96).points()
  tip = points[0] + Vector { x: tooth_pitch / 2.0 }
  spike = List.filled_by(24, step => if step % 2 == 0 { tip } else { points[0] })
  expect Ring.through(points[..1] + spike + points[1..]) is none
}

test "a step may be off by less than 2%, and no more" {
  points = round_ring(96).points()
  (scale, is_ring) = each((0.978, false), (0.982, true), (1.018, true), (1.022, false))
  expect (Ring.through(outline.scaled(points, scale)) is not none) == is_ring
}

test "of all round rims, just those with a multiple of 12 teeth from 48 to 360 make rings" {
  for teeth in 36..=372 {
    rim = ellipse(2.0 * F64(teeth), 2.0 * F64(teeth), count: 2 * teeth)
    expect Ring.through(rim)?.teeth
      == if teeth % 12 == 0 and 48 <= teeth <= 360 { some(teeth) } else { none }
  }
}
