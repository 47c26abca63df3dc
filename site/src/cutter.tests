import math { tau }
import random
import ./fit { Side }
import ./helpers { ellipse, letter_c, polygon }
import ./shapes { Shape }

// The radius of the smallest circle through three neighboring points, among the bends that curl
// toward one side. This shares no code with the ring's own measure.
fn tightest_bend(ring: Ring, side: Side) -> F64 {
  var tightest = F64.infinity()
  for index in 0..ring.stations.size {
    (a, b, c) = (ring.point(index - 1), ring.point(index), ring.point(index + 1))
    curl = (b - a).cross(c - b) * if side == :inside { 1.0 } else { -1.0 }
    if curl > 0.0 {
      tightest =
        min(tightest, a.distance_to(b) * b.distance_to(c) * c.distance_to(a) / (2.0 * curl))
    }
  }

  tightest
}

// A ray from a point inside an outline crosses it an odd number of times.
fn encloses(points: [Vector], point: Vector) -> Bool {
  var crossings = 0
  for index, from in points {
    to = points[(index + 1) % points.size]
    if (from.y > point.y) == (to.y > point.y) { continue }
    if from.toward(to, (point.y - from.y) / (to.y - from.y)).x > point.x { crossings += 1 }
  }

  crossings % 2 == 1
}

fn expect_sound(ring: Ring) {
  expect ring.teeth % 12 == 0
  expect (outline.perimeter(ring.points()) / (2.0 * tau)).is_near(F64(ring.teeth), 0.3)
  for side in Side.all {
    for wheel in ring.wheels(side) { expect 2.0 * F64(wheel) < tightest_bend(ring, side) }
    wheel = ring.wheels(side).last() else continue
    points = ring.points()
    for index in 0..points.size by 7 {
      expect encloses(points, ring.hub(index, side, wheel)) == (side == :inside)
    }
  }
}

test "a circle gets the nearest dozen teeth, and starts at its top" {
  ring = cut(closed(ellipse(245.0, 245.0)), usual_smoothing)
  expect ring.teeth == 120
  expect ring.point(0).distance_to(Vector { y: -240.0 }) < 4.0
  expect_sound(ring)
}

test "every ready-made shape takes wheels on both sides" {
  ring = cut(each(Shape.all).sketch(), each(14, 28, 60))
  expect_sound(ring)
  expect ring.takes(:inside, 10) and ring.takes(:outside, 10)
}

test "a square's corners are rounded as far as was asked, and its sides stay put" {
  smoothing: Smoothing = each(14, 28, 60)
  square = polygon([(-300, -300), (-300, 300), (300, 300), (300, -300)])
  ring = cut(closed(square), smoothing)
  expect 0.95 < tightest_bend(ring, :inside) / F64(2 * smoothing) < 1.5
  expect Bounds.of(ring.points()).reach().is_near(300.0, 15.0)
}

// Its ends are too sharp, so they wear back, and it has to thicken to keep its area.
test "a letter C stays where it was drawn" {
  ring = cut(closed(letter_c(80.0, radius: 340.0, from: 0.0, sweep: 0.95 * tau)), usual_smoothing)
  expect Bounds.of(ring.points()).reach().is_near(340.0, 45.0)
}

type Radius = Int where 200 <= it <= 380
type HalfWidth = Int where 15 <= it <= 80
type Percent = Int where 30 <= it <= 95

// However far its ends wear back, the middle of the band is left.
test "any curved band makes a ring round the place where it was drawn" (
  radius: Radius,
  half_width: HalfWidth,
  percent: Percent,
  smoothing: Smoothing,
) {
  set_time_limit(120s)
  sweep = tau * (F64(percent) / 100.0)
  band = letter_c(F64(2 * half_width), radius: F64(radius + half_width), from: 0.0, sweep: sweep)
  ring = cut(closed(band), smoothing)
  expect encloses(ring.points(), Vector.at_angle(sweep / 2.0) * F64(radius))
}

// How far the sketch gets from the ring's points. This shares no code with the cutter's measure.
fn furthest_from(sketch: [Vector], ring: Ring) -> F64 {
  points = ring.points()
  sketch.map(from => points.map(to => from.distance_to(to)).min() else 0.0).max() else 0.0
}

fn setting_and_teeth(stroke: [Vector], present: Smoothing) -> (Int, Int)? {
  (smoothing, ring) = try cut_faithfully(closed(stroke), present)
  (Int(smoothing), Int(ring.teeth))
}

test "a thin C is cut at the highest setting that keeps its ends" {
  sketch = closed(letter_c(90.0))
  expect furthest_from(sketch, cut(sketch, 22)).is_near(173.0, 3.0)
  expect furthest_from(sketch, cut(sketch, 20)).is_near(106.0, 3.0)
  expect setting_and_teeth(letter_c(90.0), each(20, 22, 28)) == (20, 252)
}

test "a thick C keeps its setting, and a very thin one has no faithful ring" {
  expect setting_and_teeth(letter_c(160.0), 28) == (28, 252)
  expect setting_and_teeth(letter_c(30.0), 28) is none
}

test "resizing or moving a loop doesn't count against its ring" {
  sketch = closed(each([
    ellipse(1000.0, 1000.0),
    ellipse(200.0, 200.0).map(point => point + Vector { x: 700.0 }),
  ]))
  ring = cut(sketch, 28)
  expect furthest_from(sketch, ring) > 250.0
  expect cut_faithfully(sketch, 28) == (28, ring)
  expect setting_and_teeth(ellipse(40.0, 40.0), 60) == (60, 48)
}

test "a thin C that has to be moved is judged where it was drawn" {
  far_off = letter_c(90.0).map(point => point - Vector { x: 500.0 })
  expect setting_and_teeth(far_off, 28) == (20, 252)
}

type Thickness = Int where 30 <= it <= 200

test "any C gets the ring that a plain search of the slider's settings finds" (
  thickness: Thickness,
  present: Smoothing,
) {
  set_time_limit(180s)
  sketch = closed(letter_c(F64(thickness)))
  settings = List.filled_by(47, index => 60 - index).filter_map(it => Smoothing.of(it))
  best = settings
    .filter(it => it == present or (it < present and it % 2 == 0))
    .first_where(it => furthest_from(sketch, cut(sketch, it)) <= 150.0)
  expect cut_faithfully(sketch, present) == best.map(it => (it, cut(sketch, it)))
}

test "a stroke that can't be a ring is refused" {
  expect closed([]) fails Flaw.too_small
  expect closed(polygon([(5, 5)])) fails Flaw.too_small
  expect closed(ellipse(33.0, 33.0)) fails Flaw.too_small
  expect closed(polygon([(-300, 0), (300, 0)])) fails Flaw.too_open
  expect closed(polygon([(-300, 0), (300, 0), (-290, 0)])) fails Flaw.too_thin
  expect cut([], usual_smoothing) fails Flaw.too_thin
}

// It runs 700 out and 100 back, so its ends are 600 apart.
test "a stroke whose ends are just three quarters of its length apart isn't called a line" {
  expect closed(polygon([(0, 0), (700, 0), (600, 0)])) fails Flaw.too_thin
  expect closed(polygon([(0, 0), (700, 0), (601, 0)])) fails Flaw.too_open
}

type Degrees = Int where 0 <= it <= 360
type Stride = Int where 1 <= it <= 50

// Twenty strides, each at its own angle in degrees.
fn walk(stride: Stride, heading: fn(Int) -> F64) -> List<Vector> {
  var stroke: List<Vector> = [Vector {}]
  for step in 0..20 {
    stroke.push(stroke[step] + Vector.at_angle(heading(step).to_radians()) * F64(stride))
  }

  stroke
}

fn is_called_a_line(stroke: [Vector]) -> Bool {
  _ = closed(stroke) catch flaw { return flaw == :too_open }
  false
}

// An arc's ends are three quarters of its length apart when it turns through 146.4 degrees, and a
// zigzag's are when its legs are 82.8 degrees from each other.
test "an arc or a zigzag of any size is called a line just when it's too open" (
  stride: Stride,
  bend: Degrees,
  facing: Degrees,
) {
  arc = walk(stride, step => F64(facing) + F64(bend * step) / 20.0)
  expect is_called_a_line(arc) == (bend <= 146)
  zigzag = walk(stride, step => F64(facing + bend * (step % 2)))
  expect is_called_a_line(zigzag) == (bend <= 82 or bend >= 278)
}

test "loops at the extremes still make rings" {
  expect cut(closed(ellipse(40.0, 40.0)), 60).teeth == 48
  expect cut(closed(ellipse(1500.0, 1500.0)), 14).teeth == 360
  expect cut(closed(ellipse(450.0, 12.0)), usual_smoothing).takes(:inside, 12)
  far_off = ellipse(200.0, 200.0).map(point => point + Vector { x: 1200.0 })
  expect Bounds.of(cut(closed(far_off), usual_smoothing).points()).reach() <= 800.0
}

test "a loop that's drawn three times over makes one ring" {
  stroke = List.filled_by(180, index => {
    Vector.at_angle(tau * F64(index) / 60.0) * (240.0 + 6.0 * (F64(index) * 0.37).sin())
  })

  expect cut(closed(stroke), usual_smoothing).teeth == 120
}

// The hand runs a little past its start, which leaves a sliver beside the two halves.
test "a figure of eight that overshoots keeps one of its halves" {
  (from, extra) = each((0.1, 0.15), (0.4, 0.08))
  stroke = List.filled_by(200, index => {
    share = F64(index) / 199.0
    angle = tau * (from + (1.0 + extra) * share)
    Vector {
      x: 350.0 * angle.sin() + 14.0 * (31.0 * share).sin(),
      y: 200.0 * (2.0 * angle).sin() + 12.0 * share,
    }
  })

  // Each half has an area of 4/3 of 350 by 200.
  expect outline.area(closed(stroke)).abs().is_near(93_333.0, 9000.0)
}

// The ends of its two arms lie on one line.
test "a square U that's drawn at a slant keeps its notch" {
  across = Vector { x: 71.0, y: 20.0 }
  stroke = polygon([(-3, -3), (-1, -3), (-1, 0), (1, 0), (1, -3), (3, -3), (3, 3), (-3, 3)])
    .map(corner => across * corner.x + across.turned_right() * corner.y)
  expect outline.area(closed(stroke)).is_near(outline.area(stroke), 1000.0)
}

test "a long, wild scribble makes a sound ring or is refused" {
  var rng = random.new(each(1, 2, 3))
  stroke = List.filled_by(300, _ => Vector { x: rng.float() - 0.5, y: rng.float() - 0.5 } * 1000.0)
  expect_sound(cut(closed(stroke), usual_smoothing) catch Flaw(_) { return })
}

type Lump = Int where -60 <= it <= 60

test "any lumpy loop makes a sound ring" (lumps: [Lump; 6], smoothing: Smoothing) {
  set_time_limit(120s)
  stroke = ellipse(1.0, 1.0, count: 90).map(direction => {
    var radius = 380.0
    for index, lump in lumps {
      radius += F64(lump) * (F64(index + 2) * (direction.angle() + F64(lump))).sin()
    }

    direction * radius
  })

  expect_sound(cut(closed(stroke), smoothing))
}

test "any scribble makes a sound ring or is refused" (
  corners: [(i8, i8); 7],
  smoothing: Smoothing,
) {
  set_time_limit(120s)
  stroke = polygon(corners.map(((x, y)) => (4 * Int(x), 4 * Int(y))))
  expect_sound(cut(closed(stroke), smoothing) catch Flaw(_) { return })
}

// This one was cut into a needle, and then offered wheels inside it.
test "a saved sketch that's a sliver is refused" {
  expect cut(polygon([(0, 1), (0, 0), (0, 0), (-1_428_594, 0)]), 14) fails Flaw.tangled
}

// The Smoothing slider cuts a saved sketch again, and saved text can hold any whole numbers.
test "any saved sketch makes a sound ring or is refused" (
  corners: [(Int, Int); 4],
  smoothing: Smoothing,
) {
  set_time_limit(120s)
  expect_sound(cut(polygon(corners), smoothing) catch Flaw(_) { return })
}
