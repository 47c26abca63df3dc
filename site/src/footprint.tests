import ./cutter
import ./fit { Side }
import ./helpers { distance_to_box, pattern_on, round_ring, traced }
import ./paths
import ./pattern { Setup }
import ./pens { Nib, Pen }
import ./shapes { Shape }
import ./vector { Vector }

// Points close together along the paths that are written for a pass.
fn written(pass: Pass) -> List<Vector> {
  paths.laps(pass.pattern).flat_map(path => traced(path, Vector {}, 4.0)).map(point => point / 4.0)
}

// Small wheels turn sharply, and large ones fling the pen a long way in a step round a corner.
fn awkward_pass() -> Pass {
  heart = cutter.cut(Shape.heart.sketch(), 14) catch _ { panic("a heart makes a ring") }
  (ring, side, wheel) = each(
    (round_ring(48), Side.inside, 8),
    (round_ring(48), Side.inside, 24),
    (round_ring(48), Side.inside, 44),
    (round_ring(48), Side.outside, 64),
    (heart, Side.inside, 9),
    (heart, Side.outside, 12),
  )
  pattern = pattern_on(ring, Setup { side, wheel, hole: each(20, 100, 150), shift: 1 })
  Pass { id: 1, pattern, pen: Pen { ink: :gold, nib: each(Nib.fine, Nib.bold) } }
}

test "the bounds hold all the ink that's written, with next to nothing to spare" {
  set_time_limit(120s)
  pass = awkward_pass()
  bounds = Footprint.of([pass])?.bounds else panic("there's ink")
  ink = Bounds.of(written(pass)).widened(pass.pen.nib.width / 2.0)
  expect bounds.holds(ink) and ink.widened(0.06).holds(bounds)
}

test "ink is found near a box just when the written line comes that near" {
  set_time_limit(120s)
  pass = awkward_pass()
  footprint = Footprint.of([pass]) else panic("there's ink")
  points = written(pass)
  for (x, y, half_width, half_height) in [
    (0.0, 0.0, 4.0, 2.0), (0.0, 20.0, 30.0, 9.0), (-600.0, 500.0, 5.0, 5.0),
    (0.0, 0.0, 900.0, 900.0),
  ] {
    half = Vector { x: half_width, y: half_height }
    box = Bounds { low: Vector { x, y } - half, high: Vector { x, y } + half }
    gap = distance_to_box(points, box) - pass.pen.nib.width / 2.0
    expect footprint.comes_within(max(gap, 0.001), box)
    expect gap < 0.1 or not footprint.comes_within(gap - 0.1, box)
  }
}

expect Footprint.of([]) is none
