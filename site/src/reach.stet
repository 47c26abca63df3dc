// Scales a direction to the radius of a wheel with one tooth, and proves that rounding it to whole
// grains neither shortens it nor turns it.
import ./fit { Offset, Reach, grains_per_tooth }

pub fn along(x: Offset, y: Offset) -> (Reach, Reach) {
  proved require x != 0 or y != 0
  claim fit.is_within(result.0, result.1, grains_per_tooth - 1, grains_per_tooth + 1)
  claim (x * result.1 - y * result.0).abs() <= x.abs() + y.abs()
  claim x * result.0 + y * result.1 > 0

  (unit_x, unit_y) = unit(F64(x), F64(y))
  (reach_x, reach_y) = (nearest(unit_x), nearest(unit_y))
  proof keeps_length(unit_x, unit_y, reach_x, reach_y)
  proof keeps_direction(x, y, unit_x, unit_y, reach_x, reach_y)
  (reach_x, reach_y)
}

fn unit(x: F64, y: F64) -> (F64, F64) {
  proved require x.abs() <= 2e6, y.abs() <= 2e6, x.abs() >= 1.0 or y.abs() >= 1.0
  claim result.0.abs() <= 1.000001 and result.1.abs() <= 1.000001
  claim (result.0 * result.0 + result.1 * result.1 - 1.0).abs() <= 1e-9
  claim (x * result.1 - y * result.0).abs() <= 1e-6
  claim x * result.0 + y * result.1 >= 0.5 * (x.abs() + y.abs())

  length = (x * x + y * y).sqrt()
  (x / length, y / length)
}

fn nearest(share: F64) -> Reach {
  proved require share.abs() <= 1.000001
  claim is_nearest(result, share)

  (share * F64(grains_per_tooth)).round().to_int_clamped()
}

spec fn is_nearest(reach: Reach, share: F64) -> Bool {
  share.abs() <= 1.000001 and (F64(reach) - share * 2000.0).abs() <= 0.500001
}

proof fn keeps_length(unit_x: F64, unit_y: F64, a: Reach, b: Reach) {
  require is_nearest(a, unit_x), is_nearest(b, unit_y)
  require (unit_x * unit_x + unit_y * unit_y - 1.0).abs() <= 1e-9
  claim fit.is_within(a, b, 1999, 2001)

  prove (F64(a) * F64(a) + F64(b) * F64(b) - 4e6).abs() <= 3500.0
  prove (F64(a * a + b * b) - 4e6).abs() <= 3501.0

  keeps_order(1999 * 1999, a * a + b * b)
  keeps_order(a * a + b * b, 2001 * 2001)
}

proof fn keeps_direction(x: Offset, y: Offset, unit_x: F64, unit_y: F64, a: Reach, b: Reach) {
  require x != 0 or y != 0
  require is_nearest(a, unit_x), is_nearest(b, unit_y)
  require (F64(x) * unit_y - F64(y) * unit_x).abs() <= 1e-6
  require F64(x) * unit_x + F64(y) * unit_y >= 0.5 * (F64(x).abs() + F64(y).abs())
  claim (x * b - y * a).abs() <= x.abs() + y.abs() and x * a + y * b > 0

  prove F64(x).abs() + F64(y).abs() >= 1.0
  prove (F64(x) * F64(b) - F64(y) * F64(a)).abs() <= 0.6 * (F64(x).abs() + F64(y).abs()) + 0.1

  products_agree(x, y, a, b)
  is_bounded(x * b - y * a, x, y, F64(x) * F64(b) - F64(y) * F64(a))
  prove F64(x) * F64(a) + F64(y) * F64(b) >= 1.0
  prove F64(x * a + y * b) > 0.0
  keeps_order(0, x * a + y * b)
}

proof fn products_agree(x: Offset, y: Offset, a: Reach, b: Reach) {
  claim (F64(x * b - y * a) - (F64(x) * F64(b) - F64(y) * F64(a))).abs() <= 0.01
}

proof fn is_bounded(exact: Int, x: Offset, y: Offset, rounded: F64) {
  require exact.abs() <= 1 << 40, x != 0 or y != 0
  require (F64(exact) - rounded).abs() <= 0.01
  require rounded.abs() <= 0.6 * (F64(x).abs() + F64(y).abs()) + 0.1
  claim exact.abs() <= x.abs() + y.abs()

  prove F64(x).abs() + F64(y).abs() >= 1.0
  prove F64(exact).abs() < F64(x.abs() + y.abs())
}

// This brings a bound on floats back to the whole numbers that they came from.
proof fn keeps_order(low: Int, high: Int) {
  require low.abs() <= 1 << 40, high.abs() <= 1 << 40
  claim if F64(low) < F64(high) { low < high }
}
