// An outline is a closed line, kept as a list of points whose last is joined to its first.
import ./vector { Bounds, Vector }

// The point at any index, counting round and round.
pub fn at(points: [Vector], index: Int) -> Vector { points[index.floor_mod(points.size)] }

pub fn perimeter(points: [Vector]) -> F64 {
  var total = 0.0
  for index, point in points { total += point.distance_to(at(points, index + 1)) }
  total
}

// This is negative if the outline runs counterclockwise.
pub fn area(points: [Vector]) -> F64 {
  var total = 0.0
  for index, point in points { total += point.cross(at(points, index + 1)) }
  total / 2.0
}

pub fn clockwise(points: [Vector]) -> List<Vector> {
  if area(points) < 0.0 { points.reversed() } else { points }
}

// The outline at another size, about its own middle.
pub fn scaled(points: [Vector], factor: F64) -> List<Vector> {
  middle = Bounds.of(points).middle()
  points.map(point => middle.toward(point, factor))
}

// This many points, at equal distances along the outline.
pub fn divided(points: [Vector], count: Size) -> List<Vector> {
  spacing = perimeter(points) / F64(count)
  var spaced = List<Vector>(), walked = 0.0
  for index, from in points {
    to = at(points, index + 1)
    length = from.distance_to(to)
    while spaced.size < count and F64(spaced.size) * spacing < walked + length {
      spaced.push(from.toward(to, (F64(spaced.size) * spacing - walked) / length))
    }

    walked += length
  }

  spaced
}

// Points that are about `spacing` apart, and never too few to be round.
pub fn spaced(points: [Vector], spacing: F64) -> List<Vector> {
  divided(points, (perimeter(points) / spacing).round().to_int_clamped(12, 2000))
}

// How sharply the outline bends at a point, as one over the radius of the bend.
pub fn curvature(points: [Vector], index: Int) -> F64 {
  before = at(points, index) - at(points, index - 1)
  after = at(points, index + 1) - at(points, index)
  turn = before.cross(after).atan2(before.x * after.x + before.y * after.y)
  2.0 * turn.abs() / (before.length() + after.length())
}

// Whether the outline comes within `distance` of every one of the others.
pub fn passes_near(points: [Vector], others: [Vector], distance: F64) -> Bool {
  others.all(other => comes_within(points, other, distance))
}

fn comes_within(points: [Vector], other: Vector, distance: F64) -> Bool {
  for index, from in points {
    if nearest_between(from, at(points, index + 1), other).distance_to(other) <= distance {
      return true
    }
  }

  false
}

// The point of the segment from a to b that's nearest to another.
fn nearest_between(a: Vector, b: Vector, other: Vector) -> Vector {
  if a == b { return a }
  (along, away) = (b - a, other - a)
  share = (along.x * away.x + along.y * away.y) / (along.x * along.x + along.y * along.y)
  a.toward(b, share.clamp(0.0, 1.0))
}

fn overlaps(a: F64, b: F64, c: F64, d: F64) -> Bool {
  min(a, b) <= max(c, d) and min(c, d) <= max(a, b)
}

// Where the segment from a to b crosses the one from c to d.
fn crossing(a: Vector, b: Vector, c: Vector, d: Vector) -> Vector? {
  // For two pieces of one straight line, the divisions below would be of rounding errors alone.
  if not overlaps(a.x, b.x, c.x, d.x) or not overlaps(a.y, b.y, c.y, d.y) { return none }
  slant = (b - a).cross(d - c)
  if slant == 0.0 { return none }
  along_first = (c - a).cross(d - c) / slant
  along_second = (c - a).cross(b - a) / slant
  if 0.0 <= along_first <= 1.0 and 0.0 <= along_second <= 1.0 {
    a.toward(b, along_first)
  } else {
    none
  }
}

// The two loops that meet at the outline's first crossing. Each has fewer points than the whole.
fn split_at_crossing(points: [Vector]) -> (List<Vector>, List<Vector>)? {
  for first in 0..points.size {
    // The last segment ends where the first begins, which isn't a crossing.
    end = if first == 0 { points.size - 1 } else { points.size }
    for second in first + 2..end {
      knot = crossing(points[first], points[first + 1], points[second], at(points, second + 1))
        else continue
      return (
        [knot] + points[first + 1..second + 1],
        points[..first + 1] + [knot] + points[second + 1..],
      )
    }
  }

  none
}

pub fn crosses_itself(points: [Vector]) -> Bool { split_at_crossing(points) is not none }

// The largest of the loops that the outline falls into, when it's split at its crossings. That
// trims the tails of a stroke that overshot its start, and any curls on the way.
pub fn untangled(points: [Vector]) -> List<Vector> {
  var pieces: List<List<Vector>> = [points], loops = List<List<Vector>>()

  // A tangled piece can't be judged by its area, since loops that turn opposite ways cancel out.
  while pieces.pop() is some(piece) {
    if split_at_crossing(piece) is some((one, other)) {
      pieces.append([one, other])
    } else {
      loops.push(piece)
    }
  }

  loops.max_by(it => area(it).abs()) else panic("every piece ends as a loop")
}
