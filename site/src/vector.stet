// A position or a direction on the paper, from its middle, with y pointing down.
pub data Vector { x: F64 = 0.0, y: F64 = 0.0 }
pub Vector is vector

// The direction that's this many radians clockwise from the right.
pub fn Vector.at_angle(angle: F64) -> Vector { Vector { x: angle.cos(), y: angle.sin() } }

pub fn Vector.angle(self) -> F64 { @y.atan2(@x) }
pub fn Vector.length(self) -> F64 { (@x * @x + @y * @y).sqrt() }
pub fn Vector.distance_to(self, other: Vector) -> F64 { (other - self).length() }
pub fn Vector.toward(self, other: Vector, share: F64) -> Vector { self + (other - self) * share }

// This is positive if `other` points to the right of this direction.
pub fn Vector.cross(self, other: Vector) -> F64 { @x * other.y - @y * other.x }

pub fn Vector.turned_right(self) -> Vector { Vector { x: -@y, y: @x } }

// A vector of zero has no direction, and stays zero.
pub fn Vector.with_length(self, length: F64) -> Vector {
  if @length() == 0.0 { self } else { self * (length / @length()) }
}

// An upright rectangle, by its top left and bottom right corners.
pub data Bounds { low: Vector, high: Vector }

pub fn Bounds.of(points: [Vector]) -> Bounds {
  first = points.first() else return Bounds { low: Vector {}, high: Vector {} }
  var low = first, high = first
  for point in points {
    low = Vector { x: min(low.x, point.x), y: min(low.y, point.y) }
    high = Vector { x: max(high.x, point.x), y: max(high.y, point.y) }
  }

  Bounds { low, high }
}

pub fn Bounds.middle(self) -> Vector { @low.toward(@high, 0.5) }

// How far it extends from the middle of the paper, across or down.
pub fn Bounds.reach(self) -> F64 { max(max(-@low.x, @high.x), max(-@low.y, @high.y)) }

pub fn Bounds.widened(self, margin: F64) -> Bounds {
  corner = Vector { x: margin, y: margin }
  Bounds { low: @low - corner, high: @high + corner }
}

pub fn Bounds.between(one: Vector, other: Vector) -> Bounds {
  Bounds {
    low: Vector { x: min(one.x, other.x), y: min(one.y, other.y) },
    high: Vector { x: max(one.x, other.x), y: max(one.y, other.y) },
  }
}

pub fn Bounds.joined(self, other: Bounds) -> Bounds {
  Bounds {
    low: Vector { x: min(@low.x, other.low.x), y: min(@low.y, other.low.y) },
    high: Vector { x: max(@high.x, other.high.x), y: max(@high.y, other.high.y) },
  }
}

// The smallest rectangle that holds them all, if there are any.
pub fn Bounds.around(parts: [Bounds]) -> Bounds? {
  var all = try parts.first()
  for part in parts { all = all.joined(part) }
  all
}

pub fn Bounds.size(self) -> Vector { @high - @low }

pub fn Bounds.holds(self, other: Bounds) -> Bool {
  @low.x <= other.low.x
    and other.high.x <= @high.x
    and @low.y <= other.low.y
    and other.high.y <= @high.y
}

// The shortest way from one rectangle to the other, which is 0 if they overlap.
pub fn Bounds.distance_to(self, other: Bounds) -> F64 {
  Vector {
    x: max(0.0, max(other.low.x - @high.x, @low.x - other.high.x)),
    y: max(0.0, max(other.low.y - @high.y, @low.y - other.high.y)),
  }.length()
}
