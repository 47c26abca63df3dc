// Ready-made loops, for anyone who can't draw one or would rather not.
import math { pi, tau }
import ./card { Format }
import ./vector { Vector }

pub table Shape | label: Str {
  puddle        | "Puddle"
  heart         | "Heart"
  clover        | "Clover"
  star          | "Star"
  bean          | "Bean"
  circle        | "Circle"
  frame         | "Frame"
  oval          | "Oval"
}

const point_count = 120

const longer_side = 800.0

// Frame and Oval take the proportions of the page within its margins, or 5 by 7 if there's none.
pub fn Shape.sketch(self, format: Format? = none) -> List<Vector> {
  room = format?.room() else Vector { x: 5.0, y: 7.0 }
  half = room * (longer_side / 2.0 / max(room.x, room.y))
  List.filled_by(point_count, index => {
    point = @point(tau * F64(index) / F64(point_count), half)
    Vector { x: point.x.round(), y: point.y.round() }
  })
}

fn Shape.point(self, angle: F64, half: Vector) -> Vector {
  upright = Vector.at_angle(angle - pi / 2.0)
  match self {
    :puddle => upright
      * (300.0 + wave(angle, 3, 26.0, 2.4) + wave(angle, 4, 30.0, 0.6) + wave(angle, 6, 24.0, 4.0))
    :heart => heart(angle)
    :clover => upright * (270.0 + wave(angle, 4, 80.0, pi))
    :star => upright * (290.0 + wave(angle, 5, 52.0, 0.0))
    :bean => Vector {
      x: 350.0 * upright.x,
      y: 200.0 * upright.y + wave(angle, 2, 105.0, 0.0) - 50.0,
    }
    :circle => upright * 312.0
    :frame => stretched(upright / max(upright.x.abs(), upright.y.abs()), half)
    :oval => stretched(upright, half)
  }
}

fn stretched(point: Vector, half: Vector) -> Vector {
  Vector { x: point.x * half.x, y: point.y * half.y }
}

fn wave(angle: F64, crests: Int, height: F64, phase: F64) -> F64 {
  height * (F64(crests) * angle + phase).cos()
}

fn heart(angle: F64) -> Vector {
  up = wave(angle, 1, 273.0, 0.0)
    - wave(angle, 2, 105.0, 0.0)
    - wave(angle, 3, 42.0, 0.0)
    - wave(angle, 4, 21.0, 0.0)
  Vector { x: 336.0 * angle.sin().powi(3), y: -up - 25.0 }
}
