// Ready-made loops, for anyone who can't draw one or would rather not.
import math { pi, tau }
import ./vector { Vector }

pub table Shape | label: Str {
  puddle        | "Puddle"
  heart         | "Heart"
  clover        | "Clover"
  star          | "Star"
  bean          | "Bean"
  circle        | "Circle"
}

const point_count = 120

pub fn Shape.sketch(self) -> List<Vector> {
  List.filled_by(point_count, index => {
    point = @point(tau * F64(index) / F64(point_count))
    Vector { x: point.x.round(), y: point.y.round() }
  })
}

fn Shape.point(self, angle: F64) -> Vector {
  upright = Vector.at_angle(angle - pi / 2.0)
  match self {
    :puddle => upright
      * (300.0 + wave(angle, 3, 26.0, 2.4) + wave(angle, 4, 30.0, 0.6) + wave(angle, 6, 24.0, 4.0))
    :heart => heart(angle)
    :clover => upright * (270.0 + wave(angle, 4, 80.0, pi))
    :star => upright * (290.0 + wave(angle, 5, 52.0, 0.0))
    :bean => Vector {
      x: 350.0 * upright.x,
      y: 200.0 * upright.y + wave(angle, 2, 105.0, 0.0) - 50.0,
    }
    :circle => upright * 312.0
  }
}

fn wave(angle: F64, crests: Int, height: F64, phase: F64) -> F64 {
  height * (F64(crests) * angle + phase).cos()
}

fn heart(angle: F64) -> Vector {
  up = wave(angle, 1, 273.0, 0.0)
    - wave(angle, 2, 105.0, 0.0)
    - wave(angle, 3, 42.0, 0.0)
    - wave(angle, 4, 21.0, 0.0)
  Vector { x: 336.0 * angle.sin().powi(3), y: -up - 25.0 }
}
