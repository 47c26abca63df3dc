import math { tau }
import ./vector { Vector }

pub fn polygon(corners: [(Int, Int)]) -> List<Vector> {
  corners.map(((x, y)) => Vector { x: F64(x), y: F64(y) })
}

// It runs clockwise from its right end.
pub fn ellipse(half_width: F64, half_height: F64, count: Size = 720) -> List<Vector> {
  List.filled_by(count, index => {
    angle = tau * F64(index) / F64(count)
    Vector { x: half_width * angle.cos(), y: half_height * angle.sin() }
  })
}
