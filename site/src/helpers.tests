import math { tau }
import ./outline
import ./ring { Ring, tooth_pitch }
import ./vector { Vector }

pub fn polygon(corners: [(Int, Int)]) -> List<Vector> {
  corners.map(((x, y)) => Vector { x: F64(x), y: F64(y) })
}

// It runs clockwise from its right end.
pub fn ellipse(half_width: F64, half_height: F64, count: Size = 720) -> List<Vector> {
  List.filled_by(count, index => {
    angle = tau * F64(index) / F64(count)
    Vector { x: half_width * angle.cos(), y: half_height * angle.sin() }
  })
}

// A ring of this shape, at whatever size gives it this many teeth.
pub fn ring_like(shape: [Vector], teeth: Size) -> Ring {
  sized = shape.map(point => point * (F64(teeth) * tooth_pitch / outline.perimeter(shape)))
  Ring.through(outline.divided(sized, teeth * 2)) else panic("the shape makes a ring")
}

pub fn round_ring(teeth: Size) -> Ring { ring_like(ellipse(1.0, 1.0, count: teeth * 2), teeth) }
