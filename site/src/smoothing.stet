// Smooths an outline the way water wears a pebble: the sharpest parts go first, and the lumps stay.
import math { pi }
import ./outline
import ./vector { Vector }

const most_rounds = 300

// A finely divided version of the outline, in which no bend is much tighter than `radius`.
pub fn smoothed(points: [Vector], radius: F64) -> List<Vector> {
  // A small loop can't bend as gently as a large one.
  gentlest = min(radius, 0.7 * (outline.area(points).abs() / pi).sqrt())
  var worn = worn_down(points, gentlest)

  // Wear can push the two sides of a thin neck through each other.
  for _ in 0..3 {
    if not outline.crosses_itself(worn) { break }
    worn = worn_down(outline.untangled(worn), gentlest)
  }

  for _ in 0..4 { worn = blurred(with_midpoints(worn)) }
  worn
}

fn worn_down(points: [Vector], radius: F64) -> List<Vector> {
  area = outline.area(points)
  spacing = radius / 4.0
  var worn = outline.spaced(points, spacing)
  for _ in 0..most_rounds {
    if not has_bend_within(worn, radius) { break }
    for _ in 0..8 { worn = eased(worn, radius) }

    // Wear takes away area. Without putting it back, a thin loop would shrink to nothing.
    worn = outline.spaced(with_area(worn, area), spacing)
  }

  // This takes out the shake of the hand, and the joins between worn and unworn parts.
  for _ in 0..6 { worn = blurred(worn) }
  with_area(worn, area)
}

fn has_bend_within(points: [Vector], radius: F64) -> Bool {
  for index in 0..points.size {
    if outline.curvature(points, index) * radius > 1.0 { return true }
  }

  false
}

// Swells the outline evenly all round. Scaling it would carry a curved shape away from where it was
// drawn. The area has the same sign as the outline's own.
fn with_area(points: [Vector], area: F64) -> List<Vector> {
  swelling = (area - outline.area(points)) / outline.perimeter(points)
  List.filled_by(points.size, index => {
    along = outline.at(points, index + 1) - outline.at(points, index - 1)
    points[index] - along.turned_right().with_length(swelling)
  })
}

fn between_neighbors(points: [Vector], index: Int) -> Vector {
  outline.at(points, index - 1).toward(outline.at(points, index + 1), 0.5)
}

// Pulls in each point whose bend is too tight, or nearly so.
fn eased(points: [Vector], radius: F64) -> List<Vector> {
  List.filled_by(points.size, index => {
    excess = outline.curvature(points, index) * radius - 0.8
    points[index].toward(between_neighbors(points, index), (2.0 * excess).clamp(0.0, 0.6))
  })
}

fn blurred(points: [Vector]) -> List<Vector> {
  List.filled_by(points.size, index => points[index].toward(between_neighbors(points, index), 0.5))
}

fn with_midpoints(points: [Vector]) -> List<Vector> {
  List.filled_by(points.size * 2, index => {
    points[index / 2].toward(outline.at(points, (index + 1) / 2), 0.5)
  })
}
