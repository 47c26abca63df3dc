// A sheet of paper, with the ring that's lying on it.
import ./cutter { Smoothing }
import ./pattern { Pattern }
import ./pens { Paper, Pen }
import ./ring { Ring }
import ./vector { Bounds, Vector }

// The sketch is kept beside its ring, so that the ring can be cut again with other smoothing.
pub data Loop { sketch: Frozen<List<Vector>>, smoothing: Smoothing, ring: Frozen<Ring> }

pub fn Loop.cut(sketch: [Vector], smoothing: Smoothing) -> Loop {
  points: List<Vector> = sketch
  Loop { sketch: Frozen.of(points), smoothing, ring: Frozen.of(cutter.cut(sketch, smoothing)) }
}

// A pass has a ring of its own, so its ink stays when another ring is laid on the paper.
pub data Pass { key id: Int, pattern: Pattern, pen: Pen, is_hidden: Bool = false }

// More than this are slow to draw, and hide each other.
pub const most_passes = 16

// The passes are in the order that they're drawn, so the last is on top.
pub data Sheet { shape: Loop, paper: Paper = :midnight, passes: List<Pass> = [] }

pub fn Sheet.is_full(self) -> Bool { @passes.size >= most_passes }

pub fn Sheet.add(edit self, pattern: Pattern, pen: Pen) {
  id = (@passes.map(pass => pass.id).max() else 0) + 1
  if not @is_full() { @passes.push(Pass { id, pattern, pen }) }
}

pub fn Sheet.ends_with(self, pattern: Pattern, pen: Pen) -> Bool {
  @passes.last() is some(top) and not top.is_hidden and top.pen == pen and top.pattern == pattern
}

pub fn Sheet.visible(self) -> List<Pass> { @passes.filter(pass => not pass.is_hidden) }

pub fn Sheet.shows(self, pattern: Pattern) -> Bool {
  @visible().any(pass => pass.pattern == pattern)
}

// How far the ring and the ink extend from the middle of the paper.
pub fn Sheet.reach(self) -> F64 {
  ink = @passes.map(pass => pass.pattern.ink_bounds().reach()).max() else 0.0
  max(ink, Bounds.of(@shape.ring.points()).reach())
}
