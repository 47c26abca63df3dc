// A sheet of paper, with the ring that's lying on it.
import ./cutter { Smoothing }
import ./pens { Paper }
import ./ring { Ring }
import ./vector { Vector }

// The sketch is kept beside its ring, so that the ring can be cut again with other smoothing.
pub data Loop { sketch: Frozen<List<Vector>>, smoothing: Smoothing, ring: Frozen<Ring> }

pub fn Loop.cut(sketch: [Vector], smoothing: Smoothing) -> Loop {
  points: List<Vector> = sketch
  Loop { sketch: Frozen.of(points), smoothing, ring: Frozen.of(cutter.cut(sketch, smoothing)) }
}

pub data Sheet { shape: Loop, paper: Paper = :midnight }
