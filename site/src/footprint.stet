// Where a sheet's ink lies, to the outer edges of its lines.
import ./curve { Curve }
import ./pattern { Pattern }
import ./sheet { Pass }
import ./vector { Bounds }

// A path is written to two decimals, which can move it by up to this much.
const rounding = 0.025

// Every lap is a whole number of these, since a ring has a multiple of 12 teeth.
const stretch_steps = 24

// A short part of one pass, whose ink is within `reach` of its curves.
data Stretch { pattern: Pattern, from: Size, reach: F64, bounds: Bounds }

pub type Footprint { pub readonly bounds: Bounds, stretches: List<Stretch> }

// Returns none if there's no ink.
pub fn Footprint.of(passes: [Pass]) -> Footprint? {
  stretches = passes.flat_map(pass => stretches_of(pass))
  Footprint { bounds: try Bounds.around(stretches.map(stretch => stretch.bounds)), stretches }
}

// Whether any ink is nearer to the box than this, or in it.
pub fn Footprint.comes_within(self, distance: F64, box: Bounds) -> Bool {
  @stretches.any(stretch => {
    stretch.bounds.distance_to(box) < distance
      and curves(stretch.pattern, stretch.from)
        .any(it => it.comes_within(distance + stretch.reach, box))
  })
}

fn stretches_of(pass: Pass) -> List<Stretch> {
  reach = pass.pen.nib.width / 2.0 + rounding
  List.filled_by(pass.pattern.gearing().steps() / stretch_steps, index => {
    from = index * stretch_steps
    line = Bounds.around(curves(pass.pattern, from).map(it => it.bounds()))
      else panic("a stretch has curves")
    Stretch { pattern: pass.pattern, from, reach, bounds: line.widened(reach) }
  })
}

fn curves(pattern: Pattern, from: Size) -> List<Curve> {
  curve.through(curve.pen_places(pattern, from, from + stretch_steps))
}
