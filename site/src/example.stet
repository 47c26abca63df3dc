// The sheet that greets a first visit.
import ./cutter { usual_smoothing }
import ./pattern { Pattern, Setup }
import ./pens { Pen }
import ./shapes { Shape }
import ./sheet { Loop, Sheet }

// The last wheel is a suggested one, so that a visitor's own loop gets a wheel that suits it.
const passes = [
  (Setup { side: :inside, wheel: 31, hole: 80 }, Pen { ink: :lagoon, nib: :fine }),
  (Setup { side: :outside, wheel: 29, hole: 85 }, Pen { ink: :violet, nib: :fine }),
  (Setup { side: :outside, wheel: 15, hole: 135 }, Pen { ink: :rose }),
  (Setup { side: :inside, wheel: 34, hole: 88 }, Pen { ink: :gold }),
]

pub fn sheet() -> Sheet {
  puddle = Loop.cut(Shape.puddle.sketch(), usual_smoothing) catch _ {
    panic("a puddle makes a ring")
  }

  var example = Sheet(puddle)
  for (setup, pen) in passes {
    example.add(Pattern.of(puddle.ring, setup) else panic("the example's wheels fit"), pen)
  }

  example
}
