// The wheel and the pen that are set out for the next pass.
import ./choice { Choice }
import ./pattern { Pattern }
import ./pens { Pen }
import ./studio

var choice = Choice { side: :inside, wheel: :suggested(:medium), hole: 80 }
pub var pen = Pen { ink: :gold }

// This is none if the ring takes no wheel on either side.
pub live pattern = pattern_for(@choice)

fn pattern_for(wanted: Choice) -> Pattern? {
  Pattern.of(studio.ring, try wanted.fitted_to(studio.ring.value))
}
