// The wheel and the pen that are set out for the next pass.
import ./choice { Choice, Density, WheelChoice }
import ./fit { Side }
import ./journey { OnShow }
import ./pattern { Hole, Pattern, Shift }
import ./pens { Ink, Nib, Pen }
import ./rolling
import ./studio

var choice = last_choice()
pub var pen = last_pen()

// This is none if the ring takes no wheel on either side.
pub live pattern = pattern_for(@choice)
pub live side = @pattern?.setup.side else @choice.side

pub live on_show = OnShow.of(rolling.journey, @pattern)

// The ring and the controls go by the bench, so they have to agree with the pass that's rolling.
tested claim if rolling.journey is some(it) {
  @pattern == it.pass.pattern and studio.sheet.passes.last() == it.pass and not it.pass.is_hidden
}

// While they're lifted, the table shows the lace alone.
pub var are_gears_lifted = false

pub fn set_gears_lifted(are_lifted: Bool) { @are_gears_lifted = are_lifted }

task put_new_gears_down {
  restart on studio.ring, @pattern

  @are_gears_lifted = false
}

fn pattern_for(wanted: Choice) -> Pattern? {
  Pattern.of(studio.ring, try wanted.fitted_to(studio.ring.value))
}

// What the suggested wheel would draw, if there's one that fits.
pub fn suggested(density: Density) -> Pattern? {
  wheel = try choice.suggestion(studio.ring.value, @side, density)
  pattern_for(Choice { side: @side, wheel: :exactly(wheel), hole: @choice.hole })
}

pub fn set_side(side: Side) { choose(Choice { ..@choice, side }) }
pub fn set_wheel(wheel: WheelChoice) { choose(Choice { ..@choice, wheel, shift: 0 }) }
pub fn set_hole(hole: Hole) { choose(Choice { ..@choice, hole }) }
pub fn set_shift(shift: Shift) { choose(Choice { ..@choice, shift }) }
pub fn set_ink(ink: Ink) { @pen.ink = ink }
pub fn set_nib(nib: Nib) { @pen.nib = nib }

// There's only one wheel on the paper, so changing it completes the pass that it was drawing.
fn choose(wanted: Choice) {
  if pattern_for(wanted) != @pattern { rolling.put_away() }
  @choice = wanted
}

// Sets out the wheel and the pen of the sheet's top pass.
pub fn set_out_as_before() {
  choose(last_choice())
  @pen = last_pen()
}

fn last_choice() -> Choice {
  top = studio.sheet.passes.last()
    else return Choice { side: :inside, wheel: :suggested(:medium), hole: 88 }
  Choice.of(top.pattern.setup, top.pattern.ring.value)
}

fn last_pen() -> Pen { studio.sheet.passes.last()?.pen else Pen { ink: :gold } }
