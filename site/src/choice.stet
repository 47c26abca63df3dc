// Suggests wheels, and fits what someone has asked for to the ring that they have now.
import ./fit { Side }
import ./gearing { Gearing, WheelTeeth }
import ./pattern { Hole, Setup, Shift }
import ./ring { Ring }

pub table Density | label: Str {
  sparse          | "Sparse"
  medium          | "Medium"
  dense           | "Dense"
}

// Lace is as dense as its petals are close together.
pub table density_at(petal_spacing: Int) -> Density {
  1     => :dense
  2..=3 => :medium
  else  => :sparse
}

pub fn density_of(ring: Ring, wheel: WheelTeeth) -> Density {
  density_at(Gearing { ring: ring.teeth, wheel }.petal_spacing())
}

// A wheel of about a fifth of the ring makes a wide border that still shows the ring's shape. One
// that's home in a single lap never crosses its own line, so it's the last resort.
pub fn suggestion(ring: Ring, side: Side, density: Density) -> WheelTeeth? {
  claim if result is some(wheel) {
    ring.takes(side, wheel) and density_of(ring, wheel) == density
  }

  claim if result is none {
    every wheel in ring.wheels(side) { density_of(ring, wheel) != density }
  }

  suitable = ring.wheels(side).filter(wheel => density_of(ring, wheel) == density)
  suitable.min_by(wheel => (ring.teeth % wheel == 0, (5 * wheel - ring.teeth).abs()))
}

// Someone who picked a suggestion gets the same kind of lace on their next ring.
pub type WheelChoice = suggested(Density) | exactly(WheelTeeth)

pub data Choice { side: Side, wheel: WheelChoice, hole: Hole, shift: Shift = 0 }

// The choice that leads to this setup, by way of a suggestion if there's one that does.
pub fn Choice.of(setup: Setup, ring: Ring) -> Choice {
  density = density_of(ring, setup.wheel)
  is_suggested = suggestion(ring, setup.side, density) == setup.wheel
  wheel = if is_suggested {
    WheelChoice.suggested(density)
  } else {
    WheelChoice.exactly(setup.wheel)
  }

  Choice { side: setup.side, wheel, hole: setup.hole, shift: setup.shift }
}

table opposite(side: Side) -> Side {
  :inside  => :outside
  :outside => :inside
}

// The nearest setup that works on this ring.
pub fn Choice.fitted_to(self, ring: Ring) -> Setup? {
  claim if result is some(setup) { ring.takes(setup.side, setup.wheel) }
  claim (result is none) == (ring.wheels(:inside).is_empty() and ring.wheels(:outside).is_empty())

  side = if ring.wheels(@side).is_empty() { opposite(@side) } else { @side }
  largest = try ring.wheels(side).last()
  wheel = match @wheel {
    :suggested(density) => suggestion(ring, side, density) else largest
    :exactly(wanted) => if ring.takes(side, wanted) { wanted } else { largest }
  }

  // A shift of a whole petal would draw the same line again.
  shift = @shift % Gearing { ring: ring.teeth, wheel }.petal_spacing()
  Setup { side, wheel, hole: @hole, shift }
}
